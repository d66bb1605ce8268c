"""Runs the built server for a test script."""
import contextlib
import json
import os
import subprocess

ADDRESS = ("127.0.0.1", int(os.environ["PORT"]))


@contextlib.contextmanager
def running(stations, orbits):
    for name, contents in (("stations.json", stations), ("orbits.json", orbits)):
        with open(name, "w") as file:
            json.dump(contents, file)
    command = [os.environ["PROGRAM"], "--listen", "%s:%d" % ADDRESS]
    command += ["--stations", "stations.json", "--orbits", "orbits.json"]
    server = subprocess.Popen(command, stdout=subprocess.PIPE)
    try:
        assert server.stdout.readline().startswith(b"listening on"), "the server didn't start"
        yield server
        server.terminate()
        assert server.wait(timeout=10) == 0, "the server didn't stop cleanly"
    finally:
        server.kill()
