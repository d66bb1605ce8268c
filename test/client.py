#!/usr/bin/env python3
"""Runs the example client against the built server, with and without a position, and in other zones."""
import json
import os
import subprocess
import sys
from pathlib import Path

EXAMPLE = Path(__file__).resolve().parent.parent / "example"
sys.dont_write_bytecode = True

from support.server import ADDRESS, running


def run(station, time, *options, day="2027-01-07", suffix="Z", local_zone="UTC0", satellite="demo-1"):
    command = [sys.executable, EXAMPLE / "ask.py", "%s:%d" % ADDRESS, satellite, station]
    command += ["--time", f"{day}T{time}{suffix}", "--size", "64", *options]
    return subprocess.run(command, capture_output=True, text=True, env=os.environ | {"TZ": local_zone})


stations = json.loads((EXAMPLE / "stations.json").read_text())
stations["alps"]["antenna"]["speed"] = {"azimuth": 3, "elevation": 3}
stations["mast"] = stations["alps"] | {
    "skyline": [[0, 6], [30, 6], [30.01, 60], [35, 60], [35.01, 6]],
    "antenna": stations["alps"]["antenna"] | {"speed": {"azimuth": 1, "elevation": 1}},
}
stations["well"] = stations["alps"] | {"skyline": [[0, 89]]}

orbits = json.loads((EXAMPLE / "orbits.json").read_text())
orbits["never-sets"] = orbits["demo-1"] | {
    "semi_major_axis_km": 42164,
    "eccentricity": 0,
    "inclination": 5,
    "ascending_node": 0,
    "argument_of_perigee": 0,
    "mean_anomaly": 100,
}

with running(stations, orbits) as server:
    assert run("alps", "12:27:00", "--position", "180", "90").stdout.splitlines() == [
        "rise 2027-01-07T12:27:00Z",
        "set  2027-01-07T12:31:04Z",
        "the antenna can't reach all of this pass",
        "it would follow more of it if it were faster",
        "2027-01-07T12:27:54Z  az   19.51  el 35.71",
        "2027-01-07T12:28:33Z  az   44.46  el 30.38",
        "2027-01-07T12:29:12Z  az   60.40  el 23.25",
        "2027-01-07T12:31:04Z  az   80.23  el  8.75",
    ]

    # This is exactly in time, so a position that was rounded the wrong way would lose a second.
    whole = run("alps", "12:00:00").stdout
    assert "az  -63.89" in whole and "reach" not in whole and "faster" not in whole
    assert run("alps", "12:23:33", "--position", "-33.89", "35.79").stdout == whole
    assert "faster" in run("alps", "12:23:33", "--position", "-33.88", "35.79").stdout

    hidden = run("well", "12:00:00")
    assert hidden.returncode == 0 and hidden.stdout == "no pass up to 2027-01-08T12:00:00Z\n"

    cut_short = run("alps", "12:00:00", satellite="never-sets")
    assert cut_short.stdout.splitlines()[1] == "set  2027-01-08T06:00:00Z or later"

    # A second server can't take the address, and the first still answers.
    second = subprocess.run(server.args, capture_output=True, text=True, timeout=30)
    assert second.returncode == 1 and second.stdout == "" and "already in use" in second.stderr
    assert run("alps", "12:00:00").stdout == whole

    refused = run("svalbard", "12:00:00", "--position", "0", "90")
    assert refused.returncode == 1 and "no top speeds" in refused.stderr
    assert run("alps", "12:00:00", "--position", "0", "1000").returncode == 2

    assert run("mast", "06:00:00", "--size", "1200", day="2027-02-22").stdout.splitlines()[:5] == [
        "rise 2027-02-22T06:20:36Z",
        "set  2027-02-22T06:28:45Z",
        "the antenna can't reach all of this pass",
        "it would follow more of it if it were faster",
        "the path between samples crosses the skyline",
    ]

    for time, suffix in (("12:00:00", ""), ("12:00:00", "Z"), ("14:00:00", "+02:00")):
        assert run("alps", time, suffix=suffix, local_zone="EST5").stdout.splitlines() == [
            "rise 2027-01-07T12:23:43Z",
            "set  2027-01-07T12:31:04Z",
            "2027-01-07T12:23:43Z  az  -63.89  el  5.79",
            "2027-01-07T12:26:08Z  az  -41.67  el 22.95",
            "2027-01-07T12:27:40Z  az    8.93  el 36.16",
            "2027-01-07T12:31:04Z  az   80.23  el  8.75",
        ], (time, suffix)

    # A pass that's under way rises at the time asked, so this shows just what the client sent.
    for local_zone in ("UTC0", "HST10", "NPT-5:45", "NZST-12NZDT,M9.5.0,M4.1.0"):
        for time, suffix in (("12:27", ""), ("12:27:00.5", ""), ("12:27", "+00:00"), ("08:57", "-03:30")):
            printed = run("alps", time, suffix=suffix, local_zone=local_zone).stdout
            assert printed.startswith("rise 2027-01-07T12:27:00Z"), (local_zone, time, suffix)
