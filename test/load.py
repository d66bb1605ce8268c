#!/usr/bin/env python3
"""Runs the built server with a large catalog, the costliest requests, a crowd, junk and reloads."""
import json
import os
import random
import signal
import socket
import sys
import time
from concurrent.futures import ThreadPoolExecutor
from pathlib import Path

sys.dont_write_bytecode = True
sys.path.append(str(Path(__file__).resolve().parent.parent / "example"))

from ask import NoPass, Refused, Sample, ask, request, utc
from support.server import ADDRESS, running

START = 1798761600
LONGEST_NAME = "x" * 255


def orbit(semi_major_axis, eccentricity, inclination, mean_anomaly):
    return {
        "epoch": utc(START),
        "max_age_hours": 1000000,
        "semi_major_axis_km": semi_major_axis,
        "eccentricity": eccentricity,
        "inclination": inclination,
        "ascending_node": 0,
        "argument_of_perigee": 0,
        "mean_anomaly": mean_anomaly,
    }


def station(skyline, latitude=46.5):
    return {
        "site": {"latitude": latitude, "longitude": 8, "altitude_m": 0},
        "skyline": skyline,
        "antenna": {"azimuth": [-1080, 1080], "elevation": [-90, 90]},
    }


orbits = {f"low-{n}": orbit(6800 + n % 700, 0.001, 60 + n % 40, n % 360) for n in range(30000)}
orbits[LONGEST_NAME] = orbit(1000000, 0.9935, 60, -3)
stations = {f"site-{n}": station([[b, 2 + b * n % 7] for b in range(360)], n / 20) for n in range(1000)}

# These have a point at every bearing. The first hides all of the sky but a slit, which the
# satellite crosses below the antenna's reach, so the search can't skip any time. The second hides
# nothing, so a pass never ends.
stations["well"] = station([[b / 100, 90 if b else -90] for b in range(36000)])
stations["well"]["antenna"]["elevation"] = [0, 90]
stations[LONGEST_NAME] = station([[b / 100, -90] for b in range(36000)])

# The slowest antenna, under an endless pass of the fastest orbit, is behind for longest.
orbits["fastest"] = orbit(6479, 0, 180, -3)
stations["slow"] = station(stations[LONGEST_NAME]["skyline"], 10)
stations["slow"]["antenna"]["speed"] = {"azimuth": 0.1, "elevation": 0.1}
stations["slow-turned"] = stations["slow"] | {"antenna": stations["slow"]["antenna"] | {"azimuth_offset": -180}}


def timed(label, work):
    began = time.monotonic()
    result = work()
    print(f"{label}: {(time.monotonic() - began) * 1000:.0f} ms")
    return result


def check_costliest():
    answer = timed("longest search", lambda: ask(ADDRESS, LONGEST_NAME, "well", START))
    assert answer == NoPass(START + 86400)
    for satellite in (LONGEST_NAME, "low-1"):
        answer = timed("longest pass", lambda: ask(ADDRESS, satellite, LONGEST_NAME, START, 65507))
        assert answer.is_cut_short and answer.set == START + 64800 and 3 <= len(answer.samples) <= 146


def check_slowest_antenna(name):
    for satellite in (LONGEST_NAME, "fastest"):
        for position in (None, (-1080, 90)):
            answer = timed("slowest antenna", lambda: ask(ADDRESS, satellite, name, START, 1200, position))
            assert answer.set == START + 64800 and (answer.is_outrun or satellite == LONGEST_NAME)
            path = ([Sample(START, *position)] if position else []) + answer.samples
            for a, b in zip(path, path[1:]):
                move = max(abs(b.azimuth - a.azimuth), abs(b.elevation - a.elevation))
                assert round(move * 100) <= 10 * (b.time - a.time)


def check_crowd():
    questions = [(f"low-{n * 7}", f"site-{n % 1000}", START + n) for n in range(4000)]
    alone = timed("4000 requests in turn", lambda: [ask(ADDRESS, *q) for q in questions])
    with ThreadPoolExecutor(100) as pool:
        together = timed("100 at once", lambda: list(pool.map(lambda q: ask(ADDRESS, *q), questions)))
    assert together == alone


def check_burst():
    """Costly requests that arrive together are all answered, and so is one behind them."""
    with socket.socket(socket.AF_INET, socket.SOCK_DGRAM) as link:
        link.connect(ADDRESS)
        link.settimeout(60)
        for number in range(40):
            link.send(request(number, LONGEST_NAME, "well", START))
        link.send(request(40, "low-1", "site-900", START))
        order = timed("40 long searches", lambda: [link.recv(1200)[7] for _ in range(41)])
    assert sorted(order) == list(range(41))


def check_junk():
    """Every damaged request that still has its mark and id gets a reply that's no larger."""
    rng = random.Random(1)
    with socket.socket(socket.AF_INET, socket.SOCK_DGRAM) as link:
        link.connect(ADDRESS)
        link.settimeout(30)
        for number in range(3000):
            link.send(rng.randbytes(rng.randrange(100)))
            damaged = bytearray(request(number, "low-1", "site-900", START)[: rng.randrange(9, 200)])
            damaged[rng.randrange(8, min(len(damaged), 40))] = rng.randrange(256)
            link.send(damaged)
            reply = link.recv(65535)
            assert reply[4:8] == damaged[4:8] and len(reply) <= len(damaged)


def wait_until_known(satellite, station):
    deadline = time.monotonic() + 10
    while True:
        try:
            return ask(ADDRESS, satellite, station, START)
        except Refused:
            assert time.monotonic() < deadline, f"{satellite} and {station} weren't taken up"
            time.sleep(0.05)


def check_reloads(server):
    """Each file is taken up at its full size, from a real disk, while the other is broken."""
    expected = ask(ADDRESS, "low-1", "site-900", START)
    Path("stations.json").write_text("{")
    Path("new.json").write_text(json.dumps(orbits | {"added": orbits["low-1"]}))
    Path("new.json").rename("orbits.json")
    assert timed("renamed orbits", lambda: wait_until_known("added", "site-900")) == expected

    dated = os.stat("orbits.json")
    Path("orbits.json").write_text(json.dumps(orbits | {"quiet": orbits["low-1"]}))
    os.utime("orbits.json", ns=(dated.st_atime_ns, dated.st_mtime_ns))
    assert timed("orbits of the same size and date", lambda: wait_until_known("quiet", "site-900")) == expected

    Path("orbits.json").unlink()
    Path("stations.json").write_text(json.dumps(stations | {"added": stations["site-900"]}))
    server.send_signal(signal.SIGHUP)
    assert timed("stations on SIGHUP", lambda: wait_until_known("quiet", "added")) == expected


with running(stations, orbits) as server:
    check_costliest()
    check_slowest_antenna("slow")
    check_slowest_antenna("slow-turned")
    check_crowd()
    check_burst()
    check_junk()
    check_reloads(server)
