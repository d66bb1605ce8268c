#!/usr/bin/env python3
"""Compares the built server's tables with a model that shares none of its code or methods.

The model starts each satellite at its perigee and integrates Newton's law a second at a time. It
turns the station with the Earth, where the server turns the satellite back.
"""
import json
import math
import sys
from pathlib import Path

HERE = Path(__file__).resolve().parent
EXAMPLE = HERE.parent / "example"
sys.dont_write_bytecode = True
sys.path.append(str(EXAMPLE))

from ask import NoPass, ask, utc
from support.server import ADDRESS, running

MU = 398600.4418
START = 1798761600
SECONDS = 86400

# The server rounds to a hundredth of a degree.
ROUNDING = 0.0051


def sin(degrees):
    return math.sin(math.radians(degrees))


def cos(degrees):
    return math.cos(math.radians(degrees))


def orbit(semi_major_axis, eccentricity, inclination, node, perigee):
    """Its epoch is 1000 s after it passes its perigee at START."""
    return {
        "epoch": utc(START + 1000),
        "max_age_hours": 876000,
        "semi_major_axis_km": semi_major_axis,
        "eccentricity": eccentricity,
        "inclination": inclination,
        "ascending_node": node,
        "argument_of_perigee": perigee,
        "mean_anomaly": math.degrees(1000 * math.sqrt(MU / semi_major_axis**3)),
    }


def fly(elements):
    """Returns the position at each second from START."""
    e, i = elements["eccentricity"], elements["inclination"]
    node, w = elements["ascending_node"], elements["argument_of_perigee"]
    radius = elements["semi_major_axis_km"] * (1 - e)

    # In the orbit's plane, a complex number is a vector.
    def pull(r):
        return -MU * r / abs(r) ** 3

    r, v = radius * complex(cos(w), sin(w)), math.sqrt(MU * (1 + e) / radius) * complex(-sin(w), cos(w))
    positions = []
    for _ in range(2 * SECONDS):
        x, y = r.real, r.imag * cos(i)
        positions.append((x * cos(node) - y * sin(node), x * sin(node) + y * cos(node), r.imag * sin(i)))
        k1 = pull(r)
        k2 = pull(r + v / 2 + k1 / 8)
        k3 = pull(r + v + k2 / 2)
        r, v = r + v + (k1 + 2 * k2) / 6, v + (k1 + 4 * k2 + k3) / 6
    return positions


def look(site, position, time):
    """Returns the bearing and the elevation, in degrees."""
    centuries = (time - 946728000) / 86400 / 36525
    greenwich = (67310.54841 + (876600 * 3600 + 8640184.812866) * centuries) / 240
    lat, lon, height = site["latitude"], site["longitude"] + greenwich % 360, site["altitude_m"] / 1000
    a, b = 6378.137, 6356.752314
    scale = math.hypot(a * cos(lat), b * sin(lat))
    across, along = (a * a / scale + height) * cos(lat), (b * b / scale + height) * sin(lat)
    x, y, z = position[0] - across * cos(lon), position[1] - across * sin(lon), position[2] - along
    outward, east = x * cos(lon) + y * sin(lon), y * cos(lon) - x * sin(lon)
    up, north = outward * cos(lat) + z * sin(lat), z * cos(lat) - outward * sin(lat)
    return math.degrees(math.atan2(east, north)) % 360, math.degrees(math.asin(up / math.hypot(x, y, z)))


def hill_height(skyline, bearing):
    points = [[skyline[-1][0] - 360, skyline[-1][1]], *skyline, [skyline[0][0] + 360, skyline[0][1]]]
    for (left, left_height), (right, right_height) in zip(points, points[1:]):
        if left <= bearing < right:
            return left_height + (right_height - left_height) * (bearing - left) / (right - left)


def check_day(satellite, positions, name, station):
    """Checks every pass of one day, and returns how many there were."""
    skyline, antenna = station["skyline"], station["antenna"]
    lowest, highest = antenna["elevation"]
    offset = antenna.get("azimuth_offset", 0)

    def true_look(time):
        return look(station["site"], positions[time - START], time)

    def clearance(time):
        bearing, elevation = true_look(time)
        return elevation - hill_height(skyline, bearing)

    time, count = START, 0
    while time < START + SECONDS:
        answer = ask(ADDRESS, satellite, name, time)
        context = (satellite, name, time)
        next_rise = answer.until + 1 if isinstance(answer, NoPass) else answer.rise
        for earlier in range(time, min(next_rise, START + SECONDS)):
            is_missed = clearance(earlier) > 2 * ROUNDING and true_look(earlier)[1] > lowest + ROUNDING
            assert not is_missed, context
        if next_rise >= START + SECONDS:
            break

        assert all(clearance(t) > -2 * ROUNDING for t in range(answer.rise, answer.set + 1)), context
        assert answer.rise == time or clearance(answer.rise - 1) < 2 * ROUNDING, context
        assert answer.is_cut_short or clearance(answer.set + 1) < 2 * ROUNDING, context
        for sample in answer.samples:
            bearing, elevation = true_look(sample.time)
            facing = (sample.azimuth - offset) % 360
            assert abs((facing - bearing + 180) % 360 - 180) < ROUNDING, context
            assert abs(sample.elevation - elevation) < ROUNDING, context
            assert sample.elevation > hill_height(skyline, facing), context
            assert antenna["azimuth"][0] <= sample.azimuth <= antenna["azimuth"][1], context
            assert lowest <= sample.elevation <= highest, context

        times = [sample.time for sample in answer.samples]
        assert times == sorted(set(times)), context
        if not answer.is_partial:
            assert (times[0], times[-1]) == (answer.rise, answer.set), context
            peak = max(true_look(t)[1] for t in range(answer.rise, answer.set + 1))
            assert abs(max(sample.elevation for sample in answer.samples) - peak) < ROUNDING, context
        time, count = answer.set + 1, count + 1
    return count


stations = json.loads((EXAMPLE / "stations.json").read_text())
stations["andes"] = {
    "site": {"latitude": -33.15, "longitude": -70.67, "altitude_m": 3000},
    "skyline": [[30, -1.5], [100, 25], [170, 4]],
    "antenna": {"azimuth": [-360, 360], "elevation": [-2, 90]},
}
for name, offset in (("alps", 2.5), ("andes", -137.21)):
    antenna = stations[name]["antenna"] | {"azimuth_offset": offset}
    stations[f"{name}-turned"] = stations[name] | {"antenna": antenna}
orbits = {
    "low": orbit(6796, 0.0005, 51.64, 200, 80),
    "polar": orbit(7078, 0.001, 98.2, -35, 300),
    "molniya": orbit(26600, 0.74, 63.4, 120, 270),
}

with running(stations, orbits):
    counts = []
    for satellite, elements in orbits.items():
        positions = fly(elements)
        counts += [check_day(satellite, positions, *station) for station in stations.items()]
print("passes checked:", counts)
assert sum(counts) >= 30
