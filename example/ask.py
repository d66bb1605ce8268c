#!/usr/bin/env python3
"""Asks a pointing server for a satellite's next pass, and prints the table."""
import argparse
import random
import socket
import struct
import sys
from collections import namedtuple
from datetime import datetime, timezone

Pass = namedtuple("Pass", "rise set is_cut_short is_partial is_outrun crosses_skyline samples")
NoPass = namedtuple("NoPass", "until")
Sample = namedtuple("Sample", "time azimuth elevation")  # in Unix seconds and degrees

REFUSALS = {
    2: "bad request",
    3: "unknown satellite",
    4: "unknown station",
    5: "stale orbit",
    6: "the station's antenna has no top speeds, so ask without a position",
}


class Refused(Exception):
    pass


def request(request_id, satellite, station, time, size=1200, position=None):
    """A position is the antenna's azimuth and elevation at `time`, in degrees."""
    names = b"".join(bytes([len(name)]) + name for name in (satellite.encode(), station.encode()))
    if position is None:
        head = b"APQ1" + struct.pack(">IQ", request_id, time)
    else:
        head = b"APQ2" + struct.pack(">IQih", request_id, time, *(round(a * 100) for a in position))
    return (head + names).ljust(size, b"\0")


def read_reply(reply):
    status = reply[8]
    if status in REFUSALS:
        raise Refused(REFUSALS[status])
    if status == 1:
        return NoPass(*struct.unpack(">Q", reply[9:]))
    flags, count, rise, set_time = struct.unpack(">BHQQ", reply[9:28])
    samples = [
        Sample(rise + delay, azimuth / 100, elevation / 100)
        for delay, azimuth, elevation in struct.iter_unpack(">Hih", reply[28:])
    ]
    if len(samples) != count:
        raise ValueError("the reply is incomplete")
    return Pass(rise, set_time, *(bool(flags & flag) for flag in (1, 2, 4, 8)), samples)


def ask(address, satellite, station, time, size=1200, position=None):
    """Returns a Pass or a NoPass. A datagram may be lost, so it tries three times."""
    question = request(random.getrandbits(32), satellite, station, time, size, position)
    family, kind, _, _, endpoint = socket.getaddrinfo(*address, type=socket.SOCK_DGRAM)[0]
    with socket.socket(family, kind) as link:
        link.connect(endpoint)
        link.settimeout(2)
        for _ in range(3):
            link.send(question)
            try:
                reply = link.recv(1200)
            except TimeoutError:
                continue
            if reply.startswith(b"APR1" + question[4:8]):
                return read_reply(reply)
    raise TimeoutError("no reply")


def utc(time):
    return datetime.fromtimestamp(time, timezone.utc).strftime("%Y-%m-%dT%H:%M:%SZ")


def iso_time(text):
    time = datetime.fromisoformat(text)
    return time if time.tzinfo else time.replace(tzinfo=timezone.utc)


def main():
    parser = argparse.ArgumentParser(description=__doc__)
    parser.add_argument("server", help="HOST:PORT")
    parser.add_argument("satellite")
    parser.add_argument("station")
    parser.add_argument(
        "--time", type=iso_time, default=datetime.now(timezone.utc), help="in UTC, unless it gives a zone"
    )
    parser.add_argument("--size", type=int, default=1200, help="the largest reply, in bytes")
    parser.add_argument(
        "--position",
        type=float,
        nargs=2,
        metavar=("AZIMUTH", "ELEVATION"),
        help="where the antenna's axes are at that time, in degrees, with the cable's turns",
    )
    args = parser.parse_args()
    if args.position and not (abs(args.position[0]) <= 1080 and abs(args.position[1]) <= 90):
        parser.error("a position's azimuth is within ±1080, and its elevation within ±90")

    host, _, port = args.server.rpartition(":")
    address = (host.strip("[]"), int(port))
    time = int(args.time.timestamp())
    try:
        answer = ask(address, args.satellite, args.station, time, args.size, args.position)
    except (Refused, OSError) as error:
        sys.exit(f"ask.py: {error}")

    if isinstance(answer, NoPass):
        print(f"no pass up to {utc(answer.until)}")
        return
    print(f"rise {utc(answer.rise)}")
    print(f"set  {utc(answer.set)}" + (" or later" if answer.is_cut_short else ""))
    if answer.is_partial:
        print("the antenna can't reach all of this pass")
    if answer.is_outrun:
        print("it would follow more of it if it were faster")
    if answer.crosses_skyline:
        print("the path between samples crosses the skyline")
    for sample in answer.samples:
        print(f"{utc(sample.time)}  az {sample.azimuth:7.2f}  el {sample.elevation:5.2f}")


if __name__ == "__main__":
    main()
