#!/usr/bin/env python3
"""Checks that an update to a large town takes time in proportion to its number of lines, however
the kinds of line are mixed."""
import itertools
import time

from harness import Client, line_of, running_server

STREETS = 20_000


def street(town, number):
    return line_of("STREET", town=town, id=str(number), names=[f"Row {number}"], houses=[["1"]])


def town(id):
    return line_of("TOWN", id=id, names=[id])


# Each makes the lines of its nth turn, and leaves the large town on the map.
KINDS = {
    "put the town": lambda n: [town("large")],
    "replace a street": lambda n: [street("large", n)],
    "add a street": lambda n: [street("large", STREETS + n)],
    "drop a street": lambda n: [f"DROP_STREET large {n}"],
    "add a small town": lambda n: [town(f"small{n}"), street(f"small{n}", 0)],
    "drop a small town": lambda n: [f"DROP_TOWN small{n}"],
    "start the town again": lambda n: ["DROP_TOWN large", town("large")],
}


def seconds_for(server, lines):
    began = time.monotonic()
    assert "version" in Client(server).update(lines)
    return time.monotonic() - began


def main():
    reset = ["DROP_TOWN large", town("large"), *(street("large", n) for n in range(STREETS))]
    slow = []
    with running_server() as server:
        for pair in itertools.combinations(KINDS, 2):
            limit = 10 * seconds_for(server, reset) + 2
            lines = [line for n in range(STREETS) for kind in pair for line in KINDS[kind](n)]
            seconds = seconds_for(server, lines)
            if seconds > limit:
                slow.append(f"{' and '.join(pair)}: {seconds:.1f} s is over {limit:.1f} s")
    assert not slow, "\n".join(slow)


main()
