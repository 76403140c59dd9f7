#!/usr/bin/env python3
"""Checks that an update to a large town takes time in proportion to its number of lines."""
import time

from harness import line_of, start_server, stop_server, update

STREETS = 25_000
TOWN = line_of("TOWN", id="big", names=["Big"])


def street(number):
    return line_of("STREET", town="big", id=str(number), names=[f"Row {number}"], houses=[["1"]])


def seconds_for(lines):
    began = time.monotonic()
    assert "version" in update(lines)
    return time.monotonic() - began


def main():
    streets = [street(number) for number in range(STREETS)]
    server = start_server()
    try:
        limit = 10 * seconds_for([TOWN, *streets]) + 2
        seconds = seconds_for([line for each in streets for line in (TOWN, each)])
        assert seconds < limit, f"{seconds:.1f} s is over {limit:.1f} s"
        stop_server(server)
    finally:
        server.kill()


main()
