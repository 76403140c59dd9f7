#!/usr/bin/env python3
"""Fills the built server's memory, and checks that a restart leaves it as it was."""
import itertools

from harness import line_of, start_server, stop_server, update

MEMORY = "400M"


def town(number):
    """Returns the lines of a town in which no two houses have the same number."""
    lines = [line_of("TOWN", id=str(number), names=[f"Town {number}"])]
    for street in range(500):
        houses = [[f"{number}/{street}/{house}"] for house in range(20)]
        lines.append(
            line_of("STREET", town=str(number), id=str(street), names=["Row"], houses=houses)
        )
    return lines


def main():
    server = start_server(STET_MEMORY=MEMORY)
    try:
        replies = (update(town(number)) for number in itertools.count())
        assert next(reply for reply in replies if "error" in reply) == {"error": "not_saved"}
        stop_server(server)

        server = start_server(STET_MEMORY=MEMORY)
        reply = update(["DROP_TOWN 0"])
        assert "version" in reply, reply
        stop_server(server)
    finally:
        server.kill()


main()
