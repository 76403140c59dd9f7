#!/usr/bin/env python3
"""Checks that small updates leave the built server with at most twice the memory that it holds
after a restart, plus 30 MB."""
from harness import Client, line_of, megabytes_at_rest, start_server, stop_server


def main():
    server = start_server()
    try:
        supplier = Client()
        supplier.commit([line_of("TOWN", id=str(n), names=[f"Town {n}"]) for n in range(100)])
        houses = [[str(number)] for number in range(1, 101)]
        for n in range(10_000):
            supplier.commit(
                [line_of("STREET", town=str(n % 100), id=str(n), names=[f"Row {n}"], houses=houses)]
            )
        served = megabytes_at_rest(server)
        screen = [supplier.send(line) for line in ["OPEN 1", "FIELD number", "TYPE 1"]][-1]
        assert screen["version"] == 10_001 and screen["count"] == 120_000
        stop_server(server)

        server = start_server()
        restarted = megabytes_at_rest(server)
        assert served <= 2 * restarted + 30, f"{served} MB, and {restarted} MB after a restart"
        stop_server(server)
    finally:
        server.kill()


main()
