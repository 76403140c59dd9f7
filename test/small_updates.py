#!/usr/bin/env python3
"""Checks that 10,000 updates of one street leave the built server within its bound on memory."""
from harness import compare_with_restart, line_of


def one_street_to_an_update(_, supplier):
    towns = [line_of("TOWN", id=str(n), names=[f"Town {n}"]) for n in range(100)]
    assert "version" in supplier.update(towns)
    houses = [[str(number)] for number in range(1, 101)]
    for n in range(10_000):
        street = line_of("STREET", town=str(n % 100), id=str(n), names=[f"Row {n}"], houses=houses)
        assert "version" in supplier.update([street])


def screen(display):
    return [display.send(line) for line in ["OPEN 1", "FIELD number", "TYPE 1"]][-1]


def main():
    compared = compare_with_restart(one_street_to_an_update, screen)
    assert compared.before["version"] == 10_001 and compared.before["count"] == 120_000
    assert compared.after == compared.before
    assert compared.is_memory_within_bound


main()
