#!/usr/bin/env python3
"""Sends millions of destinations in small updates, and compares the server's memory and its keys'
times with those after a restart. Run it in an empty folder on a quiet machine, with the built
server's path in PROGRAM and a free port in PORT. It takes half an hour, unless you name the runs."""
import pathlib
import random
import statistics
import sys

sys.path.insert(0, str(pathlib.Path(__file__).resolve().parent.parent / "test"))

from country import TOWNS, full_updates, make_country
from harness import Client, compare_with_restart, line_of

KEYS = ["OPEN 10", "TYPE a", "BACK", "FIELD street", "TYPE b", "BACK", "FIELD number", "TYPE 1"]
LINES, _ = make_country()


def one_street_to_an_update(_, supplier):
    assert "version" in supplier.update(LINES[:TOWNS])
    for line in LINES[TOWNS:]:
        assert "version" in supplier.update([line])


def random_streets_sent_again(server, _):
    rng = random.Random(1)
    for batch in [*full_updates(LINES), *(rng.sample(LINES[TOWNS:], 2_000) for _ in range(950))]:
        assert "version" in Client(server).update(batch)


def houses_with_names_of_their_own(_, supplier):
    assert "version" in supplier.update(LINES[:TOWNS])
    for town in range(TOWNS):
        assert "version" in supplier.update([
            line_of("STREET", town=str(town), id=str(n), names=[f"Block {n}"],
                    houses=[[f"{town}-{n}-{house}"] for house in range(25)])
            for n in range(8)
        ])


def median_milliseconds(display):
    for key in KEYS * 21:
        display.send(key)
    return [statistics.median(display.times[at::len(KEYS)]) * 1e3 for at in range(len(KEYS))]


def is_within_bounds(run):
    compared = compare_with_restart(run, median_milliseconds)
    times = list(zip(compared.before, compared.after))
    for key, (before, after) in zip(KEYS, times):
        print(f"  {key}: {before:.1f} ms, and {after:.1f} ms after a restart", flush=True)
    return compared.is_memory_within_bound and all(before <= 2 * after for before, after in times)


def main():
    runs = [houses_with_names_of_their_own, random_streets_sent_again, one_street_to_an_update]
    runs = [run for run in runs if run.__name__ in sys.argv] or runs
    over = [run.__name__ for run in runs if not is_within_bounds(run)]
    assert not over, over


main()
