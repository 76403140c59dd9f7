#!/usr/bin/env python3
"""Sends millions of destinations in small updates, and compares the server's memory and its keys'
times with those after a restart. Run it in an empty folder on a quiet machine, with the built
server's path in PROGRAM and a free port in PORT. It takes half an hour, unless you name the runs."""
import pathlib
import random
import shutil
import statistics
import sys

sys.path.insert(0, str(pathlib.Path(__file__).resolve().parent.parent / "test"))

from country import TOWNS, full_updates, make_country
from harness import Client, line_of, megabytes_at_rest, start_server, stop_server, update

KEYS = ["OPEN 10", "TYPE a", "BACK", "FIELD street", "TYPE b", "BACK", "FIELD number", "TYPE 1"]


def one_street_to_an_update(lines):
    assert "version" in update(lines[:TOWNS])
    supplier = Client()
    for line in lines[TOWNS:]:
        supplier.commit([line])


def random_streets_sent_again(lines):
    rng = random.Random(1)
    for batch in [*full_updates(lines), *(rng.sample(lines[TOWNS:], 2_000) for _ in range(950))]:
        assert "version" in update(batch)


def houses_with_names_of_their_own(lines):
    assert "version" in update(lines[:TOWNS])
    supplier = Client()
    for town in range(TOWNS):
        supplier.commit([
            line_of("STREET", town=str(town), id=str(n), names=[f"Block {n}"],
                    houses=[[f"{town}-{n}-{house}"] for house in range(25)])
            for n in range(8)
        ])


def measure(server):
    """Returns the megabytes that are held, and each key's median time in milliseconds."""
    megabytes, display = megabytes_at_rest(server), Client()
    for key in KEYS * 21:
        display.send(key)
    times = [statistics.median(display.times[at::len(KEYS)]) * 1e3 for at in range(len(KEYS))]
    print(f"  {megabytes} MB;", ", ".join(f"{key} {ms:.1f} ms" for key, ms in zip(KEYS, times)))
    return megabytes, times


def is_within_bounds(run, lines):
    print(f"{run.__name__}, before and after a restart:", flush=True)
    server = start_server()
    try:
        run(lines)
        served, times = measure(server)
        stop_server(server)
        server = start_server()
        restarted, fresh_times = measure(server)
        stop_server(server)
    finally:
        server.kill()
        server.wait()
        shutil.rmtree("data")
    return served <= 2 * restarted + 30 and all(a <= 2 * b for a, b in zip(times, fresh_times))


def main():
    lines, _ = make_country()
    runs = [houses_with_names_of_their_own, random_streets_sent_again, one_street_to_an_update]
    runs = [run for run in runs if run.__name__ in sys.argv] or runs
    over = [run.__name__ for run in runs if not is_within_bounds(run, lines)]
    assert not over, over


main()
