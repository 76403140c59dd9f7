#!/usr/bin/env python3
"""Draws runs of updates of several kinds. Each has to leave the built server with the screens that
it has after a restart, and within its bound on memory."""
import random
from concurrent.futures import ProcessPoolExecutor

from harness import PORT, Client, compare_with_restart, line_of

TURNS = 250
STREETS = 10  # in a district
HOUSES = 1_000  # in a district. Their labels take 50 MB, if each turn leaves its own behind.
rng = random.Random(1)


def town(id):
    return line_of("TOWN", id=id, names=[id])


def district(town, key, numbers):
    houses = [[str(number)] for number in numbers]
    return [
        line_of("STREET", town=town, id=f"{key}/{n}", names=[f"Row {n}"], houses=houses[n::STREETS])
        for n in range(STREETS)
    ]


def usual_district(key):
    return district("a", key, rng.sample(range(3 * HOUSES), HOUSES))


def unique_district(town, key):
    block = rng.getrandbits(32)
    return district(town, key, (f"{block:x}/{number}" for number in range(HOUSES)))


def commit_in_two(supplier, lines):
    cut = rng.randint(0, len(lines))
    assert "version" in supplier.update(lines[:cut])
    assert "version" in supplier.update(lines[cut:])


def streets_added_and_sent_again(_, supplier):
    assert "version" in supplier.update([town("a")])
    for _ in range(TURNS):
        commit_in_two(supplier, usual_district(rng.randrange(10 * TURNS)))


def updates_that_are_all_open_at_once(server, supplier):
    assert "version" in supplier.update([town("a")])
    waiting = [Client(server) for _ in range(TURNS)]
    for turn, other in enumerate(waiting):
        assert "staged" in other.stage(usual_district(turn))
    for other in rng.sample(waiting, TURNS):
        assert "version" in other.send("COMMIT")


def numbers_that_leave_and_return_during_updates(server, supplier):
    assert "version" in supplier.update([town("a")])
    waiting = [Client(server) for _ in range(TURNS)]
    for turn, other in enumerate(waiting):
        assert "version" in supplier.update([town("b"), *district("b", turn, range(HOUSES))])
        assert "staged" in other.stage(district("a", turn, range(HOUSES)))
        assert "version" in supplier.update(["DROP_TOWN b"])
    for other in waiting:
        assert "version" in other.send("COMMIT")


def names_that_leave_in_each_way(_, supplier):
    assert "version" in supplier.update([town("a")])
    for _ in range(TURNS):
        lines = unique_district("a", "replaced") + unique_district("a", "dropped")
        lines += [town("b"), *unique_district("b", "any"), "DROP_TOWN b"]
        commit_in_two(supplier, lines + [f"DROP_STREET a dropped/{n}" for n in range(STREETS)])


def screens(display):
    return [display.send(line) for line in ["OPEN 100", "FIELD number", "TYPE 1", "LIST streets"]]


def is_within_bound(run, port):
    compared = compare_with_restart(run, screens, port)
    assert compared.after == compared.before
    return compared.is_memory_within_bound


def main():
    runs = [
        streets_added_and_sent_again,
        updates_that_are_all_open_at_once,
        numbers_that_leave_and_return_during_updates,
        names_that_leave_in_each_way,
    ]
    ports = range(PORT, PORT + len(runs))
    with ProcessPoolExecutor(len(runs)) as pool:
        verdicts = list(pool.map(is_within_bound, runs, ports))
    too_large = [run.__name__ for run, is_within in zip(runs, verdicts) if not is_within]
    assert not too_large, too_large


if __name__ == "__main__":
    main()
