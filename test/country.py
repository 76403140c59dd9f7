#!/usr/bin/env python3
"""Runs the built server on a country's worth of addresses, and on the largest lines and updates
that it allows. It checks the answers, and prints the times."""
import random
import time
from collections import Counter
from concurrent.futures import ThreadPoolExecutor

from harness import Client, line_of, running_server

TOWNS = 5_000
STREETS = 200_000  # with 25 houses each, on average
MAX_LINE = 1 << 20
MAX_UPDATE = 16 << 20
SYLLABLES = "al berg dorf en feld gar hau in kir lin mühl neu ober rhein see tal wald".split()


def make_country():
    """Returns the lines that make the map, and each street's town, name and number of houses."""
    rng = random.Random(1)

    def name():
        return "".join(rng.choices(SYLLABLES, k=rng.randint(2, 4))).title()

    towns = [name() for _ in range(TOWNS)]
    lines = [line_of("TOWN", id=str(i), names=[town, name()]) for i, town in enumerate(towns)]
    streets = []
    for i in range(STREETS):
        town = int(TOWNS * rng.random() ** 3)  # The largest town has about 12,000 streets.
        street, size = name() + rng.choice(["straße", "weg", " Platz"]), rng.randint(1, 49)
        houses = [[str(number)] for number in range(1, size + 1)]
        lines.append(line_of("STREET", town=str(town), id=str(i), names=[street], houses=houses))
        streets.append((town, towns[town], street, size))
    return lines, streets


def full_updates(lines):
    batch, size = [], 0
    for line in lines:
        if size + len(line.encode()) > MAX_UPDATE:
            yield batch
            batch, size = [], 0
        batch.append(line)
        size += len(line.encode())
    yield batch


def report(what, times):
    times = sorted(times)
    print(f"{what}: median {times[len(times) // 2] * 1e3:.1f} ms, worst {times[-1] * 1e3:.0f} ms")


def enter_address(server, streets, seed):
    """Types a random address with its fields in a random order, and then undoes it all."""
    rng = random.Random(seed)
    index = rng.randrange(len(streets))
    town_id, town, street, size = streets[index]
    number = str(rng.randint(1, size))
    display = Client(server)
    screen, history = display.send("OPEN 100"), []
    for field, name in rng.sample([("town", town), ("street", street), ("number", number)], 3):
        screen = display.send(f"FIELD {field}")
        for character in name + "$":
            screen = display.send(f"SCROLL {rng.randint(0, screen['count'])}")
            history.append(screen)
            screen = display.send(f"TYPE {character}")
    assert [str(town_id), str(index), number] in [row["id"] for row in screen["rows"]]
    for earlier in reversed(history):
        assert display.send("BACK") == earlier
    return display.times


def check_whole_map(server, streets):
    display = Client(server)
    total = sum(size for *_, size in streets)
    assert display.send("OPEN 100")["count"] == total
    assert display.send(f"GOTO {total}")["top"] == total - 100
    assert display.send("FIELD number")["next"] == "123456789"
    assert display.send("TYPE 4")["next"] == "$0123456789"
    assert display.send("TYPE 9")["count"] == sum(size == 49 for *_, size in streets)
    assert display.send("FIELD street")["next"] == "abdefghiklmnorstw"
    report(f"keys that search all {total:,} destinations", display.times)


def check_lists(server, streets):
    """Picks the last row of each list, with a house number typed so that every house is searched."""
    display = Client(server)
    found = [(str(town), str(i), "49") for i, (town, *_, size) in enumerate(streets) if size == 49]
    for parts, kind in enumerate(["towns", "streets", "houses"], 1):
        counts = Counter(destination[:parts] for destination in found)
        for line in ["OPEN 100", f"LIST {kind}", "FIELD number", "TYPE 4", "TYPE 9"]:
            display.send(line)
        before = display.send(f"GOTO {len(counts)}")
        assert before["size"] == len(counts) and before["top"] == len(counts) - 100
        assert all(row.get("count", 1) == counts[tuple(row["id"])] for row in before["rows"])

        last = before["rows"][-1]["id"]
        after = display.send(f"PICK {len(counts) - 1}")
        assert after["picked"] == last and after["count"] == counts[tuple(last)]
        assert display.send("BACK") == before
    report("lists and picks that search all destinations", display.times)


def check_completions(server, streets):
    """Completes a house number and a street's name that are each found all over the map."""
    display = Client(server)
    for field, typed, completion, count in [
        ("number", "49", "$", sum(size == 49 for *_, size in streets)),
        ("street", "talseest", "rasse$", sum(size for *_, name, size in streets if name == "Talseestraße")),
    ]:
        for line in ["OPEN 100", f"FIELD {field}", *(f"TYPE {letter}" for letter in typed)]:
            screen = display.send(line)
        assert screen["completion"] == completion and screen["count"] == count
        screen = display.send("COMPLETE")
        assert screen["typed"][field] == typed + completion and screen["count"] == count
    report("keys that complete a name in many towns", display.times)


def check_entry_during_update(server, lines):
    display = Client(server)
    before = [display.send(line) for line in ["OPEN 10", "TYPE a", "TYPE l"]][-1]
    display.times.clear()
    with ThreadPoolExecutor(1) as pool:
        committed = pool.submit(Client(server).update, lines)
        while not committed.done():
            assert display.send("SCROLL 0") == before
            time.sleep(0.02)
    assert committed.result() == {"version": before["version"] + 1}
    assert display.send("SCROLL 0") == before
    report("keys during the largest update", display.times)


def check_limits(server):
    names = [f"{i:02} {'N ' * 10}".ljust(200, "x") for i in range(64)]  # with 1,024 spellings each
    houses = [[str(number)] for number in range(100_000)]
    street = line_of("STREET", town="big", id="1", names=names, houses=houses).ljust(MAX_LINE)
    assert "version" in Client(server).update([line_of("TOWN", id="big", names=names), street])
    assert Client(server).update([street + " "]) == {"error": "line_too_long"}
    padded = line_of("TOWN", id="padded", names=["Padded"]).ljust(MAX_LINE)
    assert Client(server).update([padded] * 16 + ["DROP_TOWN big"]) == {"error": "update_too_large"}

    display = Client(server)
    for line in ["OPEN 100", "TYPE 6", "TYPE 3", "COMPLETE", "GOTO 100000"]:
        screen = display.send(line)
    assert screen["rows"][-1]["town"] == names[63] and screen["rows"][-1]["number"] == "99999"
    assert display.send("LIST towns")["rows"] == [{"town": names[63], "id": ["big"], "count": 100_000}]
    for line in ["PICK 0", "PICK 0", "PICK 99999"]:
        screen = display.send(line)
    assert screen["picked"] == ["big", "1", "99999"] and screen["count"] == 1
    assert screen["typed"]["town"] == names[63].lower() + "$"
    report("keys on the largest street, with the most spellings", display.times)

    namesake = line_of("STREET", town="big", id="2", names=names[::-1], houses=[["1"]])
    assert "version" in Client(server).update([namesake])
    display.times.clear()
    for line in ["OPEN 100", "TYPE 0", "FIELD street", "COMPLETE"]:
        screen = display.send(line)
    assert screen["typed"]["street"] == names[0].lower() + "$" and screen["count"] == 100_001
    report("keys on two streets that both have the most spellings", display.times)
    assert "version" in Client(server).update(["DROP_TOWN big"])


def check_full_memory(server, lines):
    """Adds to the map until there's no room, which mustn't disturb an entry or stop a removal."""
    assert Client(server).update(lines[:TOWNS + 1_000]) == {"version": 1}
    display = Client(server)
    before = display.send("OPEN 100")
    batches = (lines[at:at + 1_000] for at in range(TOWNS + 1_000, len(lines), 1_000))
    replies = (Client(server).update(batch) for batch in batches)
    assert next(reply for reply in replies if "error" in reply) == {"error": "not_saved"}
    assert display.send("SCROLL 0") == before
    assert "version" in Client(server).update(["DROP_TOWN 7"])


def main():
    lines, streets = make_country()
    updates = list(full_updates(lines))
    with running_server() as server:
        began = time.monotonic()
        for version, batch in enumerate(updates, 1):
            assert Client(server).update(batch) == {"version": version}
        print(f"loading the map in {len(updates)} updates: {time.monotonic() - began:.1f} s")
        check_whole_map(server, streets)
        check_lists(server, streets)
        check_completions(server, streets)
        with ThreadPoolExecutor(4) as pool:
            runs = pool.map(lambda seed: enter_address(server, streets, seed), range(12))
            report("keys from four displays at once", [each for run in runs for each in run])
        check_entry_during_update(server, updates[0])
        check_limits(server)

        server.stop()
        began = time.monotonic()
        server.start()
        print(f"restarting: {time.monotonic() - began:.1f} s")
        check_whole_map(server, streets)

    with running_server(STET_MEMORY="150M") as server:
        check_full_memory(server, lines)


if __name__ == "__main__":
    main()
