#!/usr/bin/env python3
"""Fills the built server's memory with maps of several shapes, and checks that a restart leaves
the room that there was before it."""
import itertools

from harness import Client, line_of, running_server

MEMORY = "170M"


def houses_named(names):
    return lambda key: (["Row"], [names(f"{key}/{house}") for house in range(20)])


# Each makes a street's names and its houses, from a key that no other street has.
SHAPES = {
    "houses with numbers of their own": houses_named(lambda key: [key]),
    "houses with several names": houses_named(lambda key: [key, f"A {key}", f"Mühle {key}"]),
    "houses with long names": houses_named(lambda key: [f"東京都千代田区丸の内第一生命本社ビル {key}"]),
    "streets with one house": lambda key: ([f"Row {key}"], [["1"]]),
    "streets with many spellings": lambda key: ([f"North St {key} Road", f"Hauptstr {key}"], []),
}


def town(shape, number):
    lines = [line_of("TOWN", id=str(number), names=[f"Town {number}"])]
    for street in range(250):
        names, houses = shape(f"{number}/{street}")
        lines.append(
            line_of("STREET", town=str(number), id=str(street), names=names, houses=houses)
        )
    return lines


def check_restart(shape):
    with running_server(STET_MEMORY=MEMORY) as server:
        for towns in itertools.count():
            reply = Client(server).update(town(shape, towns))
            if "error" in reply:
                break
        assert reply == {"error": "not_saved"}
        server.stop()

        # Dropping a fifth of the map makes room to put back three quarters of that. So the map has
        # grown by less than 5%, and the atlas from startup has been let go.
        server.start()
        drop = [f"DROP_TOWN {number}" for number in range(towns * 20 // 100)]
        for lines in [drop, *(town(shape, number) for number in range(towns * 15 // 100))]:
            reply = Client(server).update(lines)
            assert "version" in reply, reply


def main():
    for what, shape in SHAPES.items():
        print(what, flush=True)
        check_restart(shape)


main()
