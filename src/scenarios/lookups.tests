// Typing, scrolling and undoing, and how an entry outlasts updates.
import json
import tasks
import server/scenarios { write_bytes }
import ./helpers {
  bath, bath_and_york, circus, current_screen, press, send, update, with_map, with_server,
}

with scenarios

test "an address is entered from its number to its town, by alternate names" {
  with_map(bath_and_york, () => {
    expect press(["OPEN 2", "FIELD number"]).next == "123s"
    expect press(["TYPE s", "FIELD town"]).next == "jy"
    expect send("display", "TYPE J")
      == `{"version":1,"field":"town","typed":{"town":"j","street":"","number":"s"},"picked":[],`
        + `"next":"o","completion":"orvik$","count":1,"list":"houses","size":1,"top":0,`
        + `"rows":[{"town":"Jórvík","street":"Shambles","number":"Shrine","id":["york","1","35"]}]}`
    expect press(["COMPLETE"]).typed.town == "jorvik$"
  })
}

test "whatever is offered can be sent back, and an odd name arrives as it was written" {
  with_server(() => {
    name = each("Bad Tölz", "A\"b\\c\nd\r", "US$ 1", "12½", "서울 ながさき", "दिल्ली", "𠮷野")
    place = bath.replace(`"Bath"`, json.encode(Text(name)))
    expect update("supplier", [place, circus]) == `{"version":1}`

    var shown = press(["OPEN 1"])
    while shown.next.char_list().last() is some(letter) {
      typed = "{shown.typed.town}{letter}"
      shown = press(["TYPE {letter}"])
      expect shown.typed.town == typed and shown.count == 3 and shown.rows[0].town == name
    }

    expect shown.typed.town.ends_with("$")
  })
}

test "backspace brings back the same screen, scrolled to the same place" {
  with_map(bath_and_york, () => {
    before = press(["OPEN 2", "GOTO 3", "SCROLL -1"])
    expect before.top == 2 and before.rows.map(row => row.number) == ["12", "1"]
    expect press(["TYPE b", "SCROLL 1", "FIELD street"]).count == 3
    expect press(["BACK"]) == before
  })
}

test "GOTO counts from the top of the list, and SCROLL from the window" {
  with_map(bath_and_york, () => {
    expect press(["OPEN 1", "SCROLL 2", "GOTO 1"]).top == 1
    expect press(["SCROLL 2"]).top == 3
  })
}

test "a key that's refused leaves the entry open, and as it was" {
  with_map(bath_and_york, () => {
    expect send("display", "TYPE b") == `{"error":"no_entry"}`
    before = press(["OPEN 2", "SCROLL 1"])
    expect send("display", "TYPE q") == `{"error":"not_offered"}`
    expect send("display", "BACK") == `{"error":"nothing_to_undo"}`
    expect send("display", "COMPLETE") == `{"error":"nothing_to_complete"}`
    expect send("display", "OPEN 0") == `{"error":"bad_argument"}`
    expect current_screen() == before
  })
}

test "an entry keeps its map through an update, and the next entry gets the new one" {
  with_map(bath_and_york, () => {
    first = press(["OPEN 5"])
    second = press(["TYPE b"])
    expect update("supplier", ["DROP_TOWN bath"]) == `{"version":2}`
    expect press(["TYPE a"]).count == 3
    expect press(["BACK"]) == second
    expect press(["BACK"]) == first

    fresh = press(["OPEN 5"])
    expect fresh.version == 2 and fresh.count == 2 and fresh.next == "jy"
  })
}

test "an entry outlasts an update on its own connection" {
  with_map(bath_and_york, () => {
    before = press(["OPEN 5", "TYPE b"])
    expect update("display", ["DROP_TOWN bath"]) == `{"version":2}`
    expect current_screen() == before
  })
}

test "an entry is kept through silence, for up to an hour" {
  with_map(bath_and_york, () => {
    before = press(["OPEN 5", "TYPE b"])
    scenarios.wait(58m)
    expect current_screen() == before
    scenarios.wait(62m)
    expect write_bytes("display", "", 1s).is_closed()
  })
}

test "displays that type while an update commits each see one whole version" {
  with_map(bath_and_york, () => {
    (screens, reply) = simulate(
      only: [],
      () => tasks.all(
        () => tasks.map_index(
          3,
          i => ["OPEN 5", "FIELD number", "TYPE 1", "BACK"].map(
            line => press([line], on: "display-{i}")
          ),
        ),
        () => update("supplier", [
          "DROP_STREET bath 1",
          circus.replace(`["2"],`, `["13"],["14"],`),
        ]),
      ),
    )

    expect reply == `{"version":2}`
    for seen in screens {
      expect seen.map(each => (each.version, each.count)) is [(1, 5), (1, 5), (1, 3), (1, 5)]
        | [(2, 6), (2, 6), (2, 5), (2, 6)]
    }
  })
}
