// The three lists, and picking a row from one.
import server/scenarios
import ../screen { Typed }
import ./helpers { current_screen, look_up, press, read_screen, send, update, with_map }

with scenarios

const namesakes: List<Text> = [
  `TOWN {"id":"m","names":["München","Munich"]}`,
  `STREET {"town":"m","id":"1","names":["Hauptstraße"],"houses":[["1"],["2"],["12"]]}`,
  `STREET {"town":"m","id":"2","names":["Marienplatz"],"houses":[["1"],["8","Rathaus"]]}`,
  `TOWN {"id":"nb","names":["Neuburg"]}`,
  `STREET {"town":"nb","id":"1","names":["Ring"],"houses":[]}`,
  `TOWN {"id":"n1","names":["Neustadt"]}`,
  `STREET {"town":"n1","id":"1","names":["Hauptstr."],"houses":[["1"],["3"]]}`,
  `STREET {"town":"n1","id":"2","names":["Amselweg"],"houses":[["2"]]}`,
  `TOWN {"id":"n2","names":["Neustadt"]}`,
  `STREET {"town":"n2","id":"1","names":["Bergweg"],"houses":[["5"]]}`,
  `STREET {"town":"n2","id":"2","names":["Bergweg"],"houses":[["5"],["7"]]}`,
]

test "the window lists and scrolls by towns or by streets, each with its count" {
  with_map(namesakes, () => {
    first = press(["OPEN 2"])
    expect current_screen() == first
    expect first.list == :houses and first.size == 11 and first.picked == []

    towns = press(["LIST towns"])
    expect towns.list == :towns and towns.size == 3 and towns.count == 11
    expect send("display", read_screen).ends_with(
      `"rows":[{"town":"München","id":["m"],"count":5},{"town":"Neustadt","id":["n1"],"count":3}]}`
    )
    expect press(["GOTO 9"]).top == 1

    streets = press(["LIST streets"])
    expect streets.list == :streets and streets.top == 0 and streets.size == 6
    expect send("display", "GOTO 2").ends_with(
      `"rows":[{"town":"Neustadt","street":"Amselweg","id":["n1","2"],"count":1},`
        + `{"town":"Neustadt","street":"Hauptstr.","id":["n1","1"],"count":2}]}`
    )

    expect press(["LIST streets"]) == streets
    expect press(["LIST houses"]) == first
    expect send("display", "BACK") == `{"error":"nothing_to_undo"}`
  })
}

test "picking a town types the name that its row showed, and goes on to its streets" {
  (typed, whole, name) = each(
    ("mu", "munchen$", "München"),
    ("mue", "muenchen$", "München"),
    ("muni", "munich$", "Munich"),
  )
  with_map(namesakes, () => {
    expect press(["OPEN 2", "LIST towns"], then_type: typed).rows.map(row => row.town) == [name]
    shown = press(["PICK 0"])
    expect shown.typed.town == whole and shown.picked == ["m"]
    expect shown.field == :street and shown.list == :streets
    expect shown.size == 2 and shown.count == 5 and shown.next == "hm"
    expect shown.rows.map(row => row.town) == [name, name]
  })
}

test "a pick leaves out a namesake, and undoing it brings back the list and the position" {
  with_map(namesakes, () => {
    before = press(["OPEN 2", "LIST towns", "SCROLL 1"])
    shown = press(["PICK 2"])
    expect shown.picked == ["n2"] and shown.count == 3 and shown.completion == "bergweg$"
    expect send("display", "TYPE h") == `{"error":"not_offered"}`
    expect press(["LIST houses", "BACK"]) == before
  })
}

test "a town, a street and a house are picked in turn, and each pick is one step" {
  with_map(namesakes, () => {
    before = press(["OPEN 2", "LIST towns"])
    street = press(["PICK 2", "COMPLETE", "PICK 1"])
    expect street.picked == ["n2", "2"] and street.next == "57"
    expect street.field == :number and street.list == :houses

    house = press(["PICK 0"])
    expect house.picked == ["n2", "2", "5"] and house.typed.number == "5$"
    expect house.count == 1 and house.next == ""
    expect send("display", "PICK 0") == `{"error":"already_picked"}`
    for list in ["streets", "towns"] {
      _ = press(["LIST {list}"])
      expect send("display", "PICK 0") == `{"error":"already_picked"}`
    }

    expect press(["BACK", "BACK", "BACK", "BACK"]) == before
    expect send("display", "BACK") == `{"error":"nothing_to_undo"}`
  })
}

test "a number that was typed still applies once a street is picked" {
  with_map(namesakes, () => {
    streets = press(["OPEN 2", "FIELD number", "TYPE 1", "LIST streets"])
    expect streets.count == 4 and streets.size == 3
    expect streets.rows.map(row => row.street) == ["Hauptstraße", "Marienplatz"]
    expect streets.rows.map(row => row.count) == [2, 1]

    shown = press(["PICK 0"])
    expect shown.typed == Typed { town: "munchen$", street: "hauptstrasse$", number: "1" }
    expect shown.count == 2 and shown.next == "$2"
  })
}

test "a picked street is spelled as it's written, unless it was typed another way" {
  (typed, whole) = each(("haupt", "hauptstr$"), ("hauptstra", "hauptstrasse$"))
  with_map(namesakes, () => {
    _ = press(["OPEN 2", "FIELD street"], then_type: typed)
    shown = press(["LIST streets", "PICK 1"])
    expect shown.picked == ["n1", "1"] and shown.typed.street == whole
  })
}

test "picking a house types all three fields" {
  with_map(namesakes, () => {
    shown = press(["OPEN 2", "FIELD number", "TYPE r", "PICK 0"])
    expect shown.picked == ["m", "2", "8"]
    expect shown.typed == Typed { town: "munchen$", street: "marienplatz$", number: "rathaus$" }
  })
}

test "a list or a pick that's refused changes nothing, and keeps the connection" {
  with_map(namesakes, () => {
    before = press(["OPEN 2", "LIST towns"])
    for line in ["PICK 3", "PICK -1"] { expect send("display", line) == `{"error":"no_such_row"}` }
    for line in ["PICK", "PICK x", "LIST", "LIST town"] {
      expect send("display", line) == `{"error":"bad_argument"}`
    }

    expect current_screen() == before
    for line in ["LIST towns", "PICK 0"] { expect send("other", line) == `{"error":"no_entry"}` }
  })
}

test "a town that an update drops can still be picked in an entry that had begun" {
  with_map(namesakes, () => {
    _ = press(["OPEN 2", "LIST towns"])
    expect update("supplier", ["DROP_TOWN n1"]) == `{"version":2}`
    shown = press(["PICK 1"])
    expect shown.picked == ["n1"] and shown.count == 3 and shown.next == "ah" and shown.version == 1

    fresh = press(["OPEN 2", "LIST towns"])
    expect fresh.size == 2 and fresh.count == 8 and fresh.picked == []
    expect press(["PICK 1"]).picked == ["n2"]
  })
}

test "two houses with the same names in another order are told apart by a pick" {
  lines: List<Text> = [
    `TOWN {"id":"t","names":["Bath"]}`,
    `STREET {"town":"t","id":"1","names":["Row"],`
      + `"houses":[["1","Rose Cottage"],["Rose Cottage","1"]]}`,
  ]
  with_map(lines, () => {
    both = look_up(:number, "r")
    expect both.count == 2 and both.completion == "ose cottage$"
    expect both.rows.map(row => row.number) == ["Rose Cottage", "Rose Cottage"]
    expect both.rows[0].id == ["t", "1", "1"] and both.rows[1].id == ["t", "1", "Rose Cottage"]

    second = press(["PICK 1"])
    expect second.picked == ["t", "1", "Rose Cottage"] and second.count == 1
  })
}
