// Completing a name when only its spelling is left to choose.
import server/scenarios
import ../screen { Typed }
import ./helpers { look_up, press, send, streets_named, with_map }

with scenarios

const spelled_several_ways: List<Text> = [
  `TOWN {"id":"m","names":["München","Munich"]}`,
  `STREET {"town":"m","id":"1","names":["Hauptstraße"],"houses":[["1"],["2"],["12"]]}`,
  `STREET {"town":"m","id":"2","names":["Marienpl."],"houses":[["8","Rathaus"]]}`,
  `TOWN {"id":"n","names":["Neustadt"]}`,
  `STREET {"town":"n","id":"1","names":["Hauptstr."],"houses":[["1"],["3"]]}`,
  `STREET {"town":"n","id":"2","names":["Hauptweg"],"houses":[["2"]]}`,
  `TOWN {"id":"s","names":["St. Albans"]}`,
  `STREET {"town":"s","id":"1","names":["Abbey Road"],"houses":[["5"]]}`,
]

test "completing a town is one step, and isn't a pick" {
  with_map(spelled_several_ways, () => {
    offer = press(["OPEN 2"], then_type: "m")
    expect offer.next == "u" and offer.completion == "unchen$"

    before = press(["SCROLL 1"])
    shown = press(["COMPLETE"])
    expect shown.typed == Typed { town: "munchen$", street: "", number: "" }
    expect shown.count == 4 and before.top == 1 and shown.top == 0 and shown.picked == []
    expect shown.field == :town and shown.list == :houses
    expect send("display", "COMPLETE") == `{"error":"nothing_to_complete"}`
    expect press(["BACK"]) == before
    expect press([], then_type: "unchen$") == shown
  })
}

test "a town is completed in the spelling that was begun, and the others are still offered" {
  with_map(spelled_several_ways, () => {
    for (typed, next, completion) in [
      ("mu", "en", "nchen$"),
      ("mue", "n", "nchen$"),
      ("mun", "ci", "chen$"),
      ("muni", "c", "ch$"),
      ("s", "at", "t albans$"),
      ("sa", "in", "int albans$"),
    ] {
      shown = press(["OPEN 2"], then_type: typed)
      expect shown.next == next and shown.completion == completion
    }
  })
}

test "the only street that's left is completed past its abbreviation" {
  with_map(spelled_several_ways, () => {
    expect press(["OPEN 2", "TYPE s", "FIELD street"]).completion == "abbey road$"
    shown = press([], then_type: "abbey r")
    expect shown.next == "do" and shown.completion == "oad$"
  })
}

test "streets that differ only in spelling are completed as the first is written" {
  with_map(spelled_several_ways, () => {
    shown = press(["OPEN 2", "FIELD street"], then_type: "h")
    expect shown.count == 6 and shown.completion == "aupt"
    expect press([], then_type: "aupts").completion == "trasse$"
    expect press(["OPEN 2", "TYPE n", "FIELD street"], then_type: "haupts").completion == "tr$"
  })
}

test "completing a street keeps the pick, the field and the list" {
  with_map(spelled_several_ways, () => {
    expect press(["OPEN 2", "LIST towns", "PICK 0", "TYPE h"]).completion == "auptstrasse$"
    shown = press(["COMPLETE"])
    expect shown.typed == Typed { town: "munchen$", street: "hauptstrasse$", number: "" }
    expect shown.count == 3 and shown.picked == ["m"]
    expect shown.field == :street and shown.list == :streets
  })
}

test "the only house that's left is completed by either of its names" {
  with_map(spelled_several_ways, () => {
    shown = press(["OPEN 2", "LIST streets", "PICK 1"])
    expect shown.next == "8r" and shown.completion == "8$"
    expect press(["TYPE r"]).completion == "athaus$"
  })
}

test "house 1 isn't completed while house 12 remains" {
  with_map(spelled_several_ways, () => {
    shown = press(["OPEN 2", "LIST streets", "PICK 0", "TYPE 1"])
    expect shown.next == "$2" and shown.completion == ""
    expect send("display", "COMPLETE") == `{"error":"nothing_to_complete"}`
  })
}

test "Marienpl. isn't completed to its end while that would lose Marienplatz" {
  with_map(streets_named(["Marienpl.", "Marienplatz"]), () => {
    expect look_up(:street, "m").completion == "arienpl"
    shown = press(["COMPLETE"])
    expect shown.count == 2 and shown.next == "$a" and shown.completion == ""
    expect press(["TYPE a"]).completion == "tz$"
  })
}
