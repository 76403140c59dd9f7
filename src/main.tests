// These tests run the real main on a simulated network, disk and clock.
import json
import tasks
import server/scenarios {
  checkpoint, close, power_loss, send_sigterm, set_disk_fault, start, write_bytes,
  write_bytes_until,
}
import ./atlas { Id }
import ./label { Name, Names }
import ./screen { Screen, Typed }
import ./search { Field }
import ./update as changes { StreetData, TownData }

with scenarios

// ## Starting a server

const token = "0123456789abcdef0123"

fn with_server(scenario: fn()) { with_server_on([], scenario) }

fn with_server_on(files: [(Str, [u8])], scenario: fn()) {
  scenarios.run(
    main,
    settings: ["--listen", "127.0.0.1:8090", "MAP_TOKENS=maps:{token}"],
    files: files,
    scenario,
  )
}

// The scenario begins with these lines committed as version 1, and with no entry open.
fn with_map(lines: [Text], scenario: fn()) {
  with_server(() => {
    expect update("setup", lines) == `{"version":1}`
    scenario()
  })
}

// ## Talking to it

// Sends a line on the named connection, which stays open. Returns the reply, which is empty if
// there wasn't one.
fn send(connection: Str, line: Str) -> Text {
  reply = write_bytes_until(connection, "{line}\n", 10s, so_far => so_far.bytes().ends_with("\n"))
  reply.bytes().utf8_lossy().trim_end()
}

// Sends a whole update without waiting for the replies, and returns the last of them.
fn update(connection: Str, lines: [Text]) -> Text {
  body = lines.map(line => "{line}\n").join("")
  reply = write_bytes_until(
    connection,
    "UPDATE {token}\n{body}COMMIT\n",
    10s,
    so_far => so_far.bytes().contains("version"),
  )
  reply.bytes().utf8_lossy().lines().last() else ""
}

// Sends each key, and then types each character. They all have to be accepted, and it returns the
// last screen.
fn press(keys: [Text], then_type: Str = "", on: Str = "display") -> Screen {
  lines = keys + then_type.chars.map(character => "TYPE {character}")
  screens = lines.map(line => json.decode<Screen>(send(on, line)))
  screens[screens.size - 1]
}

// Types the text in one field of a new entry.
fn look_up(field: Field, text: Str) -> Screen {
  press(["OPEN 9", "FIELD {field.name}"], then_type: text)
}

// The protocol has no request that just reads the screen, but scrolling by no rows does that.
const read_screen = "SCROLL 0"

fn current_screen() -> Screen { press([read_screen]) }

// ## Maps, as the lines of an update

const bath = `TOWN {"id":"bath","names":["Bath"]}`
const york = `TOWN {"id":"york","names":["York","Jórvík"]}`
const circus = `STREET {"town":"bath","id":"1","names":["Circus"],"houses":[["1"],["2"],["12"]]}`

const shambles =
  `STREET {"town":"york","id":"1","names":["Shambles"],"houses":[["1"],["35","Shrine"]]}`

const bath_and_york: List<Text> = [bath, york, circus, shambles]

fn street_line(town: Str, id: Int, name: Str, numbers: [Str] = ["1"]) -> Text {
  street = StreetData {
    town: Id(town),
    id: Id("{id}"),
    names: [Name(name)],
    houses: numbers.map(number => Names([Name(number)])),
  }

  "STREET {json.encode(street)}"
}

// Each town has one street, with one house.
fn towns_named(names: [Str]) -> List<Text> {
  var lines = List<Text>()
  for id, name in names {
    lines.push("TOWN {json.encode(TownData { id: Id("{id}"), names: [Name(name)] })}")
    lines.push(street_line("{id}", 1, "Row"))
  }

  lines
}

// The streets are in Bath, and have one house each.
fn streets_named(names: [Str]) -> List<Text> {
  var lines: List<Text> = [bath]
  for id, name in names { lines.push(street_line("bath", id, name)) }
  lines
}

// The houses are in Bath's only street.
fn houses_named(names: [Str]) -> List<Text> { [bath, street_line("bath", 1, "Row", names)] }

// ## Connections

test "a new server has an empty map" {
  with_server(() => {
    expect send("display", "STATUS") == `{"version":0,"towns":0}`
  })
}

test "a line that isn't a command closes the connection, and the lines after it aren't run" {
  with_server(() => {
    reply = write_bytes("stranger", "HELLO\nSTATUS\n", 1s)
    expect reply.bytes() == `{"error":"unknown_command"}` + "\n"
    expect reply.is_closed()
  })
}

test "a line that's too long is refused" {
  with_server(() => {
    expect send("display", "x".repeat(257)) == `{"error":"line_too_long"}`
  })
}

test "a shutdown doesn't wait for an idle client" {
  with_server(() => {
    _ = send("display", "STATUS")
    since = checkpoint()
    send_sigterm()
    expect since.exit_codes() == [0]
    elapsed_ms = checkpoint().at - since.at
    expect elapsed_ms < 1000
  })
}

// ## Lookups

test "an address is entered from its number to its town, by alternate names" {
  with_map(bath_and_york, () => {
    expect press(["OPEN 2", "FIELD number"]).next == "123s"
    expect press(["TYPE s", "FIELD town"]).next == "jy"
    expect send("display", "TYPE J")
      == `{"version":1,"field":"town","typed":{"town":"j","street":"","number":"s"},"picked":[],`
        + `"next":"o","completion":"orvik$","count":1,"list":"houses","size":1,"top":0,`
        + `"rows":[{"town":"Jórvík","street":"Shambles","number":"Shrine","id":["york","1","35"]}]}`
    expect press(["COMPLETE"]).typed.town == "jorvik$"
  })
}

test "whatever is offered can be sent back, and an odd name arrives as it was written" {
  with_server(() => {
    name = each("Bad Tölz", "A\"b\\c\nd\r", "US$ 1", "12½", "서울 ながさき", "दिल्ली", "𠮷野")
    place = bath.replace(`"Bath"`, json.encode(Text(name)))
    expect update("supplier", [place, circus]) == `{"version":1}`

    var shown = press(["OPEN 1"])
    while shown.next.char_list().last() is some(letter) {
      typed = "{shown.typed.town}{letter}"
      shown = press(["TYPE {letter}"])
      expect shown.typed.town == typed and shown.count == 3 and shown.rows[0].town == name
    }

    expect shown.typed.town.ends_with("$")
  })
}

test "backspace brings back the same screen, scrolled to the same place" {
  with_map(bath_and_york, () => {
    before = press(["OPEN 2", "GOTO 3", "SCROLL -1"])
    expect before.top == 2 and before.rows.map(row => row.number) == ["12", "1"]
    expect press(["TYPE b", "SCROLL 1", "FIELD street"]).count == 3
    expect press(["BACK"]) == before
  })
}

test "GOTO counts from the top of the list, and SCROLL from the window" {
  with_map(bath_and_york, () => {
    expect press(["OPEN 1", "SCROLL 2", "GOTO 1"]).top == 1
    expect press(["SCROLL 2"]).top == 3
  })
}

test "a key that's refused leaves the entry open, and as it was" {
  with_map(bath_and_york, () => {
    expect send("display", "TYPE b") == `{"error":"no_entry"}`
    before = press(["OPEN 2", "SCROLL 1"])
    expect send("display", "TYPE q") == `{"error":"not_offered"}`
    expect send("display", "BACK") == `{"error":"nothing_to_undo"}`
    expect send("display", "COMPLETE") == `{"error":"nothing_to_complete"}`
    expect send("display", "OPEN 0") == `{"error":"bad_argument"}`
    expect current_screen() == before
  })
}

test "an entry keeps its map through an update, and the next entry gets the new one" {
  with_map(bath_and_york, () => {
    first = press(["OPEN 5"])
    second = press(["TYPE b"])
    expect update("supplier", ["DROP_TOWN bath"]) == `{"version":2}`
    expect press(["TYPE a"]).count == 3
    expect press(["BACK"]) == second
    expect press(["BACK"]) == first

    fresh = press(["OPEN 5"])
    expect fresh.version == 2 and fresh.count == 2 and fresh.next == "jy"
  })
}

test "an entry outlasts an update on its own connection" {
  with_map(bath_and_york, () => {
    before = press(["OPEN 5", "TYPE b"])
    expect update("display", ["DROP_TOWN bath"]) == `{"version":2}`
    expect current_screen() == before
  })
}

test "an entry is kept through silence, for up to an hour" {
  with_map(bath_and_york, () => {
    before = press(["OPEN 5", "TYPE b"])
    scenarios.wait(58m)
    expect current_screen() == before
    scenarios.wait(62m)
    expect write_bytes("display", "", 1s).is_closed()
  })
}

test "displays that type while an update commits each see one whole version" {
  with_map(bath_and_york, () => {
    (screens, reply) = simulate(
      only: [],
      () => tasks.all(
        () => tasks.map_index(
          3,
          i => ["OPEN 5", "FIELD number", "TYPE 1", "BACK"].map(
            line => press([line], on: "display-{i}")
          ),
        ),
        () => update("supplier", [
          "DROP_STREET bath 1",
          circus.replace(`["2"],`, `["13"],["14"],`),
        ]),
      ),
    )

    expect reply == `{"version":2}`
    for seen in screens {
      expect seen.map(each => (each.version, each.count)) is [(1, 5), (1, 5), (1, 3), (1, 5)]
        | [(2, 6), (2, 6), (2, 5), (2, 6)]
    }
  })
}

// ## Lists and picks

const namesakes: List<Text> = [
  `TOWN {"id":"m","names":["München","Munich"]}`,
  `STREET {"town":"m","id":"1","names":["Hauptstraße"],"houses":[["1"],["2"],["12"]]}`,
  `STREET {"town":"m","id":"2","names":["Marienplatz"],"houses":[["1"],["8","Rathaus"]]}`,
  `TOWN {"id":"nb","names":["Neuburg"]}`,
  `STREET {"town":"nb","id":"1","names":["Ring"],"houses":[]}`,
  `TOWN {"id":"n1","names":["Neustadt"]}`,
  `STREET {"town":"n1","id":"1","names":["Hauptstr."],"houses":[["1"],["3"]]}`,
  `STREET {"town":"n1","id":"2","names":["Amselweg"],"houses":[["2"]]}`,
  `TOWN {"id":"n2","names":["Neustadt"]}`,
  `STREET {"town":"n2","id":"1","names":["Bergweg"],"houses":[["5"]]}`,
  `STREET {"town":"n2","id":"2","names":["Bergweg"],"houses":[["5"],["7"]]}`,
]

test "the window lists and scrolls by towns or by streets, each with its count" {
  with_map(namesakes, () => {
    first = press(["OPEN 2"])
    expect current_screen() == first
    expect first.list == :houses and first.size == 11 and first.picked == []

    towns = press(["LIST towns"])
    expect towns.list == :towns and towns.size == 3 and towns.count == 11
    expect send("display", read_screen).ends_with(
      `"rows":[{"town":"München","id":["m"],"count":5},{"town":"Neustadt","id":["n1"],"count":3}]}`
    )
    expect press(["GOTO 9"]).top == 1

    streets = press(["LIST streets"])
    expect streets.list == :streets and streets.top == 0 and streets.size == 6
    expect send("display", "GOTO 2").ends_with(
      `"rows":[{"town":"Neustadt","street":"Amselweg","id":["n1","2"],"count":1},`
        + `{"town":"Neustadt","street":"Hauptstr.","id":["n1","1"],"count":2}]}`
    )

    expect press(["LIST streets"]) == streets
    expect press(["LIST houses"]) == first
    expect send("display", "BACK") == `{"error":"nothing_to_undo"}`
  })
}

test "picking a town types the name that its row showed, and goes on to its streets" {
  (typed, whole, name) = each(
    ("mu", "munchen$", "München"),
    ("mue", "muenchen$", "München"),
    ("muni", "munich$", "Munich"),
  )
  with_map(namesakes, () => {
    expect press(["OPEN 2", "LIST towns"], then_type: typed).rows.map(row => row.town) == [name]
    shown = press(["PICK 0"])
    expect shown.typed.town == whole and shown.picked == ["m"]
    expect shown.field == :street and shown.list == :streets
    expect shown.size == 2 and shown.count == 5 and shown.next == "hm"
    expect shown.rows.map(row => row.town) == [name, name]
  })
}

test "a pick leaves out a namesake, and undoing it brings back the list and the position" {
  with_map(namesakes, () => {
    before = press(["OPEN 2", "LIST towns", "SCROLL 1"])
    shown = press(["PICK 2"])
    expect shown.picked == ["n2"] and shown.count == 3 and shown.completion == "bergweg$"
    expect send("display", "TYPE h") == `{"error":"not_offered"}`
    expect press(["LIST houses", "BACK"]) == before
  })
}

test "a town, a street and a house are picked in turn, and each pick is one step" {
  with_map(namesakes, () => {
    before = press(["OPEN 2", "LIST towns"])
    street = press(["PICK 2", "COMPLETE", "PICK 1"])
    expect street.picked == ["n2", "2"] and street.next == "57"
    expect street.field == :number and street.list == :houses

    house = press(["PICK 0"])
    expect house.picked == ["n2", "2", "5"] and house.typed.number == "5$"
    expect house.count == 1 and house.next == ""
    expect send("display", "PICK 0") == `{"error":"already_picked"}`
    for list in ["streets", "towns"] {
      _ = press(["LIST {list}"])
      expect send("display", "PICK 0") == `{"error":"already_picked"}`
    }

    expect press(["BACK", "BACK", "BACK", "BACK"]) == before
    expect send("display", "BACK") == `{"error":"nothing_to_undo"}`
  })
}

test "a number that was typed still applies once a street is picked" {
  with_map(namesakes, () => {
    streets = press(["OPEN 2", "FIELD number", "TYPE 1", "LIST streets"])
    expect streets.count == 4 and streets.size == 3
    expect streets.rows.map(row => row.street) == ["Hauptstraße", "Marienplatz"]
    expect streets.rows.map(row => row.count) == [2, 1]

    shown = press(["PICK 0"])
    expect shown.typed == Typed { town: "munchen$", street: "hauptstrasse$", number: "1" }
    expect shown.count == 2 and shown.next == "$2"
  })
}

test "a picked street is spelled as it's written, unless it was typed another way" {
  (typed, whole) = each(("haupt", "hauptstr$"), ("hauptstra", "hauptstrasse$"))
  with_map(namesakes, () => {
    _ = press(["OPEN 2", "FIELD street"], then_type: typed)
    shown = press(["LIST streets", "PICK 1"])
    expect shown.picked == ["n1", "1"] and shown.typed.street == whole
  })
}

test "picking a house types all three fields" {
  with_map(namesakes, () => {
    shown = press(["OPEN 2", "FIELD number", "TYPE r", "PICK 0"])
    expect shown.picked == ["m", "2", "8"]
    expect shown.typed == Typed { town: "munchen$", street: "marienplatz$", number: "rathaus$" }
  })
}

test "a list or a pick that's refused changes nothing, and keeps the connection" {
  with_map(namesakes, () => {
    before = press(["OPEN 2", "LIST towns"])
    for line in ["PICK 3", "PICK -1"] { expect send("display", line) == `{"error":"no_such_row"}` }
    for line in ["PICK", "PICK x", "LIST", "LIST town"] {
      expect send("display", line) == `{"error":"bad_argument"}`
    }

    expect current_screen() == before
    for line in ["LIST towns", "PICK 0"] { expect send("other", line) == `{"error":"no_entry"}` }
  })
}

test "a town that an update drops can still be picked in an entry that had begun" {
  with_map(namesakes, () => {
    _ = press(["OPEN 2", "LIST towns"])
    expect update("supplier", ["DROP_TOWN n1"]) == `{"version":2}`
    shown = press(["PICK 1"])
    expect shown.picked == ["n1"] and shown.count == 3 and shown.next == "ah" and shown.version == 1

    fresh = press(["OPEN 2", "LIST towns"])
    expect fresh.size == 2 and fresh.count == 8 and fresh.picked == []
    expect press(["PICK 1"]).picked == ["n2"]
  })
}

// ## Completing a name

const spelled_several_ways: List<Text> = [
  `TOWN {"id":"m","names":["München","Munich"]}`,
  `STREET {"town":"m","id":"1","names":["Hauptstraße"],"houses":[["1"],["2"],["12"]]}`,
  `STREET {"town":"m","id":"2","names":["Marienpl."],"houses":[["8","Rathaus"]]}`,
  `TOWN {"id":"n","names":["Neustadt"]}`,
  `STREET {"town":"n","id":"1","names":["Hauptstr."],"houses":[["1"],["3"]]}`,
  `STREET {"town":"n","id":"2","names":["Hauptweg"],"houses":[["2"]]}`,
  `TOWN {"id":"s","names":["St. Albans"]}`,
  `STREET {"town":"s","id":"1","names":["Abbey Road"],"houses":[["5"]]}`,
]

test "completing a town is one step, and isn't a pick" {
  with_map(spelled_several_ways, () => {
    offer = press(["OPEN 2"], then_type: "m")
    expect offer.next == "u" and offer.completion == "unchen$"

    before = press(["SCROLL 1"])
    shown = press(["COMPLETE"])
    expect shown.typed == Typed { town: "munchen$", street: "", number: "" }
    expect shown.count == 4 and before.top == 1 and shown.top == 0 and shown.picked == []
    expect shown.field == :town and shown.list == :houses
    expect send("display", "COMPLETE") == `{"error":"nothing_to_complete"}`
    expect press(["BACK"]) == before
    expect press([], then_type: "unchen$") == shown
  })
}

test "a town is completed in the spelling that was begun, and the others are still offered" {
  with_map(spelled_several_ways, () => {
    for (typed, next, completion) in [
      ("mu", "en", "nchen$"),
      ("mue", "n", "nchen$"),
      ("mun", "ci", "chen$"),
      ("muni", "c", "ch$"),
      ("s", "at", "t albans$"),
      ("sa", "in", "int albans$"),
    ] {
      shown = press(["OPEN 2"], then_type: typed)
      expect shown.next == next and shown.completion == completion
    }
  })
}

test "the only street that's left is completed past its abbreviation" {
  with_map(spelled_several_ways, () => {
    expect press(["OPEN 2", "TYPE s", "FIELD street"]).completion == "abbey road$"
    shown = press([], then_type: "abbey r")
    expect shown.next == "do" and shown.completion == "oad$"
  })
}

test "streets that differ only in spelling are completed as the first is written" {
  with_map(spelled_several_ways, () => {
    shown = press(["OPEN 2", "FIELD street"], then_type: "h")
    expect shown.count == 6 and shown.completion == "aupt"
    expect press([], then_type: "aupts").completion == "trasse$"
    expect press(["OPEN 2", "TYPE n", "FIELD street"], then_type: "haupts").completion == "tr$"
  })
}

test "completing a street keeps the pick, the field and the list" {
  with_map(spelled_several_ways, () => {
    expect press(["OPEN 2", "LIST towns", "PICK 0", "TYPE h"]).completion == "auptstrasse$"
    shown = press(["COMPLETE"])
    expect shown.typed == Typed { town: "munchen$", street: "hauptstrasse$", number: "" }
    expect shown.count == 3 and shown.picked == ["m"]
    expect shown.field == :street and shown.list == :streets
  })
}

test "the only house that's left is completed by either of its names" {
  with_map(spelled_several_ways, () => {
    shown = press(["OPEN 2", "LIST streets", "PICK 1"])
    expect shown.next == "8r" and shown.completion == "8$"
    expect press(["TYPE r"]).completion == "athaus$"
  })
}

test "house 1 isn't completed while house 12 remains" {
  with_map(spelled_several_ways, () => {
    shown = press(["OPEN 2", "LIST streets", "PICK 0", "TYPE 1"])
    expect shown.next == "$2" and shown.completion == ""
    expect send("display", "COMPLETE") == `{"error":"nothing_to_complete"}`
  })
}

test "Marienpl. isn't completed to its end while that would lose Marienplatz" {
  with_map(streets_named(["Marienpl.", "Marienplatz"]), () => {
    expect look_up(:street, "m").completion == "arienpl"
    shown = press(["COMPLETE"])
    expect shown.count == 2 and shown.next == "$a" and shown.completion == ""
    expect press(["TYPE a"]).completion == "tz$"
  })
}

// ## Spellings

test "Marienpl. is found as Marienplatz, and Karlsplatz still completes in one go" {
  with_map(streets_named(["Marienpl.", "Karlsplatz"]), () => {
    short = look_up(:street, "marienpl")
    expect short.next == "$a" and short.count == 1
    long = look_up(:street, "marienplatz$")
    expect long.count == 1 and long.rows[0].street == "Marienpl."
    expect look_up(:street, "k").completion == "arlsplatz$"
  })
}

test "Pl. and Platz stand for each other at the start of a name" {
  with_map(streets_named(["Pl. der Einheit", "Platz der Republik"]), () => {
    for typed in ["platz der ", "pl der "] {
      shown = look_up(:street, typed)
      expect shown.next == "er" and shown.count == 2
    }
  })
}

test "the marks of a transliteration aren't typed" {
  with_map(towns_named(["Taʿizz", "Ṣanʿāʾ", "Permʹ"]), () => {
    shown = look_up(:town, "ta")
    expect shown.completion == "izz$" and shown.rows[0].town == "Taʿizz"
    expect send("display", "TYPE ʿ") == `{"error":"not_offered"}`
    expect look_up(:town, "s").completion == "ana$"
    expect look_up(:town, "perm").next == "$"
  })
}

test "Arabic and Hebrew vowel marks aren't typed, and Hindi's are" {
  with_map(towns_named(["مَكَّة", "إربد", "חֵיפָה", "दिल्ली"]), () => {
    expect look_up(:town, "\u{645}").next == "\u{643}"
    for alef in ["\u{627}", "\u{625}"] {
      shown = look_up(:town, alef)
      expect shown.typed.town == "\u{627}" and shown.next == "\u{631}"
    }

    expect look_up(:town, "\u{5d7}").next == "\u{5d9}"
    expect look_up(:town, "\u{926}").next == "\u{93f}"
  })
}

test "house 12² is listed after 12, and isn't taken for 122" {
  with_map(houses_named(["122", "13", "12¹⁰", "12²", "12"]), () => {
    listed = look_up(:number, "").rows.map(each => each.number)
    expect listed == ["12", "12²", "12¹⁰", "13", "122"]
    expect look_up(:number, "122$").count == 1

    twelve = look_up(:number, "12")
    expect twelve.next == " $2" and twelve.count == 4
    raised = press(["TYPE ²"])
    expect raised.typed.number == "12 2" and raised.count == 1
    expect press(["BACK"]) == twelve
  })
}

test "typing a street's full stop doesn't rule that street out" {
  with_map(streets_named(["Hauptstr.", "Hauptstr. Nord"]), () => {
    before = look_up(:street, "Hauptstr")
    expect before.typed.street == "hauptstr" and before.next == " $a" and before.count == 2
    expect send("display", "TYPE .") == `{"error":"not_offered"}`
    expect current_screen() == before

    expect press(["TYPE $"]).rows.map(row => row.street) == ["Hauptstr."]
    for gap in [" ", "-"] {
      shown = press(["BACK", "TYPE {gap}"])
      expect shown.rows.map(row => row.street) == ["Hauptstr. Nord"] and shown.completion == "nord$"
    }
  })
}

test "a town's closing bracket is refused, and a full stop where no name ends is a space" {
  with_map(towns_named(["St. Albans", "Halle (Saale)", "Halle (Saale) Süd"]), () => {
    shown = look_up(:town, "St.")
    expect shown.typed.town == "st " and shown.completion == "albans$"

    _ = look_up(:town, "halle saale")
    expect send("display", "TYPE )") == `{"error":"not_offered"}`
    expect current_screen().count == 2
  })
}

test "a full stop in a house number is a space, even where a number ends" {
  with_map(houses_named(["12", "12.1", "121"]), () => {
    shown = look_up(:number, "12.")
    expect shown.typed.number == "12 " and shown.count == 1 and shown.completion == "1$"
  })
}

test "a geresh or gershayim is left out of a name, as an apostrophe is" {
  with_map(streets_named(["ז׳בוטינסקי", "ז'בוטינסקי", "רמב\u{05f4}ם"]), () => {
    shown = look_up(:street, "\u{5d6}")
    expect shown.next == "\u{5d1}" and shown.count == 2
    expect send("display", "TYPE \u{5f3}") == `{"error":"not_offered"}`
    expect look_up(:street, "\u{5e8}\u{5de}\u{5d1}").next == "\u{5dd}"
  })
}

test "a middle dot is left out after an l, and is a space elsewhere" {
  with_map(streets_named(["Paral·lel", "Para\u{140}lel", "Nord·Est"]), () => {
    shown = look_up(:street, "paral")
    expect shown.next == "l" and shown.completion == "lel$" and shown.count == 2
    expect send("display", "TYPE ·") == `{"error":"not_offered"}`
    expect look_up(:street, "nord").completion == " est$"
  })
}

test "towns, streets and houses are listed by the value of their Han numerals" {
  ginza = "一二三四五六七八".chars.map(numeral => "銀座{numeral}丁目")
  names = ginza.map(name => name[..]).reversed()
  with_server(() => {
    expect update("supplier", towns_named(names)) == `{"version":1}`
    expect press(["OPEN 8", "LIST towns"]).rows.map(row => row.town) == ginza
    expect update("supplier", streets_named(names)) == `{"version":2}`
    expect press(["OPEN 8", "LIST streets"]).rows.filter_map(row => row.street) == ginza
    expect update("supplier", [street_line("bath", 9, "Row", names)]) == `{"version":3}`
    expect press(["OPEN 8"]).rows.filter_map(row => row.number) == ginza
  })
}

test "Han numerals are listed among digits, and are still typed as they're written" {
  names = ["北二十一条", "北十条", "北二二条", "北三条", "北9条", "北二条", "北十一条"]
  with_map(streets_named(names), () => {
    expect look_up(:street, "").rows.filter_map(row => row.street)
      == ["北二条", "北三条", "北9条", "北十条", "北十一条", "北二十一条", "北二二条"]
    shown = look_up(:street, "北二")
    expect shown.next == "二十条" and shown.count == 3
  })
}

test "an Ethiopic digit tells two streets apart, and can be a house's whole name" {
  with_map([bath, street_line("bath", 1, "፮ ኪሎ"), street_line("bath", 2, "፬ ኪሎ")], () => {
    both = look_up(:street, "")
    expect both.next == "፬፮" and both.rows.map(row => row.id[1]) == ["2", "1"]
    expect send("display", "TYPE 4") == `{"error":"not_offered"}`
    four = press(["TYPE ፬"])
    expect four.count == 1 and four.completion == " ኪሎ$"

    expect update("supplier", [street_line("bath", 3, "Row", ["፩", "❶"])]) == `{"version":2}`
    house = look_up(:number, "፩")
    expect house.count == 1 and house.completion == "$"
  })
}

test "a name with too many spellings commits, and is spelled as it's written" {
  (words, next) = each((10, " o"), (11, " "))
  with_map(streets_named(["N ".repeat(words) + "Gardens"]), () => {
    expect look_up(:street, "n").next == next
  })
}

// An earlier build saved these files. Don't make them again, or they'd no longer be old.
const earlier_map = embed "../test/earlier_map/"

test "a map that an earlier build saved loads, can be typed, and can be sent again" {
  norths = "N N N N N N N N N N Marienpl."
  squares = "Apl" + " Apl".repeat(49)
  with_server_on(earlier_map, () => {
    shown = look_up(:street, "")
    expect shown.version == 1 and shown.count == 3 and shown.next == "anʿ"
    expect look_up(:street, "n").completion == " n n n n n n n n n marienpl$"
    expect look_up(:street, "ʿ").completion == "$"
    for name in [norths[..], squares[..], "ʿ"] {
      rows = look_up(:street, "{name.trim_suffix(".")}$").rows
      expect rows.map(row => row.street) == [name]
    }

    expect update("supplier", streets_named([norths, squares, "ʿ"])) == `{"version":2}`
  })
}

// ## Map updates

test "an update shows only once it's committed, and survives a power failure" {
  with_server(() => {
    expect send("supplier", "UPDATE {token}") == `{"staged":0}`
    expect send("supplier", bath) == `{"staged":1}`
    expect send("display", "STATUS") == `{"version":0,"towns":0}`
    expect send("supplier", "COMMIT") == `{"version":1}`

    power_loss()
    start([])
    expect send("later", "STATUS") == `{"version":1,"towns":1}`
    expect update("later", [york]) == `{"version":2}`
    expect send("later", "STATUS") == `{"version":2,"towns":2}`
  })
}

test "an update needs a token, and so does the next one on that connection" {
  with_server(() => {
    reply = write_bytes("stranger", "UPDATE guess\n{bath}\nCOMMIT\n", 1s)
    expect reply.bytes() == `{"error":"bad_token"}` + "\n" and reply.is_closed()
    expect update("supplier", [york]) == `{"version":1}`
    expect send("supplier", bath) == `{"error":"unknown_command"}`
    expect send("display", "STATUS") == `{"version":1,"towns":1}`
  })
}

test "with no tokens set, nobody may update the map" {
  scenarios.run(main, settings: ["--listen", "127.0.0.1:8090"], () => {
    expect send("stranger", "UPDATE ") == `{"error":"bad_token"}`
    expect update("supplier", [york]) == `{"error":"bad_token"}`
  })
}

test "an update that has a bad line, or is abandoned, changes nothing" {
  with_server(() => {
    expect update("a", [york, "TOWN oops", bath]) == `{"error":"bad_argument"}`
    expect update("b", [york, circus]) == `{"error":"no_such_town"}`
    for line in ["UPDATE {token}", york] { _ = send("c", line) }
    close("c")
    expect send("display", "STATUS") == `{"version":0,"towns":0}`
  })
}

test "an update that has a name or a house that's refused changes nothing" {
  (line, error) = each(
    (bath.replace("Bath", "?"), "unspellable_name"),
    (shambles.replace("35", "1"), "duplicate_house"),
  )
  with_server(() => {
    expect update("supplier", [york, line, shambles]) == `{"error":"` + error + `"}`
    expect send("display", "STATUS") == `{"version":0,"towns":0}`
  })
}

test "after a sync fails, a supplier is told that its update may have been saved" {
  with_map(bath_and_york, () => {
    set_disk_fault(:error)
    expect update("supplier", ["DROP_TOWN bath"]) == `{"error":"maybe_saved"}`
  })
}

test "on a full disk an update is refused, and the server still starts" {
  with_server(() => {
    expect update("a", [bath]) == `{"version":1}`
    set_disk_fault(:full)
    expect update("b", [york]) == `{"error":"not_saved"}`
    expect send("display", "STATUS") == `{"version":1,"towns":1}`

    power_loss()
    start([])
    expect send("later", "STATUS") == `{"version":1,"towns":1}`
  })
}

test "when two suppliers commit at once, neither update is lost" {
  with_server(() => {
    replies = simulate(only: [], () => tasks.map_index(2, i => update("s{i}", [[bath, york][i]])))
    expect replies.sorted() == [`{"version":1}`, `{"version":2}`]
    expect send("display", "STATUS") == `{"version":2,"towns":2}`
  })
}

// This runs many times, with a crash, a power loss or a bad disk at each write and sync in turn.
test "whatever fails, an update happens whole or not at all, and a confirmed one is kept" {
  with_server(() => {
    reply = simulate(() => update("supplier", [bath, york, circus]))
    match send("display", "STATUS") {
      `{"version":1,"towns":2}` => expect reply != `{"error":"not_saved"}`
      status => expect status == `{"version":0,"towns":0}` and reply != `{"version":1}`
    }
  })
}

// By now the atlas from startup has been let go, so only the store has one.
fn check_later_update(replay: Str = "") {
  updated: List<List<Text>> = [["york", "1", "1"], ["york", "1", "36"]]
  with_map(bath_and_york, () => {
    before = press(["OPEN 9"])
    reply = simulate(replay: replay, () => update("supplier", [
      "DROP_TOWN bath",
      shambles.replace("35", "36"),
    ]))
    still_open = send("display", read_screen)  // It's empty if the server went down.
    if not still_open.is_empty() { expect json.decode<Screen>(still_open) == before }

    now = press(["OPEN 9"], on: "later")
    if now.version == 1 {
      expect now == before and reply != `{"version":2}`
    } else {
      expect now.version == 2 and reply != `{"error":"not_saved"}`
      expect now.rows.map(row => row.id) == updated
    }

    // What a display has been shown is on disk, though a commit with no reply may have followed it.
    power_loss()
    start([])
    last = press(["OPEN 9"], on: "last")
    if now.version == 1 and last.version == 2 and not reply.contains("error") {
      expect last.rows.map(row => row.id) == updated
    } else {
      expect last == now
    }
  })
}

test "whatever fails in a later update, the map is whole, and an open entry is left alone" {
  check_later_update()
}

test "a commit stays whole if its supplier is cut off while the disk is slow" {
  check_later_update(
    "random_fault(step, 1), random_fault(step, 2), random_fault(step, 4), order(3309907648), "
      + "dice(290606)"
  )
}

test "when a town is dropped as a street is added to it, the server can still restart" {
  with_map(bath_and_york, () => {
    crescent = `STREET {"town":"bath","id":"2","names":["Crescent"],"houses":[["1"]]}`
    replies = simulate(
      only: [],
      () => tasks.all(
        () => update("dropper", ["DROP_TOWN bath"]),
        () => update("adder", [crescent]),
      ),
    )
    expect replies is (`{"version":3}`, `{"version":2}`)
      | (`{"version":2}`, `{"error":"no_such_town"}`)

    before = press(["OPEN 9"])
    expect before.rows.map(row => row.town) == ["York", "York"]
    power_loss()
    start([])
    expect press(["OPEN 9"], on: "later") == before
  })
}
