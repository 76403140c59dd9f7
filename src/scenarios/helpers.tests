// Helpers for the tests that run the real main on a simulated network, disk and clock.
import json
import server/scenarios { write_bytes_until }
import ../atlas { Id }
import ../label { Name, Names }
import ../main
import ../screen { Screen }
import ../search { Field }
import ../update as changes { StreetData, TownData }

// ## Starting a server

pub const token = "0123456789abcdef0123"

pub fn with_server(scenario: fn()) { with_server_on([], scenario) }

pub fn with_server_on(files: [(Str, [u8])], scenario: fn()) {
  scenarios.run(
    main.main,
    settings: ["--listen", "127.0.0.1:8090", "MAP_TOKENS=maps:{token}"],
    files: files,
    scenario,
  )
}

// The scenario begins with these lines committed as version 1, and with no entry open.
pub fn with_map(lines: [Text], scenario: fn()) {
  with_server(() => {
    expect update("setup", lines) == `{"version":1}`
    scenario()
  })
}

// ## Talking to it

// Sends a line on the named connection, which stays open. Returns the reply, which is empty if
// there wasn't one.
pub fn send(connection: Str, line: Str) -> Text {
  reply = write_bytes_until(connection, "{line}\n", 10s, so_far => so_far.bytes().ends_with("\n"))
  reply.bytes().utf8_lossy().trim_end()
}

// Sends a whole update without waiting for the replies, and returns the last of them.
pub fn update(connection: Str, lines: [Text]) -> Text {
  body = lines.map(line => "{line}\n").join("")
  reply = write_bytes_until(
    connection,
    "UPDATE {token}\n{body}COMMIT\n",
    10s,
    so_far => so_far.bytes().contains("version"),
  )
  reply.bytes().utf8_lossy().lines().last() else ""
}

// Sends each key, and then types each character. They all have to be accepted, and it returns the
// last screen.
pub fn press(keys: [Text], then_type: Str = "", on: Str = "display") -> Screen {
  lines = keys + then_type.chars.map(character => "TYPE {character}")
  screens = lines.map(line => json.decode<Screen>(send(on, line)))
  screens[screens.size - 1]
}

// Types the text in one field of a new entry.
pub fn look_up(field: Field, text: Str) -> Screen {
  press(["OPEN 9", "FIELD {field.name}"], then_type: text)
}

// The protocol has no request that just reads the screen, but scrolling by no rows does that.
pub const read_screen = "SCROLL 0"

pub fn current_screen() -> Screen { press([read_screen]) }

// ## Maps, as the lines of an update

pub const bath = `TOWN {"id":"bath","names":["Bath"]}`
pub const york = `TOWN {"id":"york","names":["York","Jórvík"]}`

pub const circus =
  `STREET {"town":"bath","id":"1","names":["Circus"],"houses":[["1"],["2"],["12"]]}`

pub const shambles =
  `STREET {"town":"york","id":"1","names":["Shambles"],"houses":[["1"],["35","Shrine"]]}`

pub const bath_and_york: List<Text> = [bath, york, circus, shambles]

pub fn street_line(town: Str, id: Int, name: Str, numbers: [Str] = ["1"]) -> Text {
  street = StreetData {
    town: Id(town),
    id: Id("{id}"),
    names: [Name(name)],
    houses: numbers.map(number => Names([Name(number)])),
  }

  "STREET {json.encode(street)}"
}

// Each town has one street, with one house.
pub fn towns_named(names: [Str]) -> List<Text> {
  var lines = List<Text>()
  for id, name in names {
    lines.push("TOWN {json.encode(TownData { id: Id("{id}"), names: [Name(name)] })}")
    lines.push(street_line("{id}", 1, "Row"))
  }

  lines
}

// The streets are in Bath, and have one house each.
pub fn streets_named(names: [Str]) -> List<Text> {
  var lines: List<Text> = [bath]
  for id, name in names { lines.push(street_line("bath", id, name)) }
  lines
}

// The houses are in Bath's only street.
pub fn houses_named(names: [Str]) -> List<Text> { [bath, street_line("bath", 1, "Row", names)] }
