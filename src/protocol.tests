import ./sample_maps { street, town }

test "TYPE takes any one character, even a space" {
  expect parse("TYPE ü") == :lookup(:press(:type_character('ü')))
  expect parse("TYPE  ") == :lookup(:press(:type_character(' ')))
}

test "a malformed lookup is refused" {
  for line in [
    "OPEN",
    "OPEN 0",
    "OPEN 101",
    "TYPE",
    "TYPE ",
    "TYPE ab",
    "BACK 2",
    "FIELD country",
    "LIST",
    "LIST town",
    "PICK",
    "PICK x",
    "PICK 99999999999999999999",
    "GOTO top",
    "SCROLL 99999999999999999999",
  ] {
    expect parse(line) fails :bad_argument
  }
}

test "the lines of an update are read as changes" {
  expect parse_in_update(`TOWN {"id":"k","names":["Köln","Cologne"]}`)
    == :add(town("k", "Köln|Cologne"))
  expect parse_in_update(`STREET {"town":"k","id":"1","names":["Ring"],"houses":[["1","Dom"]]}`)
    == :add(street("k", "1", "Ring", ["1|Dom"]))
  expect parse_in_update("DROP_TOWN k") == :add(:drop_town("k"))
  expect parse_in_update("DROP_STREET k 1") == :add(:drop_street("k", "1"))
}

test "a malformed line of an update is refused" {
  for line in [
    "TOWN",
    `TOWN {"id":"k"}`,
    `TOWN {"id":"k","names":[]}`,
    `TOWN {"id":"k k","names":["Köln"]}`,
    `TOWN {"id":"k","names":["Köln"],"streets":[]}`,
    `STREET {"town":"k","id":"1","names":["Ring"],"houses":[[]]}`,
    "DROP_TOWN ",
    "DROP_TOWN k 1",
    "DROP_STREET k",
    "COMMIT now",
  ] {
    expect parse_in_update(line) fails :bad_argument
  }
}

test "a command of an update isn't one outside it" {
  expect parse("DROP_TOWN k") fails :unknown_command
  expect parse("COMMIT") fails :unknown_command
}

test "any line is either read or refused" (line: List<u8>) {
  _ = parse(line) catch _ {}
  _ = parse_in_update(line) catch _ {}
}
