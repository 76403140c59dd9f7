test "a word can be typed short or in full, however the map writes it" {
  expect of_place("Abbey Road") == ["abbey road", "abbey rd"]
  expect of_place("Abbey Rd.") == ["abbey rd", "abbey road"]
  expect of_place("Hauptstraße") == ["hauptstrasse", "hauptstr"]
  expect of_place("Berliner Str.") == ["berliner str", "berliner strasse"]
  expect of_place("North Avenue") == ["north avenue", "north ave", "n avenue", "n ave"]
}

test "every abbreviation works both ways, where it can stand" {
  first = ["saint st", "sankt st", "sainte ste", "mount mt", "fort ft", "doctor dr", "doktor dr"]
  last = ["street st", "road rd", "drive dr", "lane ln", "court ct"]
  either = [
    "avenue ave", "boulevard blvd", "highway hwy", "place pl", "square sq", "north n", "south s",
    "east e", "west w", "platz pl",
  ]
  for (pairs, can_begin, can_end) in [
    (first[..], true, false),
    (last[..], false, true),
    (either[..], true, true),
  ] {
    for pair in pairs {
      words = pair.words().list()
      for (written, typed) in [(words[0], words[1]), (words[1], words[0])] {
        expect of_place("{written} x").has("{typed} x") == can_begin
        expect of_place("x {written}").has("x {typed}") == can_end
        expect of_place("x {written} x").has("x {typed} x")
      }
    }
  }

  expect Abbreviation.all.size == first.size + last.size + either.size
}

// Words as a map writes them, and every way to type each one, wherever it stands.
table Word           | written: Str  | typed: Str {
  platz              | "Platz"       | "platz pl"
  pl                 | "Pl."         | "pl platz place"
  joined_platz       | "Karlsplatz"  | "karlsplatz"
  joined_pl          | "Marienpl."   | "marienpl marienplatz"
  shortest_joined_pl | "APL"         | "apl aplatz"
  strasse            | "Straße"      | "strasse str"
  str                | "Str."        | "str strasse"
  joined_strasse     | "Hauptstraße" | "hauptstrasse hauptstr"
  joined_str         | "Hauptstr."   | "hauptstr hauptstrasse"
  place              | "Place"       | "place pl"
  plauen             | "Plauen"      | "plauen"
  kepler             | "Kepler"      | "kepler"
}

type Words = List<Word> where 1 <= it.size <= 6

test "a square or a street has every mixture of its words' forms, and no other" (words: Words) {
  var expected: List<Text> = [""]
  for word in words {
    expected = expected.flat_map(start => word.typed.words().map(form => "{start} {form}"))
  }

  name = words.map(word => word.written).join(each(" ", "-"))
  expect of_place(name).map(text => " {text}").sorted() == expected.sorted()
}

test "only whole words are abbreviated" {
  expect of_place("Broadway") == ["broadway"]
  expect of_place("Northampton") == ["northampton"]
}

test "St is a saint before a word, and a street after one" {
  expect of_place("St Albans") == ["st albans", "saint albans", "sankt albans"]
  expect of_place("High St") == ["high st", "high street"]
  expect of_place("Bury St Edmunds").has("bury saint edmunds")
  expect of_place("Main St North").has("main street n")
  expect of_place("Street") == ["street"]
}

test "an umlaut can be dropped or typed as two letters" {
  expect of_place("Köln") == ["koln", "koeln"]
  expect of_place("A\u{30a}rhus") == ["arhus", "aarhus"]
  expect of_place("Tromsø") == ["tromso", "tromsoe"]
  expect of_place("ÄLMHULT") == ["almhult", "aelmhult"]
  expect of_place("Mühlstraße") == ["muhlstrasse", "muhlstr", "muehlstrasse", "muehlstr"]
}

test "a house number isn't abbreviated" { expect of_house("12 E") == ["12 e"] }

test "a name with too many spellings has no word abbreviated or written out" {
  expect of_place("N ".repeat(10)).size == 1_024
  expect of_place("Ö" + " N".repeat(9)).size == 1_024
  expect of_place("North" + " N".repeat(10)) == ["north" + " n".repeat(10)]
  expect of_place("Ö" + " N".repeat(10)) == ["o" + " n".repeat(10), "oe" + " n".repeat(10)]
  expect of_place("N ".repeat(100)) == ["n" + " n".repeat(99)]
}

// The words come from the table, so that a new abbreviation is tried too.
test "a name has all its spellings up to 1,024, and past that it has a house's" (
  runs: List<(u8, u8)>,
) {
  pool = Abbreviation.all.flat_map(row => [row.name, row.short]) + ["x", "ö", "hauptstr", "apl"]
  words = runs.first_items(8)
    .flat_map(((pick, times)) => List.filled(times % 4 + 1, pool[pick % pool.size]))

  // Each word has as many forms as it has between plain words.
  var count = if words.has("ö") { 2.0 } else { 1.0 }
  for at, word in words {
    before = if at == 0 { "" } else { "x " }
    after = if at == words.size - 1 { "" } else { " x" }
    if word != "ö" { count *= F64(of_place("{before}{word}{after}").size) }
  }

  name = words.join(" ")
  if count > 1_024.0 {
    expect of_place(name) == of_house(name)
  } else {
    expect F64(Set.of(of_place(name)).size) == count
  }
}
