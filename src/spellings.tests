test "a word can be typed short or in full, however the map writes it" {
  expect of_place("Abbey Road") == ["abbey road", "abbey rd"]
  expect of_place("Abbey Rd.") == ["abbey rd", "abbey road"]
  expect of_place("Hauptstraße") == ["hauptstrasse", "hauptstr"]
  expect of_place("Berliner Str.") == ["berliner str", "berliner strasse"]
  expect of_place("North Avenue") == ["north avenue", "north ave", "n avenue", "n ave"]
}

test "only whole words are abbreviated" {
  expect of_place("Broadway") == ["broadway"]
  expect of_place("Northampton") == ["northampton"]
}

test "St is a saint before a word, and a street after one" {
  expect of_place("St Albans") == ["st albans", "saint albans", "sankt albans"]
  expect of_place("High St") == ["high st", "high street"]
  expect of_place("Bury St Edmunds").has("bury saint edmunds")
  expect of_place("Main St North").has("main street n")
  expect of_place("Street") == ["street"]
}

test "an umlaut can be dropped or typed as two letters" {
  expect of_place("Köln") == ["koln", "koeln"]
  expect of_place("A\u{30a}rhus") == ["arhus", "aarhus"]
  expect of_place("Mühlstraße") == ["muhlstrasse", "muhlstr", "muehlstrasse", "muehlstr"]
}

test "a house number isn't abbreviated" { expect of_house("12 E") == ["12 e"] }

test "a name with too many spellings is refused, and not cut short" {
  expect of_place("N ".repeat(10)).size == 1_024
  expect of_place("N ".repeat(11)) fails :too_many_spellings
  expect of_place("Ö " + "N ".repeat(10)) fails :too_many_spellings
  expect of_place("N ".repeat(100)) fails :too_many_spellings
}
