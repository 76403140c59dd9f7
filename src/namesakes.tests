import ./sample_maps { names_in }

// Returns the whole name for places that have these names, in this order.
fn name_of(typed: Str, places: [Str]) -> Text? {
  letters = typed.char_list()
  labels = places.map(names => Label.of_place(names_in(names)))
  var namesakes = Namesakes(letters)
  for label in labels { namesakes.add(label) }
  (try namesakes.whole_name()).map(letter => "{letter}").join("")
}

test "one place is spelled as a pick would spell it" {
  expect name_of("", ["München|Munich"]) == "munchen$"
  expect name_of("mue", ["München|Munich"]) == "muenchen$"
  expect name_of("munich$", ["München|Munich"]) == "munich$"
  expect name_of("", []) is none
}

test "the first place that has every spelling decides" {
  expect name_of("h", ["Hauptstr.", "Hauptstr.", "Hauptstraße"]) == "hauptstr$"
  expect name_of("h", ["Hauptstraße", "Hauptstr."]) == "hauptstrasse$"
  expect name_of("", ["Hauptstr.", "Hauptstraße|B1", "Hauptstr.|B1"]) == "hauptstrasse$"
  expect name_of("m", ["Munster", "Münster"]) == "munster$"
}

test "only the spellings that begin with what was typed count" {
  expect name_of("", ["Neustadt|Aisch", "Neustadt|Holstein"]) is none
  expect name_of("n", ["Neustadt|Aisch", "Neustadt|Holstein"]) == "neustadt$"
}

test "there's no whole name if it would leave a place out" {
  expect name_of("m", ["Marienpl.", "Marienplatz"]) is none
  expect name_of("m", ["Munich", "München|Munich"]) is none
  expect name_of("", ["A|B", "B|A", "B"]) is none
  expect name_of("", ["A", "B", "A|B"]) is none
}

test "places with many spellings are compared as those with few are" {
  expect name_of("n", ["N N N N N Rd", "N N N N North Road"]) == "n n n n n rd$"
  expect name_of("n", ["N N N N N Apl", "N N N N N Aplatz"]) is none
  expect name_of("n", ["N N N N N A", "N N N N N B"]) is none
}
