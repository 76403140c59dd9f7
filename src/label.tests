test "a label fits the start of any spelling of any of its names" {
  munich = Label.of_place(["München", "Munich", "Monaco di Baviera"])
  for typed in ["", "munc", "muen", "munich", "munich$", "monaco d"] {
    expect munich.fits(typed.char_list())
  }

  for typed in ["x", "mun$", "baviera", "munich$$"] { expect not munich.fits(typed.char_list()) }
}

test "the main name is shown for as long as it fits" {
  munich = Label.of_place(["München", "Munich"])
  expect munich.name_for("mun".char_list()) == "München"
  expect munich.name_for("mue".char_list()) == "München"
  expect munich.name_for("muni".char_list()) == "Munich"
}

test "a name that can't be typed is refused" {
  expect Label.of_place(["Bath", "???"]) fails :unspellable_name
  expect Label.of_house([""]) fails :unspellable_name
}

test "names sort without their accents, and numbers by their value" {
  names = ["2", "9", "9a", "10", "10-2", "10-11", "100", "Aue", "Äußere", "Az", "B 9", "B 12", "Ba"]
  expect names.reversed().sorted_by(name => sort_key(name)) == names
}

test "a spelling has one end mark, which comes last" {
  expect Letters.of("a$".char_list()) is not none
  expect Letters.of(each("", "$", "a", "$a", "a$$", "a$b$").char_list()) is none
}

test "any name is either refused, or can be typed to its end as it folds" (names: Names) {
  label = Label.of_place(names) catch _ { return }
  for name in names { expect label.fits("{letters.fold_name(name)}$".char_list()) }
}

test "a place is abbreviated, and a house isn't" {
  expect Label.of_place(["12 E"]).fits("12 east".char_list())
  expect not Label.of_house(["12 E"]).fits("12 east".char_list())
}

test "a label sorts by its main name" {
  expect Label.of_place(["Aachen", "Oche"]).sort_key < Label.of_place(["Köln", "Cologne"]).sort_key
}
