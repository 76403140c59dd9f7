test "a label fits the start of any spelling of any of its names" {
  munich = Label.of_place(["München", "Munich", "Monaco di Baviera"])
  for typed in ["", "munc", "muen", "munich", "munich$", "monaco d"] {
    expect munich.fits(typed.char_list())
  }

  for typed in ["x", "mun$", "baviera", "munich$$"] { expect not munich.fits(typed.char_list()) }
}

test "the main name is shown for as long as it fits" {
  munich = Label.of_place(["München", "Munich"])
  expect munich.name_for("mun".char_list()) == "München"
  expect munich.name_for("mue".char_list()) == "München"
  expect munich.name_for("muni".char_list()) == "Munich"
}

test "a pick types the shown name's plain spelling, or else its first in code point order" {
  for (names, typed, whole) in [
    ("München|Munich", "", "munchen$"),
    ("München|Munich", "mue", "muenchen$"),
    ("München|Munich", "muni", "munich$"),
    ("München|Munich", "muenchen$", "muenchen$"),
    ("Hauptstraße", "haupt", "hauptstrasse$"),
    ("Hauptstr.", "haupt", "hauptstr$"),
    ("Hauptstr.", "hauptstra", "hauptstrasse$"),
    ("St Jürgen Road|Saar", "sa", "saint juergen rd$"),
    ("Mt Mühl Road|Mount Muhl Road", "mo", "mount muehl rd$"),
    ("Muhl Road|Mühl Road", "mue", "muehl rd$"),
  ] {
    label = Label.of_place(Names(names.split('|').map(name => Name(name))))
    expect label.spelling_for(typed.char_list()) == whole.char_list()
  }
}

test "whatever was typed of a name, the spelling that a pick types shows the same name" (
  names: Names,
  size: u8,
) {
  label = Label.of_place(names) catch _ { return }
  for spelling in label.spellings {
    typed = spelling.letters.first_items(size % 8)
    expect label.name_for(label.spelling_for(typed)) == label.name_for(typed)
  }
}

test "a name that can't be typed is refused" {
  expect Label.of_place(["Bath", "???"]) fails :unspellable_name
  expect Label.of_house([""]) fails :unspellable_name
}

fn raised(number: u16) -> Text {
  digits = "⁰¹²³⁴⁵⁶⁷⁸⁹".char_list()
  "{number}".bytes.map(digit => "{digits[digit - '0']}").join("")
}

test "a raised number is spelled and sorted as a number of its own, wherever it stands" (
  base: u16,
  first: u16,
  second: u16,
) {
  before = each("", "{base}", "{base} ", "{base}a", "Mühle {base}-", "{base}½")
  between = each("/", " ", "b", " Nr {base}")
  written = Label.of_house([Name("{before}{raised(first)}{between}{raised(second)}")])
  plain = Label.of_house([Name("{before} {first}{between} {second}")])
  expect written.spellings == plain.spellings and written.sort_key == plain.sort_key
}

test "a spelling has one end mark, which comes last" {
  expect Letters.of("a$".char_list()) is not none
  expect Letters.of(each("", "$", "a", "$a", "a$$", "a$b$").char_list()) is none
}

test "any name is either refused, or can be typed to its end as it folds" (names: Names) {
  label = Label.of_place(names) catch _ { return }
  for name in names { expect label.fits("{letters.fold_name(name)}$".char_list()) }
}

test "a place is abbreviated, and a house isn't" {
  expect Label.of_place(["12 E"]).fits("12 east".char_list())
  expect not Label.of_house(["12 E"]).fits("12 east".char_list())
}

test "a label sorts by its main name" {
  expect Label.of_place(["Aachen", "Oche"]).sort_key < Label.of_place(["Köln", "Cologne"]).sort_key
}

test "a longer number comes after a shorter one, up to the longest that a name can be" {
  for digits in 1..max_name_size {
    expect order.sort_key("9".repeat(digits)) < order.sort_key("1" + "0".repeat(digits))
  }
}

test "a name with too many spellings leaves the other names all of theirs" {
  label = Label.of_place([Name("N ".repeat(11)), Name("S ".repeat(10)), "Abbey Rd"])
  expect [0, 1, 2].map(at => label.spellings.count(each => each.name == at)) == [1, 1_024, 2]
}
