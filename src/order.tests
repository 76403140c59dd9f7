test "names sort without their accents, and numbers by their value" {
  names = ["2", "9", "9a", "10", "10-2", "10-11", "100", "Aue", "Äußere", "Az", "B 9", "B 12", "Ba"]
  expect names.reversed().sorted_by(name => sort_key(name)) == names
}

test "names sort without the marks that nobody types" {
  names = ["Adam", "ʿAdan", "Aden", "Taif", "Taʿizz", "Tal", "ابها", "إربد", "اسوان"]
  expect names.reversed().sorted_by(name => sort_key(name)) == names
}

table Digits | zero: Char {
  latin      | '0'
  arabic     | '٠'
  persian    | '۰'
  hindi      | '०'
  wide       | '０'
}

data Numeral { value: u16, leading_zeros: u8, digits: Digits }

fn Numeral.text(self) -> Text {
  var text = ""
  for digit in "{"0".repeat(@leading_zeros % 4)}{@value}".bytes {
    text.push_char(Char.of(u32(Int(@digits.zero) + (digit - '0'))) else panic("it's a digit"))
  }

  text
}

test "names that differ in their numbers are in order of value, however those are written" (
  a: (Numeral, Numeral),
  b: (Numeral, Numeral),
  is_first_the_same: Bool,
) {
  b_first = if is_first_the_same { Numeral { ..b.0, value: a.0.value } } else { b.0 }
  (before, between) = each(("", "-"), ("Route ", " Exit "), ("B", "a"))
  a_key = sort_key("{before}{a.0.text()}{between}{a.1.text()}")
  b_key = sort_key("{before}{b_first.text()}{between}{b.1.text()}")
  expect (a_key < b_key) == ((a.0.value, a.1.value) < (b_first.value, b.1.value))
}

type UnderHundred = Int where 1 <= it <= 99

fn in_han(number: UnderHundred) -> Text {
  tens = ["", "十", "二十", "三十", "四十", "五十", "六十", "七十", "八十", "九十"]
  units = ["", "一", "二", "三", "四", "五", "六", "七", "八", "九"]
  tens[number / 10] + units[number % 10]
}

test "a Han numeral is ordered as its number would be, wherever it stands" (other: Numeral) {
  (before, after) =
    each(("", ""), ("北", "条"), ("{other.text()}-", " a"), ("百", "〇{other.text()}"))
  for number in 1..=99 {
    expect sort_key("{before}{in_han(number)}{after}") == sort_key("{before}{number}{after}")
  }
}

test "a Han numeral isn't joined to the digits beside it" (
  a: (UnderHundred, Numeral),
  b: (UnderHundred, Numeral),
  before: Numeral,
) {
  a_key = sort_key("{before.text()}{in_han(a.0)}{a.1.text()}")
  for middle in [a.0, b.0] {
    b_key = sort_key("{before.text()}{in_han(middle)}{b.1.text()}")
    expect (a_key < b_key) == ((a.0, a.1.value) < (middle, b.1.value))
  }

  expect a_key < sort_key("{Int(before.value) + 1}")
}

test "every other run of Han numerals, and every other kind of numeral, is ordered as letters" {
  usual = Set.of(List.filled_by(99, at => in_han(at + 1)))
  var runs: List<Text> = [""]
  for _ in 0..4 {
    runs = runs.flat_map(run => "一二三四五六七八九十".chars.map(numeral => "{run}{numeral}"))
    expect runs.filter(run => not usual.has(run) and sort_key(run) != run) == []
  }

  for name in ["Calle Ⅸ", "Calle IX", "百", "廿", "〇", "壱", "፬ ኪሎ"] {
    expect sort_key(name) == letters.fold_name(name)
  }
}

test "a numeral is ordered as it's spelled" {
  expect sort_key(each("③", "㊂", "㈢", "三\u{fe00}")) == sort_key("3")
  expect sort_key("二\u{ad}十") == sort_key("20")
}
