import ./keyboard

test "case and accents are dropped" {
  expect fold_name("München") == "munchen"
  expect fold_name("Mu\u{308}nchen") == "munchen"
  expect fold_name("Łódź") == "lodz"
  expect fold_name("İSTANBUL Işık") == "istanbul isik"
  expect fold_name("Straße Ærø Þórshöfn") == "strasse aero thorshofn"
  expect fold_name("Œuilly Ħamrun Ŧ") == "oeuilly hamrun t"
  expect fold_name("Hà Nội Đống Đa") == "ha noi dong da"
}

test "other scripts keep their letters" {
  expect fold_name("Αθήνα ΟΔΟΣ οδός") == "αθηνα οδοσ οδοσ"
  expect fold_name("Москва") == "москва"
  expect fold_name("서울 ながさき 東京") == "서울 ながさき 東京"
  expect fold_name("दिल्ली") == "दिल्ली"
}

test "punctuation separates words, except for an apostrophe" {
  expect fold_name("  Saint-Étienne (Loire) ") == "saint etienne loire"
  expect fold_name("St. Mary's l’Église d´Or") == "st marys leglise dor"
  expect fold_name("Hawaiʻi Oʼa‘h`u Haupt\u{ad}weg") == "hawaii oahu hauptweg"
  expect fold_name("12⅓") == "12 1 3"
  expect fold_name("12/3") == "12 3"
  expect fold_name("12½") == "12 1 2"
  expect fold_name("- $ -") == ""
  expect fold("-", after: ' ') == " "
}

test "a name never folds to the end mark, and folding it again changes nothing" (name: Text) {
  folded = fold_name(name)
  expect not folded.char_list().has(end_mark)
  expect fold_name(folded) == folded
}

// Random names seldom have these, and each decomposes to the end mark.
test "no form of the dollar sign folds to the end mark" {
  expect fold_name("a{each('$', '﹩', '＄')}b") == "a b"
}

test "what's left out of a name doesn't end a run of raised digits, and raised letters have no gap" {
  expect fold_name("12¹{each('\u{ad}', '\u{301}', '\'', 'ʿ')}⁰") == "12 10"
  expect fold_name("1ⁱⁿ 2ª") == "1in 2a"
}

// ## Marks that nobody types

fn characters(first: Int, last: Int) -> List<Char> {
  var found = List<Char>()
  for code in first..=last { found.push(Char.of(u32(code)) else continue) }
  found
}

fn untyped_marks() -> List<Char> {
  arabic = characters(0x64b, 0x65f) + ['\u{640}', '\u{670}']
  hebrew = characters(0x591, 0x5bd) + "\u{5bf}\u{5c1}\u{5c2}\u{5c4}\u{5c5}\u{5c7}".char_list()
  "ʿʾʹ\u{02ba}".char_list() + arabic + hebrew
}

test "a mark that nobody types is left out of a name, unless it's all that there is" {
  for mark in untyped_marks() {
    expect fold_name("{mark}a{mark}b {mark} c{mark}") == "ab c"
    expect fold_name("{mark}-{mark}.") == "{mark} {mark}"
    expect keyboard.fold(mark, ['a']) == []
  }
}

test "no character leaves such a mark in a name, even as a part of itself" {
  marks = untyped_marks()
  leaving_one = characters(0, 0x1_ffff)
    .filter(character => fold_name("a{character}").chars.any(letter => marks.has(letter)))
  expect leaving_one == []
}

// True of what every build so far has let a name be made of.
fn is_letter_or_mark(character: Char) -> Bool {
  if character is '\u{300}'..='\u{36f}' | 'ʻ' | 'ʼ' { return false }
  if unicode.is_default_ignorable(character) { return false }
  unicode.is_letter(character) or unicode.category(character) is :nonspacing_mark | :spacing_mark
}

test "every other letter and mark is kept, and any of them can be a whole name" {
  marks = untyped_marks()
  var lost = List<Char>(), unspellable = List<Char>()
  for character in characters(0, 0x1_ffff) {
    parts = unicode.nfkd("{character}").char_list().filter(is_letter_or_mark)
    if parts.size > 0 and fold_name("{character}").is_empty() { unspellable.push(character) }
    if parts.any(each => not marks.has(each)) and fold_name("1{character}") == "1" {
      lost.push(character)
    }
  }

  expect lost == [] and unspellable == []
}

test "no number is just a space, and one that has no plainer form is typed as itself" {
  numbers = characters(0, 0x10_ffff).filter(each => unicode.category(each).label.starts_with("N"))
  expect numbers.filter(number => fold_name("{number}").is_empty()) == []
  for number in numbers {
    if unicode.nfkd(unicode.fold_full("{number}")) != "{number}" { continue }
    expect fold_name("a{number}b") == "a{number}b" and keyboard.fold(number, ['a']) == [number]
  }
}

test "the Hebrew punctuation among those marks still separates words" {
  expect fold_name("a{each('\u{5be}', '\u{5c0}', '\u{5c3}', '\u{5c6}')}b") == "a b"
}

// ## Punctuation inside a word

test "no kind of apostrophe changes a name wherever it stands, or types anything" (
  before: Text,
  after: Text,
) {
  for mark in "'`´‘’ʻʼ\u{5f3}\u{5f4}".chars {
    expect fold_name("{before}{mark}{after}") == fold_name("{before}{after}")
    expect keyboard.fold(mark, fold_name(before).char_list()) == []
  }
}

test "an apostrophe is left out even when it's a part of another character" {
  expect fold_name("a\u{149}b O\u{ff07}Hare") == "anb ohare"
}

test "after any character, a middle dot is nothing if the knob's last is l, and else a space" {
  var misspelled = List<Char>(), mistyped = List<Char>()
  for character in characters(0, 0x1_ffff) {
    typed = ['l'] + keyboard.fold(character, ['l'])
    gap = if typed.last() is 'l' | ' ' { "" } else { " " }
    if fold_name("l{character}·a") != fold_name("l{character}{gap}a") { misspelled.push(character) }
    if keyboard.fold('·', typed) != gap.char_list() { mistyped.push(character) }
  }

  expect misspelled == [] and mistyped == []
  expect fold_name("\u{13f}L \u{140}l l··l l ·l ·l") == "ll ll ll l l l"
  expect keyboard.fold('\u{13f}', ['a']) == ['l']
}
