// Reduces text to the letters that a knob offers: lower-case letters without accents, digits, and
// a space for every other kind of gap.
import unicode

// This ends every spelling, and is offered like any other letter. Typing it says that the name is
// complete, which tells house 1 from house 12. No name folds to it.
pub const end_mark = '$'

// Folds a whole name, leaving one space between its words. One that has nothing but untyped marks
// keeps them, since a saved map may have it.
pub fn fold_name(name: Str) -> Text {
  var folded = fold(name)
  if folded.is_blank() { folded = fold(name, keeps_untyped_marks: true) }
  folded.words().list().join(" ")
}

// Returns the letters that a keyboard's character adds to those that were typed. As in a name, a
// space can only follow a word.
pub fn for_character(character: Char, typed: [Char]) -> List<Char> {
  var added = List<Char>(), previous = typed.last() else ' '
  for letter in fold("{character}", after: previous).chars {
    if letter != ' ' or previous != ' ' { added.push(letter) }
    previous = letter
  }

  added
}

// Folds text, leaving a space for each character that separates words. `after` is the knob's
// character that comes before it.
pub fn fold(text: Str, after: Char = ' ', keeps_untyped_marks: Bool = false) -> Text {
  var folded = ""
  var raised_run_end: Size? = none  // in `folded`, so that what's left out doesn't end a run
  for written in text.chars {
    if is_apostrophe(written) { continue }

    // Without a space, 12½ would begin with 121, and 12² would be 122.
    starts_raised_run = is_raised_digit(written) and raised_run_end != folded.size
    if is_fraction(written) or starts_raised_run { folded.add(" ") }
    for part in unicode.nfkd(unicode.fold_full(unicode.nfkd("{written}"))).chars {
      // Catalan has this dot inside words, as in Paral·lel.
      follows_l = if folded.is_empty() { after == 'l' } else { folded.ends_with("l") }
      if part == '·' and follows_l { continue }
      if keeps_untyped_marks or not is_untyped_mark(part) { folded.add(fold_part(part)) }
    }

    if is_raised_digit(written) { raised_run_end = folded.size }
  }

  // Other scripts keep their marks, so put characters such as が and 한 together again.
  unicode.nfc(folded)
}

// Folds one character of decomposed, lower-case text.
fn fold_part(part: Char) -> Text {
  if is_accent(part) or is_apostrophe(part) or unicode.is_default_ignorable(part) { return "" }
  if plain_form(part) is some(plain) { return plain }
  if is_part_of_word(part) { "{part}" } else { " " }
}

fn is_accent(character: Char) -> Bool { character is '\u{300}'..='\u{36f}' }

// The last two are Hebrew's geresh and gershayim.
fn is_apostrophe(character: Char) -> Bool {
  character is '\'' | '`' | '´' | '‘' | '’' | 'ʻ' | 'ʼ' | '\u{5f3}' | '\u{5f4}'
}

// A map may write these, but nobody types them.
fn is_untyped_mark(character: Char) -> Bool {
  match character {
    '\u{2b9}' | '\u{2ba}' | '\u{2be}' | '\u{2bf}' => true  // as in Permʹ and Ṣanʿāʾ
    '\u{640}' | '\u{64b}'..='\u{65f}' | '\u{670}' => true  // Arabic
    '\u{591}'..='\u{5c7}' => unicode.category(character) is :nonspacing_mark  // Hebrew
    else => false
  }
}

fn is_fraction(character: Char) -> Bool { character is '¼'..='¾' | '⅐'..='⅟' }

fn is_raised_digit(character: Char) -> Bool { character is '⁰' | '¹' | '²' | '³' | '⁴'..='⁹' }

fn is_part_of_word(character: Char) -> Bool {
  unicode.is_letter(character)
    or unicode.is_digit(character)
    or unicode.category(character) is :letter_number | :other_number
    or unicode.category(character) is :nonspacing_mark | :spacing_mark
}

// Unicode doesn't split these into a plain letter and an accent.
table plain_form(letter: Char) -> Str? {
  'æ'        => "ae"
  'œ'        => "oe"
  'ø'        => "o"
  'đ' or 'ð' => "d"
  'þ'        => "th"
  'ħ'        => "h"
  'ı'        => "i"
  'ł'        => "l"
  'ŧ'        => "t"
  else       => none
}
