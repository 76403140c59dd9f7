// Reduces text to the letters that a knob offers: lower-case letters without accents, digits, and
// a space for every other kind of gap.
import unicode

// This ends every spelling, and is offered like any other letter. Typing it says that the name is
// complete, which tells house 1 from house 12. No name folds to it.
pub const end_mark = '$'

// Folds a whole name, leaving one space between its words. One that has nothing but untyped marks
// keeps them, since a saved map may have it.
pub fn fold_name(name: Str) -> Text {
  var folded = fold(name, after: ' ')
  if folded.is_blank() { folded = fold_keeping_marks(name) }
  folded.words().list().join(" ")
}

// Folds text, leaving a space for each character that separates words. `after` is the knob's
// character that comes before it.
pub fn fold(text: Str, after: Char) -> Text {
  var folding = Folding { previous: after }
  for written in text.chars { folding.add(written) }

  // Put characters whose marks were kept, such as が and 한, together again.
  unicode.nfc(folding.folded)
}

// This is for a name with no letter or digit, so no character depends on the one before it.
fn fold_keeping_marks(name: Str) -> Text {
  parts = name.char_list().flat_map(written => parts_of(written).char_list())
  unicode.nfc(parts.map(fold_part).join(""))
}

// Text that's being folded. What's left out of it changes nothing here, so a soft hyphen doesn't
// end a run of raised digits.
type Folding { folded: Text = "", previous: Char, is_in_raised_run: Bool = false }

fn Folding.add(edit self, written: Char) {
  if @starts_own_number(written) { @write(" ") }
  for part in parts_of(written).chars {
    if not is_untyped_mark(part) and not @is_dot_inside_word(part) { @write(fold_part(part)) }
  }

  if is_raised_digit(written) { @is_in_raised_run = true }
}

// Without a space, 12½ would begin with 121, and 12² would be 122.
fn Folding.starts_own_number(self, written: Char) -> Bool {
  is_fraction(written) or (is_raised_digit(written) and not @is_in_raised_run)
}

// Catalan has this dot after an l, as in Paral·lel.
fn Folding.is_dot_inside_word(self, part: Char) -> Bool { part == '·' and @previous == 'l' }

fn Folding.write(edit self, letters: Str) {
  for letter in letters.chars {
    @folded.push_char(letter)
    @previous = letter
    @is_in_raised_run = false
  }
}

// Splits a character into lower-case letters and their marks.
fn parts_of(written: Char) -> Text {
  // This is written for an apostrophe, but Unicode would split it into a space and an accent.
  if written == '´' { return "'" }
  unicode.nfkd(unicode.fold_full(unicode.nfkd("{written}")))
}

fn fold_part(part: Char) -> Text {
  if is_accent(part) or is_apostrophe(part) or unicode.is_default_ignorable(part) { return "" }
  if plain_form(part) is some(plain) { return plain }
  if is_part_of_word(part) { "{part}" } else { " " }
}

fn is_accent(character: Char) -> Bool { character is '\u{300}'..='\u{36f}' }

// The last two are Hebrew's geresh and gershayim.
fn is_apostrophe(character: Char) -> Bool {
  character is '\'' | '`' | '‘' | '’' | 'ʻ' | 'ʼ' | '\u{5f3}' | '\u{5f4}'
}

// A map may write these, but nobody types them.
fn is_untyped_mark(character: Char) -> Bool {
  match character {
    '\u{2b9}' | '\u{2ba}' | '\u{2be}' | '\u{2bf}' => true  // as in Permʹ and Ṣanʿāʾ
    '\u{640}' | '\u{64b}'..='\u{65f}' | '\u{670}' => true  // Arabic
    '\u{591}'..='\u{5c7}' => unicode.category(character) is :nonspacing_mark  // Hebrew
    else => false
  }
}

fn is_fraction(character: Char) -> Bool { character is '¼'..='¾' | '⅐'..='⅟' }

fn is_raised_digit(character: Char) -> Bool { character is '⁰' | '¹' | '²' | '³' | '⁴'..='⁹' }

fn is_part_of_word(character: Char) -> Bool {
  unicode.is_letter(character)
    or unicode.is_digit(character)
    or unicode.category(character) is :letter_number | :other_number
    or unicode.category(character) is :nonspacing_mark | :spacing_mark
}

// Unicode doesn't split these into a plain letter and an accent.
table plain_form(letter: Char) -> Str? {
  'æ'        => "ae"
  'œ'        => "oe"
  'ø'        => "o"
  'đ' or 'ð' => "d"
  'þ'        => "th"
  'ħ'        => "h"
  'ı'        => "i"
  'ł'        => "l"
  'ŧ'        => "t"
  else       => none
}
