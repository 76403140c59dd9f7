// Finds the ways in which a driver might spell a name: with its words abbreviated or written out,
// and with its umlauts dropped or written as two letters.
import unicode
import ./letters
import ./rejection { Rejection }

// Each word that can be abbreviated at least doubles a name's spellings, so they need a limit.
const max_per_name = 1_024

// Where a word has to stand to have a meaning, which tells St Albans from High St.
type Position = before_a_word | after_a_word | anywhere

table Abbreviation | short: Str | position: Position {
  saint            | "st"       | :before_a_word
  sankt            | "st"       | :before_a_word
  sainte           | "ste"      | :before_a_word
  mount            | "mt"       | :before_a_word
  fort             | "ft"       | :before_a_word
  doctor           | "dr"       | :before_a_word
  doktor           | "dr"       | :before_a_word
  street           | "st"       | :after_a_word
  road             | "rd"       | :after_a_word
  drive            | "dr"       | :after_a_word
  lane             | "ln"       | :after_a_word
  court            | "ct"       | :after_a_word
  platz            | "pl"       | :after_a_word
  avenue           | "ave"      | :anywhere
  boulevard        | "blvd"     | :anywhere
  highway          | "hwy"      | :anywhere
  place            | "pl"       | :anywhere
  square           | "sq"       | :anywhere
  north            | "n"        | :anywhere
  south            | "s"        | :anywhere
  east             | "e"        | :anywhere
  west             | "w"        | :anywhere
}

const two_letter_forms = [("ä", "ae"), ("ö", "oe"), ("ü", "ue"), ("å", "aa"), ("ø", "oe")]

// True if the name has something to type before any word is abbreviated or written out.
pub spec fn has_a_word(name: Str) -> Bool {
  every text in of_house(name) { text.words().remaining().size > 0 }
}

// Returns the spellings of a town's or a street's name, beginning with the one that's closest to
// how it's written.
pub fn of_place(name: Str) -> List<Text> {
  var found = Set<Text>()
  for folded in of_house(name) { found.extend(with_each_word_form(folded.words().list())) }

  if found.size > max_per_name { fail Rejection.too_many_spellings }
  found.keys()
}

// Returns the spellings of a house's number or name. It isn't abbreviated, as 12 E isn't 12 East.
pub fn of_house(name: Str) -> List<Text> {
  var expanded = unicode.nfc(unicode.lower(name))
  for (letter, pair) in two_letter_forms { expanded = expanded.replace(letter, pair) }

  var found: List<Text> = [letters.fold_name(name)]
  found.push_unique(letters.fold_name(expanded))
  found
}

fn with_each_word_form(words: [Str]) -> List<Text> {
  var phrases: List<Text> = [""]
  for at, word in words {
    forms = word_forms(word, at == 0, at == words.size - 1)
    if phrases.size * forms.size > max_per_name { fail Rejection.too_many_spellings }
    gap = if at == 0 { "" } else { " " }
    phrases = phrases.flat_map(phrase => forms.map(form => "{phrase}{gap}{form}"))
  }

  phrases
}

fn word_forms(word: Str, is_first: Bool, is_last: Bool) -> List<Text> {
  var forms: List<Text> = [word]
  for abbreviation in Abbreviation.all {
    if not abbreviation.position.allows(is_first, is_last) { continue }
    if word == abbreviation.name { forms.push(abbreviation.short) }
    if word == abbreviation.short { forms.push(abbreviation.name) }
  }

  // German joins this word to the one before it, as in Hauptstraße and Hauptstr.
  if word.strip_suffix("strasse") is some(stem) { forms.push("{stem}str") }
  if word.strip_suffix("str") is some(stem) { forms.push("{stem}strasse") }
  forms
}

fn Position.allows(self, is_first: Bool, is_last: Bool) -> Bool {
  match self {
    :before_a_word => not is_last
    :after_a_word => not is_first
    :anywhere => true
  }
}
