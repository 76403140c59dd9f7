// Finds the ways in which a driver might spell a name: with its words abbreviated or written out,
// and with its umlauts dropped or written as two letters.
import unicode
import ./letters

// Each word that can be abbreviated at least doubles a name's spellings, so they need a limit.
const max_per_name = 1_024

// Where a word has to stand to have a meaning, which tells St Albans from High St.
type Position = before_a_word | after_a_word | anywhere

table Abbreviation | short: Str | position: Position {
  saint            | "st"       | :before_a_word
  sankt            | "st"       | :before_a_word
  sainte           | "ste"      | :before_a_word
  mount            | "mt"       | :before_a_word
  fort             | "ft"       | :before_a_word
  doctor           | "dr"       | :before_a_word
  doktor           | "dr"       | :before_a_word
  street           | "st"       | :after_a_word
  road             | "rd"       | :after_a_word
  drive            | "dr"       | :after_a_word
  lane             | "ln"       | :after_a_word
  court            | "ct"       | :after_a_word
  platz            | "pl"       | :anywhere
  avenue           | "ave"      | :anywhere
  boulevard        | "blvd"     | :anywhere
  highway          | "hwy"      | :anywhere
  place            | "pl"       | :anywhere
  square           | "sq"       | :anywhere
  north            | "n"        | :anywhere
  south            | "s"        | :anywhere
  east             | "e"        | :anywhere
  west             | "w"        | :anywhere
}

const two_letter_forms = [("ä", "ae"), ("ö", "oe"), ("ü", "ue"), ("å", "aa"), ("ø", "oe")]

// The forms that each word of a name can take.
type Phrase { words: List<List<Text>> }
  claim every forms in @words { not forms.has("") }

// True if the name has something to type before any word is abbreviated or written out.
pub spec fn has_a_word(name: Str) -> Bool {
  every text in of_house(name) { text.words().remaining().size > 0 }
}

// Returns the spellings of a town's or a street's name, beginning with the one that's closest to
// how it's written. A name that would have too many is spelled as a house's is. It can't be
// refused, since a build with fewer abbreviations may have saved it.
pub fn of_place(name: Str) -> List<Text> {
  claim if has_a_word(name) { not result.has("") }

  as_written = of_house(name)
  phrases = as_written.map(folded => Phrase(folded))

  // The phrases differ in their umlauts, so no spelling is counted twice.
  if phrases.sum(phrase => phrase.count_to_limit()) > max_per_name { return as_written }
  phrases.flat_map(phrase => phrase.spellings())
}

// Returns the spellings of a house's number or name. It isn't abbreviated, as 12 E isn't 12 East.
pub fn of_house(name: Str) -> List<Text> {
  var expanded = unicode.nfc(unicode.lower(name))
  for (letter, pair) in two_letter_forms { expanded = expanded.replace(letter, pair) }

  var found: List<Text> = [letters.fold_name(name)]
  found.push_unique(letters.fold_name(expanded))
  found
}

fn Phrase.new(folded: Str) -> Phrase {
  claim result.words.size == folded.words().remaining().size

  words = folded.words().list()
  Phrase {
    words: List.filled_by(words.size, at => word_forms(words[at], at == 0, at == words.size - 1)),
  }
}

// Counts the spellings without making them, and stops at one more than the limit.
fn Phrase.count_to_limit(self) -> Int {
  var count = 1
  for forms in @words { count = min(count * forms.size, max_per_name + 1) }
  count
}

fn Phrase.spellings(self) -> List<Text> {
  claim result.has("") == @words.is_empty()

  var found: List<Text> = [""]
  for at, forms in @words {
    gap = if at == 0 { "" } else { " " }
    found = found.flat_map(start => forms.map(form => "{start}{gap}{form}"))
  }

  found
}

fn word_forms(word: Str, is_first: Bool, is_last: Bool) -> List<Text> {
  claim result.has("") == word.is_empty()

  var forms: List<Text> = [word]
  for abbreviation in Abbreviation.all {
    if not abbreviation.position.allows(is_first, is_last) { continue }
    if word == abbreviation.name { forms.push(abbreviation.short) }
    if word == abbreviation.short { forms.push(abbreviation.name) }
  }

  // German joins this word to the one before it, as in Hauptstraße and Hauptstr.
  if word.strip_suffix("strasse") is some(stem) { forms.push("{stem}str") }
  if word.strip_suffix("str") is some(stem) { forms.push("{stem}strasse") }

  // This goes one way only, so that Karlsplatz completes in one go.
  if word.strip_suffix("pl") is some(stem) and stem.size > 0 { forms.push("{stem}platz") }
  forms
}

fn Position.allows(self, is_first: Bool, is_last: Bool) -> Bool {
  match self {
    :before_a_word => not is_last
    :after_a_word => not is_first
    :anywhere => true
  }
}
