// What one town, street or house is called, and every way to type that.
import ./letters
import ./rejection { Rejection }
import ./spellings

const max_name_size = 200  // in bytes
const max_names = 64

pub type Name = Text where it.size <= max_name_size

// The main name comes first, and then any alternates.
pub type Names = List<Name> where 1 <= it.size <= max_names

// `letters` ends with the end mark, and `name` is a position in the label's names.
pub data Spelling { letters: List<Char>, name: Size }

pub type Label {
  pub readonly names: Names,
  pub readonly spellings: List<Spelling>,
  pub readonly sort_key: Text,
} where spellings.size > 0

pub fn Label.of_place(names: Names) -> Label { spell(names, spellings.of_place) }

pub fn Label.of_house(names: Names) -> Label { spell(names, name => spellings.of_house(name)) }

fn spell(names: Names, spellings_of: fn(Str) -> List<Text> fails Rejection) -> Label {
  var found = List<Spelling>(), seen = Set<Text>()
  for at, name in names {
    for text in spellings_of(name) {
      if text.is_empty() { fail Rejection.unspellable_name }
      if seen.add(text) {
        found.push(Spelling { letters: "{text}{letters.end_mark}".char_list(), name: at })
      }
    }
  }

  Label { names, spellings: found, sort_key: sort_key(names[0]) }
}

// Puts its length before each run of digits, so that house 9 comes before house 10.
fn sort_key(name: Str) -> Text {
  var key = ""
  for run in letters.fold_name(name).char_list().chunks_by(letter => letter.is_digit()) {
    if run[0].is_digit() { key.add(run.size.zero_pad(3)) }
    for letter in run { key.push_char(letter) }
  }

  key
}

pub spec fn Label.begins_with(self, typed: [Char]) -> Bool {
  any spelling in @spellings { typed.is_prefix_of(spelling.letters) }
}

// Returns whether some spelling begins with what was typed.
pub fn Label.fits(self, typed: [Char]) -> Bool {
  claim result == @begins_with(typed)

  // The first test saves reading the spellings, which are seldom in the cache.
  typed.is_empty() or @spellings.any(spelling => spelling.letters.starts_with(typed))
}

// Returns the name to show, which is the first that fits what was typed.
pub fn Label.name_for(self, typed: [Char]) -> Str {
  from self

  spelling = @spellings.first_where(each => each.letters.starts_with(typed))
    else panic("only a label that fits is shown")
  @names[spelling.name]
}
