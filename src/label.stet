// What one town, street or house is called, and every way to type that.
import ./letters
import ./rejection { Rejection }
import ./spellings
import ./order

const max_name_size = 200  // in bytes. `order.length_width` relies on this limit.
const max_names = 64

pub type Name = Text where it.size <= max_name_size

// The main name comes first, and then any alternates.
pub type Names = List<Name> where 1 <= it.size <= max_names

// One way to type the name that's at position `name` in a label's names.
pub data Spelling { letters: Letters, name: Size }

// They end with the end mark, and have no other.
pub type Letters = List<Char> where it.size >= 2 and it.find(letters.end_mark) == it.size - 1

// Labels are most of the map's memory, so their parts are shrunk to fit. An update's labels would
// be anyway, as they're frozen, but not those that are made at startup.
pub type Label {
  pub readonly names: Names,
  pub readonly spellings: List<Spelling>,
  pub readonly sort_key: Text,
} where spellings.size > 0
  // Each spelling points at one of the label's names.
  claim every spelling in @spellings { spelling.name < @names.size }
  claim @spellings.all_distinct(spelling => spelling.letters)

pub fn Label.of_place(names: Names) -> Label {
  claim if succeeds { result.names == names }

  // No abbreviation can have a name refused, or adding one could stop a saved map from loading.
  claim succeeds or any name in names { not spellings.has_a_word(name) }

  spell(names, spellings.of_place)
}

pub fn Label.of_house(names: Names) -> Label {
  claim if succeeds { result.names == names }

  spell(names, spellings.of_house)
}

spec fn Spelling.spells(self, text: Str) -> Bool {
  @letters == text.chars.remaining() + [letters.end_mark]
}

fn spell(names: Names, spellings_of: fn(Str) -> List<Text>) -> Label {
  claim if succeeds { result.names == names }
  claim succeeds == every name in names { not spellings_of(name).has("") }

  // No spelling of any name is left out.
  claim if succeeds {
    every name in names {
      every text in spellings_of(name) {
        any spelling in result.spellings { spelling.spells(text) }
      }
    }
  }

  // Each spelling is one of the name that it points at.
  claim if succeeds {
    every spelling in result.spellings {
      any text in spellings_of(names[spelling.name]) { spelling.spells(text) }
    }
  }

  var found = List<Spelling>(), seen = Set<Text>()
  for at, name in names {
    invariant every spelling in found {
      spelling.name < at
        and any text in spellings_of(names[spelling.name]) { spelling.spells(text) }
    }

    texts = spellings_of(name)
    for done, text in texts {
      invariant every each in seen {
        any spelling in found { spelling.spells(each) }
      }

      invariant found.all_distinct(spelling => spelling.letters)
      invariant every spelling in found {
        any each in seen { spelling.spells(each) }
      }

      invariant every each in texts[..done] { seen.has(each) }
      invariant every earlier in names[..at] {
        every each in spellings_of(earlier) { seen.has(each) }
      }

      invariant every spelling in found {
        spelling.name <= at
          and any each in spellings_of(names[spelling.name]) { spelling.spells(each) }
      }

      if text.is_empty() { fail Rejection.unspellable_name }
      prove every each in seen {
        if each != text { each.chars.remaining() != text.chars.remaining() }
      } by {
        same_characters_are_the_same_text(each, text)
      }

      prove every spelling in found {
        if spelling.spells(text) { seen.has(text) }
      }

      if seen.add(text) { found.push(Spelling { letters: letters_of(text), name: at }) }
    }
  }

  found.shrink_to_fit()
  Label { names, spellings: found, sort_key: order.sort_key(names[0]) }
}

proof fn same_characters_are_the_same_text(a: Str, b: Str) {
  claim if a.chars.remaining() == b.chars.remaining() { a == b }

  utf8_back(a, b)
  prove a.chars.remaining() == a.char_list()
  prove b.chars.remaining() == b.char_list()
}

fn letters_of(text: Str) -> Letters {
  claim result == text.chars.remaining() + [letters.end_mark]

  var made = text.char_list() + [letters.end_mark]
  made.shrink_to_fit()
  Letters(made)
}

pub spec fn Label.begins_with(self, typed: [Char]) -> Bool {
  any spelling in @spellings { typed.is_prefix_of(spelling.letters) }
}

pub spec fn Label.is_spelled(self, whole: [Char]) -> Bool {
  any spelling in @spellings { spelling.letters == whole }
}

// Once the end mark has been typed, a label fits only if that's the whole of one of its spellings.
pub proof fn end_mark_ends_the_name(label: Label, typed: [Char]) {
  require typed.has(letters.end_mark)
  claim label.begins_with(typed) == any spelling in label.spellings { spelling.letters == typed }
}

// Until then there's a letter to go on with, so no name is a dead end.
pub proof fn name_goes_on_to_its_end_mark(label: Label, typed: [Char]) {
  require label.begins_with(typed), not typed.has(letters.end_mark)
  claim any letter: Char { label.begins_with(typed + [letter]) }

  if label.spellings.first_where(each => typed.is_prefix_of(each.letters)) is some(spelling) {
    prove label.begins_with(typed + [spelling.letters[typed.size]])
  }
}

// Returns whether some spelling begins with what was typed.
pub fn Label.fits(self, typed: [Char]) -> Bool {
  claim result == @begins_with(typed)

  // The first test saves reading the spellings, which are seldom in the cache.
  typed.is_empty() or @spellings.any(spelling => spelling.letters.starts_with(typed))
}

// True if this is the name of the first spelling that begins with what was typed.
pub spec fn Label.is_shown_as(self, name: Str, typed: [Char]) -> Bool {
  any at, spelling in @spellings {
    typed.is_prefix_of(spelling.letters)
      and name == @names[spelling.name]
      and every earlier in @spellings[..at] { not typed.is_prefix_of(earlier.letters) }
  }
}

// Returns the name to show, which is the first that fits what was typed.
pub fn Label.name_for(self, typed: [Char]) -> Str {
  from self
  proved require @begins_with(typed)
  claim @is_shown_as(result, typed)
  claim never panics

  @names[@first_fit(typed).name]
}

// True if `whole` goes on from what was typed to the end of a spelling of the name that's shown.
pub spec fn Label.is_typed_out_as(self, whole: [Char], typed: [Char]) -> Bool {
  typed.is_prefix_of(whole) and any spelling in @spellings {
    spelling.letters == whole and @is_shown_as(@names[spelling.name], typed)
  }
}

// Returns the whole spelling that a pick types, of the name that's shown. It's the plain one if
// that begins with what was typed, and otherwise the first in code point order that does.
pub fn Label.spelling_for(self, typed: [Char]) -> Letters {
  proved require @begins_with(typed)
  claim @is_typed_out_as(result, typed)

  // A name's first spelling needn't be its plain one, since an earlier name may have that too.
  shown = @first_fit(typed)
  plain = letters_of(letters.fold_name(@names[shown.name]))
  var least = shown.letters
  for spelling in @spellings {
    if spelling.name != shown.name or not spelling.letters.starts_with(typed) { continue }
    if spelling.letters == plain { return plain }
    if spelling.letters < least { least = spelling.letters }
  }

  least
}

fn Label.first_fit(self, typed: [Char]) -> read Spelling {
  from self

  @spellings.first_where(each => each.letters.starts_with(typed))
    else panic("only a label that fits is shown")
}
