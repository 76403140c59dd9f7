// Finds out whether the towns, streets or houses that remain differ only in how they're spelled.
import ./label { Label, Letters }

// Two labels can have 65,536 spellings each, which are too many to compare pair by pair.
const max_compared_in_pairs = 16

// Gathers labels that fit what was typed, in the list's order. `shared` has the spellings that fit
// and that they all have. Most searches run out of those at once, and then nothing more is kept.
pub type Namesakes {
  pub readonly typed: [Char],
  labels: List<read Label> = [],
  shared: List<[Char]> = [],
}

pub fn Namesakes.new(typed: [Char]) -> Namesakes { Namesakes { typed } }

pub inline fn Namesakes.add(edit self, label: Label) {
  from label

  if @labels.last() is some(last) {
    if @shared.is_empty() or label == last { return }
    keep_spellings_of(label, edit @shared)
  } else {
    @shared = spellings_that_fit(label, @typed)
  }

  @labels.push(label)
}

// Returns what a pick would type for the first label that has every spelling that fits. It's none
// if no label does, or if another lacks that spelling, since its destinations would be lost.
pub fn Namesakes.whole_name(self) -> Letters? {
  if @shared.is_empty() { return none }
  whole = (try first_with_all(@labels, @typed)).spelling_for(@typed)
  if @shared.has(whole) { whole } else { none }
}

fn first_with_all(labels: [read Label], typed: [Char]) -> read Label? {
  from labels

  if labels is [only] { return only }
  var all = Set<[Char]>()
  for label in labels { all.extend(spellings_that_fit(label, typed)) }
  labels.first_where(label => Set.of(spellings_that_fit(label, typed)).has_all(all))
}

fn keep_spellings_of(label: Label, edit wholes: List<[Char]>) {
  if min(wholes.size, label.spellings.size) <= max_compared_in_pairs {
    wholes.retain(whole => label.spellings.any(spelling => spelling.letters == whole))
  } else {
    own = Set.of(spellings_that_fit(label, []))
    wholes.retain(whole => own.has(whole))
  }
}

fn spellings_that_fit(label: Label, typed: [Char]) -> List<[Char]> {
  from label

  var found = List<[Char]>()
  for spelling in label.spellings {
    if spelling.letters.starts_with(typed) { found.push(spelling.letters) }
  }

  found
}
