// Finds out whether the towns, streets or houses that remain differ only in how they're spelled.
import ./label { Label, Letters }

// Two labels can have 65,536 spellings each, which are too many to compare pair by pair.
const max_compared_in_pairs = 16

// Gathers labels that fit what was typed, in the list's order. `shared` has the spellings that fit
// and that they all have. Most searches run out of those at once, which rules out a whole name.
pub type Namesakes {
  pub readonly typed: [Char],
  labels: List<read Label> = [],
  shared: List<[Char]> = [],
  is_ruled_out: Bool = false,
}

pub fn Namesakes.new(typed: [Char]) -> Namesakes { Namesakes { typed } }

// This can run for every house on the map, so the usual case is one test.
pub inline fn Namesakes.add(edit self, label: Label) {
  from label

  if not @is_ruled_out { @compare(label) }
}

fn Namesakes.compare(edit self, label: Label) {
  from label

  if @labels.is_empty() {
    @shared = spellings_that_fit(label, @typed)
  } else {
    keep_spellings_of(label, @typed, edit @shared)
    @is_ruled_out = @shared.is_empty()

    // If it has only spellings that the earlier labels have, there's no need to look at it again.
    if count_that_fit(label, @typed) == @shared.size { return }
  }

  @labels.push(label)
}

// Returns what a pick would type for the first label that has every spelling that fits. It's none
// if no label does, or if another lacks that spelling, since its destinations would be lost.
pub fn Namesakes.whole_name(self) -> Letters? {
  if @is_ruled_out { return none }
  fullest = try @labels.max_by(label => count_that_fit(label, @typed))
  whole = fullest.spelling_for(@typed)
  if not @shared.has(whole) { return none }
  if @labels.size == 1 or has_all_that_fit(fullest, @labels, @typed) { whole } else { none }
}

fn has_all_that_fit(fullest: Label, labels: [read Label], typed: [Char]) -> Bool {
  own = Set.of(spellings_that_fit(fullest, typed))
  labels.all(label => spellings_that_fit(label, typed).all(whole => own.has(whole)))
}

fn keep_spellings_of(label: Label, typed: [Char], edit wholes: List<[Char]>) {
  if min(wholes.size, label.spellings.size) <= max_compared_in_pairs {
    wholes.retain(whole => label.spellings.any(spelling => spelling.letters == whole))
  } else {
    own = Set.of(spellings_that_fit(label, typed))
    wholes.retain(whole => own.has(whole))
  }
}

fn count_that_fit(label: Label, typed: [Char]) -> Int {
  label.spellings.count(spelling => spelling.letters.starts_with(typed))
}

fn spellings_that_fit(label: Label, typed: [Char]) -> List<[Char]> {
  from label

  var found = List<[Char]>()
  for spelling in label.spellings {
    if spelling.letters.starts_with(typed) { found.push(spelling.letters) }
  }

  found
}
