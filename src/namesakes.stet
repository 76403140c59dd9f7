// Finds out whether the towns, streets or houses that remain differ only in how they're spelled.
part proofs/namesakes

import ./label { Label, Letters }

// Two labels can have 65,536 spellings each, which are too many to compare pair by pair.
const max_compared_in_pairs = 16

// What a pick would type for the first label that has every spelling that fits. It's none if no
// label does, or if another lacks that spelling, since its destinations would be lost.
pub spec fn whole_name_of(labels: [Label], typed: [Char]) -> Letters? {
  first = try labels.first_where(label => covers_all(label, labels, typed))
  whole = try picked_spelling(first, typed)
  if every label in labels { label.is_spelled(whole) } { whole } else { none }
}

spec fn picked_spelling(label: Label, typed: [Char]) -> Letters? {
  claim if result is some(whole) { label.is_typed_out_as(whole, typed) }

  if label.begins_with(typed) and label.spelling_for(typed) returns _ {
    label.spelling_for(typed)
  } else {
    none
  }
}

spec fn covers_all(label: Label, others: [Label], typed: [Char]) -> Bool {
  every other in others { covers(label, other, typed) }
}

// True if the label has each of the other's spellings that begin with what was typed.
spec fn covers(label: Label, other: Label, typed: [Char]) -> Bool {
  every spelling in other.spellings {
    if typed.is_prefix_of(spelling.letters) { label.is_spelled(spelling.letters) }
  }
}

// Gathers labels that fit what was typed, in the list's order. `shared` has the spellings that fit
// and that they all have. Most searches run out of those at once, which rules out a whole name.
pub type Namesakes {
  pub readonly typed: [Char],
  pub readonly seen: ProofOnly<List<Label>> = proof_only([]),
  labels: List<read Label> = [],
  shared: List<[Char]> = [],
  is_ruled_out: Bool = false,
}
  claim every label in @seen { label.begins_with(@typed) }
  claim @labels.is_empty() == @seen.is_empty()
  claim @seen.is_empty() or are_shared(@shared, @seen, @typed)
  claim @shared.all_distinct(whole => whole)
  claim if @is_ruled_out {
    @shared.is_empty() and @seen.size > 0
  } else {
    stand_for(@labels, @seen, @typed)
  }

pub spec fn Namesakes.has_added(self, before: Namesakes, labels: [Label]) -> Bool {
  identical(@seen, before.seen + labels) and @typed == before.typed
}

pub fn Namesakes.new(typed: [Char]) -> Namesakes {
  claim result.typed == typed and result.seen.is_empty()

  Namesakes { typed }
}

// This can run for every house on the map, so the usual case is one test.
pub inline fn Namesakes.add(edit self, label: Label) {
  from label
  proved require label.begins_with(@typed)
  claim @has_added(old self, [label])

  if @is_ruled_out { @seen = proof_only(@seen + [label]) } else { @compare(label) }
}

fn Namesakes.compare(edit self, label: Label) {
  from label
  proved require label.begins_with(@typed) and not @is_ruled_out
  claim @has_added(old self, [label])

  spec earlier = @seen
  proof kept_label_stands_for_itself(@labels, earlier, label, @typed)
  @seen = proof_only(@seen + [label])
  if @labels.is_empty() {
    @shared = spellings_that_fit(label, @typed)
  } else {
    keep_spellings_of(label, @typed, edit @shared)
    prove are_shared(@shared, earlier + [label], @typed)
    prove @shared.all_distinct(whole => whole)
    @is_ruled_out = @shared.is_empty()

    // If it has only spellings that the earlier labels have, there's no need to look at it again.
    if count_that_fit(label, @typed) == @shared.size {
      proof has_only_what_is_shared(earlier, label, @shared, @typed)
      proof covered_label_is_not_needed(@labels, earlier, label, @typed)
      return
    }
  }

  @labels.push(label)
}

pub fn Namesakes.whole_name(self) -> Letters? {
  claim result == whole_name_of(@seen, @typed)
  claim if @seen.size == 1 { result is not none }

  if @is_ruled_out { return none }
  proof first_to_cover_all_is_kept(@labels, @seen, @typed)
  at = try @labels.find_max_by(label => count_that_fit(label, @typed))
  proof only_the_fullest_can_cover_all(@labels, at, @typed)
  fullest = @labels[at]
  whole = fullest.spelling_for(@typed)
  prove picked_spelling(fullest, @typed) == whole
  if not @shared.has(whole) { return none }
  if @labels.size == 1 or has_all_that_fit(fullest, @labels, @typed) { whole } else { none }
}

fn has_all_that_fit(fullest: Label, labels: [read Label], typed: [Char]) -> Bool {
  claim result == covers_all(fullest, labels, typed)

  own = Set.of(spellings_that_fit(fullest, typed))
  labels.all(label => spellings_that_fit(label, typed).all(whole => own.has(whole)))
}

fn keep_spellings_of(label: Label, typed: [Char], edit wholes: List<[Char]>) {
  proved require every whole in wholes { typed.is_prefix_of(whole) }
  claim wholes == (old wholes).filter(whole => label.is_spelled(whole))

  if min(wholes.size, label.spellings.size) <= max_compared_in_pairs {
    wholes.retain(whole => label.spellings.any(spelling => spelling.letters == whole))
  } else {
    own = Set.of(spellings_that_fit(label, typed))
    wholes.retain(whole => own.has(whole))
  }
}

fn count_that_fit(label: Label, typed: [Char]) -> Int {
  claim result == fitting(label, typed).size

  label.spellings.count(spelling => spelling.letters.starts_with(typed))
}

fn spellings_that_fit(label: Label, typed: [Char]) -> List<[Char]> {
  from label
  claim result == fitting(label, typed)

  var found = List<[Char]>()
  for spelling in label.spellings {
    if spelling.letters.starts_with(typed) { found.push(spelling.letters) }
  }

  found
}
