// Why a few labels and a count of their spellings are enough to find the whole name.
part of namesakes

spec fn fitting(label: Label, typed: [Char]) -> [[Char]] {
  claim result.all_distinct(whole => whole)
  claim every whole: List<Char> {
    result.has(whole) == (typed.is_prefix_of(whole) and label.is_spelled(whole))
  }

  label.spellings
    .filter(spelling => typed.is_prefix_of(spelling.letters))
    .map(spelling => spelling.letters[..])
}

spec fn are_shared(wholes: [[Char]], labels: [Label], typed: [Char]) -> Bool {
  (every whole in wholes { is_shared(whole, labels, typed) }) and every whole: Letters {
    if is_shared(whole, labels, typed) { wholes.has(whole) }
  }
}

spec fn is_shared(whole: [Char], labels: [Label], typed: [Char]) -> Bool {
  typed.is_prefix_of(whole) and every label in labels { label.is_spelled(whole) }
}

// True if leaving the other labels out makes no difference to which is the first to cover all.
spec fn stand_for(kept: [Label], seen: [Label], typed: [Char]) -> Bool {
  opaque
  (every label in kept { seen.has(label) })
    and (every label: Label {
      covers_all(label, kept, typed) == covers_all(label, seen, typed)
    })
    and every others: Labels { have_the_same_first(kept, seen, others, typed) }
}

spec fn have_the_same_first(kept: [Label], seen: [Label], others: Labels, typed: [Char]) -> Bool {
  identical(
    kept.first_where(label => covers_all(label, others.list, typed)),
    seen.first_where(label => covers_all(label, others.list, typed)),
  )
}

// This lets an `every` range over lists of any size.
spec data Labels { list: List<Label> }

proof fn first_to_cover_all_is_kept(kept: [Label], seen: [Label], typed: [Char]) {
  require stand_for(kept, seen, typed)
  claim identical(
    kept.first_where(label => covers_all(label, kept, typed)),
    seen.first_where(label => covers_all(label, seen, typed)),
  )
}

proof fn kept_label_stands_for_itself(kept: [Label], seen: [Label], label: Label, typed: [Char]) {
  require stand_for(kept, seen, typed)
  claim stand_for(kept + [label], seen + [label], typed)
}

proof fn covered_label_is_not_needed(kept: [Label], seen: [Label], label: Label, typed: [Char]) {
  require stand_for(kept, seen, typed), seen.size > 0, covers(seen[0], label, typed)
  claim stand_for(kept, seen + [label], typed)
}

proof fn has_only_what_is_shared(seen: [Label], label: Label, shared: [[Char]], typed: [Char]) {
  require seen.size > 0, are_shared(shared, seen + [label], typed)
  require shared.all_distinct(whole => whole), fitting(label, typed).size == shared.size
  claim covers(seen[0], label, typed)

  pigeonhole(shared, whole => whole, fitting(label, typed))
}

proof fn cover_has_as_many(label: Label, other: Label, typed: [Char]) {
  require covers(label, other, typed)
  claim fitting(label, typed).size >= fitting(other, typed).size
  claim if fitting(label, typed).size == fitting(other, typed).size { covers(other, label, typed) }

  pigeonhole(fitting(other, typed), whole => whole, fitting(label, typed))
}

proof fn only_the_fullest_can_cover_all(labels: [Label], at: Int, typed: [Char]) {
  require 0 <= at < labels.size
  require every label in labels {
    fitting(label, typed).size <= fitting(labels[at], typed).size
  }

  require every label in labels[..at] {
    fitting(label, typed).size < fitting(labels[at], typed).size
  }

  claim if labels.find_where(label => covers_all(label, labels, typed)) is some(first) {
    first == at
  }

  if labels.find_where(label => covers_all(label, labels, typed)) is some(first) {
    cover_has_as_many(labels[first], labels[at], typed)
  }
}
