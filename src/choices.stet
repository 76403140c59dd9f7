// Works out what can be typed next in one field, given what's in all three.
import ./atlas { Atlas, Street, Town }
import ./label { Label }
import ./search { Field, Query }

// `next` is in order. `completion` is the longest run of letters that every remaining spelling
// goes on with, so it's empty unless there's just one next letter.
pub data Choices { next: List<Char>, completion: List<Char> }

pub fn find(atlas: Atlas, query: Query, field: Field) -> Choices {
  var endings = Endings {}
  for town in atlas.towns { endings.add_town(town.value, query, field) }

  Choices { next: endings.firsts.keys().sorted(), completion: endings.common else [] }
}

// A summary of how the spellings that have been seen go on after what was typed: their first
// letters, and the start that they all have in common, which is none until one has been seen.
type Endings { firsts: Set<Char> = Set(), common: List<Char>? = none }

fn Endings.add_town(edit self, town: Town, query: Query, field: Field) {
  if not town.label.fits(query.town) { return }
  if field is not :town {
    if field is :number or not query.number.is_empty() { town.prefetch_houses() }
    for street in town.streets { @add_street(street.value, query, field) }
  } else if town.streets.any(street => has_destination(street.value, query)) {
    @add_label(town.label.value, query.town)
  }
}

fn Endings.add_street(edit self, street: Street, query: Query, field: Field) {
  if field is :street {
    if has_destination(street, query) { @add_label(street.label, query.street) }
  } else if street.label.fits(query.street) {
    for house in street.houses { @add_label(house.value, query.number) }
  }
}

fn has_destination(street: Street, query: Query) -> Bool {
  street.label.fits(query.street) and street.houses.any(house => house.fits(query.number))
}

fn Endings.add_label(edit self, label: Label, typed: [Char]) {
  for spelling in label.spellings {
    if spelling.letters.starts_with(typed) { @add(spelling.letters[typed.size..]) }
  }
}

fn Endings.add(edit self, ending: [Char]) {
  if ending.first() is some(letter) { @firsts.add(letter) }
  if edit @common is some(common) {
    common.truncate(common_prefix_size(common, ending))
  } else {
    @common = copy ending
  }
}

fn common_prefix_size(a: [Char], b: [Char]) -> Size {
  var size = 0
  while size < a.size and size < b.size and a[size] == b[size] { size += 1 }
  size
}
