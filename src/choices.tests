import ./plain_search {
  completion, query_after, remaining, small_atlas, SmallMap, useful_letters, with_letters,
}
import ./sample_maps { atlas_of, street, town }

// Returns the next letters and the completion, as text.
fn offered(field: Field, place: Str, road: Str, number: Str) -> (Text, Text) {
  atlas = atlas_of([
    town("1", "Berg"),
    street("1", "1", "Abbey Road", ["1", "12"]),
    street("1", "2", "Zion Hill", []),
    town("2", "Bergen"),
    street("2", "1", "Bryggen", ["7"]),
    town("3", "Köln|Cologne"),
    street("3", "1", "Ring", ["1", "9"]),
    town("4", "Ghost Town"),
  ])
  query = Query { town: place.char_list(), street: road.char_list(), number: number.char_list() }
  choices = find(atlas, query, field)
  (
    choices.next.map(letter => "{letter}").join(""),
    choices.completion.map(letter => "{letter}").join(""),
  )
}

test "a town or a street that has no houses isn't offered" {
  expect offered(:town, "", "", "") == ("bck", "")
  expect offered(:street, "", "", "") == ("abr", "")
}

test "what's in the other fields narrows the letters, in any order" {
  expect offered(:town, "", "", "9") == ("ck", "koln$")
  expect offered(:town, "", "br", "") == ("b", "bergen$")
  expect offered(:street, "b", "", "1") == ("a", "abbey road$")
  expect offered(:number, "c", "", "") == ("19", "")
}

test "a completion stops where a name could end or go on" {
  expect offered(:town, "b", "", "") == ("e", "erg")
  expect offered(:town, "berg", "", "") == ("$e", "")
  expect offered(:town, "berg$", "", "") == ("", "")
}

test "a completion ends a name that could be spelled another way" {
  expect offered(:town, "ko", "", "") == ("el", "ln$")
  expect offered(:street, "", "abbey r", "") == ("do", "oad$")
}

test "the choices agree with a plain search that tries every letter" (
  towns: SmallMap,
  pick: (Field, u8),
  turns: List<(Field, u8)>,
) {
  atlas = small_atlas(towns)
  query = query_after(atlas, each(none, some(pick)), turns)
  for field in Field.all {
    choices = find(atlas, query, field)
    expect choices.next == useful_letters(atlas, query, field)

    forced = completion(atlas, query, field)
    expect choices.completion == forced
    expect remaining(atlas, with_letters(query, field, forced)) == remaining(atlas, query)
  }
}
