import ./listing
import ./plain_search { query_after, remaining, small_atlas, SmallMap }
import ./sample_maps { atlas_of, street, town }

fn query_of(place: Str, road: Str, number: Str) -> Query {
  Query { town: place.char_list(), street: road.char_list(), number: number.char_list() }
}

fn bavaria() -> Atlas {
  atlas_of([
    town("m", "München|Munich|Monaco di Baviera"),
    street("m", "1", "Marienplatz", ["1", "8|Rathaus", "12"]),
    street("m", "2", "Maximilianstraße", ["1", "17"]),
    street("m", "3", "Mittlerer Ring", []),
    town("n", "Nürnberg|Nuremberg"),
    street("n", "1", "Marktplatz", ["1"]),
  ])
}

test "a destination is counted once, however many of its names fit" {
  expect count(bavaria(), query_of("m", "", "")).houses == 5
  expect count(bavaria(), query_of("nur", "", "")).houses == 1
  expect count(bavaria(), query_of("", "maximilianstr", "")).houses == 2
}

test "the end mark tells house 1 from house 12" {
  expect count(bavaria(), query_of("", "", "1")).houses == 5
  expect count(bavaria(), query_of("", "", "1$")).houses == 3
}

test "a town or a street is counted only if a destination remains in it" {
  expect count(bavaria(), Query {}) == Counts { towns: 2, streets: 3, houses: 6 }
  expect count(bavaria(), query_of("", "", "17")) == Counts { towns: 1, streets: 1, houses: 1 }
}

fn houses_shown(atlas: Atlas, query: Query, top: Size, rows: Size) -> List<Destination> {
  listing.window(atlas, query, :houses, top, rows).map(row => {
    :house(destination) = row.item else panic("the list of houses has only houses")
    destination
  })
}

test "a window runs on from one street and town to the next" {
  rows = houses_shown(bavaria(), query_of("", "ma", "1"), 1, 9)
  expect rows.map(row => "{row.town.id}{row.street.id} {row.house.names[0]}")
    == ["m1 12", "m2 1", "m2 17", "n1 1"]
}

test "the count and every window agree with a plain search" (
  towns: SmallMap,
  pick: (Field, u8),
  turns: List<(Field, u8)>,
) {
  atlas = small_atlas(towns)
  query = query_after(atlas, each(none, some(pick)), turns)
  expected = remaining(atlas, query)
  expect count(atlas, query) == Counts {
    towns: Set.of(expected.map(each => each.town.id)).size,
    streets: Set.of(expected.map(each => (each.town.id, each.street.id))).size,
    houses: expected.size,
  }

  for top in 0..=expected.size {
    for rows in [0, 1, 3, 7] {
      expect houses_shown(atlas, query, top, rows) == expected[top..].first_items(rows)
    }
  }
}
