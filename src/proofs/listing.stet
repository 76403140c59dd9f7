// How each list stands to the list of matches.
part of listing

spec fn is_window(found: [Listed], passed: Int, list: [Item], top: Int, rows: Int) -> Bool {
  identical(found.map(row => row.item), part_of(list, top, rows))
    and (found.size == rows or passed == list.size)
}

pub proof fn size_is_right(atlas: Atlas, query: Query, kind: Kind, counts: Counts) {
  require counts.are_right(atlas, query)
  claim kind.size(counts) == items(atlas, query, kind).size

  if kind is :streets { streets_add_up(atlas.towns, query) }
}

proof fn streets_add_up(towns: [Frozen<Town>], query: Query) {
  claim towns.sum(town => search.streets_left(town, query).size)
    == towns.flat_map(town => street_items(town, query)).size

  if towns.size > 0 { streets_add_up(towns[..towns.size - 1], query) }
}

proof fn items_fit(atlas: Atlas, query: Query, kind: Kind) {
  claim every item in items(atlas, query, kind) { item.fits(query) }

  match kind {
    :towns => {}
    :streets => {
      prove every town in atlas.towns {
        every item in street_items(town, query) { item.fits(query) }
      }
    }
    :houses => {
      prove every destination in matches(atlas, query) { destination.fits(query) } by {
        search.matches_are_those_that_fit(atlas, query, destination)
      }
    }
  }
}
