import ./plain_search { query_after, small_atlas, SmallMap, whole_list }

test "each list's size and every window of it agree with a plain search" (
  towns: SmallMap,
  pick: (search.Field, u8),
  turns: List<(search.Field, u8)>,
) {
  atlas = small_atlas(towns)
  query = query_after(atlas, each(none, some(pick)), turns)
  for kind in Kind.all {
    expected = whole_list(atlas, query, kind)
    expect kind.size(search.count(atlas, query)) == expected.size
    for top in 0..=expected.size {
      for rows in [0, 1, 3, 7] {
        expect window(atlas, query, kind, top, rows) == expected[top..].first_items(rows)
      }
    }
  }
}
