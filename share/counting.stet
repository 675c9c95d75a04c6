// Lemmas about lists of ids, for the proofs in other files. None of this is built.

pub proof fn distinct_is_at_most_once(ids: [Text]) {
  claim ids.all_distinct(id => id) == every person: Text { ids.count(it => it == person) <= 1 }

  last = ids.last() else return
  earlier = ids[..ids.size - 1]
  distinct_is_at_most_once(earlier)

  prove ids.all_distinct(id => id)
    == (earlier.all_distinct(id => id) and earlier.count(it => it == last) == 0)
}

pub proof fn two_filters_are_one(
  ids: [Text],
  first: fn(Text) -> Bool,
  second: fn(Text) -> Bool,
  both: fn(Text) -> Bool,
) {
  require every id in ids { both(id) == (first(id) and second(id)) }
  claim identical(ids.filter(first).filter(second), ids.filter(both))

  if ids.size > 0 {
    two_filters_are_one(ids[..ids.size - 1], first, second, both)
  }
}
