// Lists of ids, and lemmas about them for the proofs in other files.

// Each id stays where it first comes.
pub fn each_once(people: [Text]) -> List<Text> {
  claim every person: Text { result.count(it => it == person) == Int(people.has(person)) }

  var ids = List<Text>()
  for id in people {
    if not ids.has(id) { ids.push(id) }
  }

  ids
}

pub proof fn distinct_is_at_most_once(ids: [Text]) {
  claim ids.all_distinct(id => id) == every person: Text { ids.count(it => it == person) <= 1 }

  last = ids.last() else return
  earlier = ids[..ids.size - 1]
  distinct_is_at_most_once(earlier)

  prove ids.all_distinct(id => id)
    == (earlier.all_distinct(id => id) and earlier.count(it => it == last) == 0)
}

pub proof fn two_filters_are_one(
  ids: [Text],
  first: fn(Text) -> Bool,
  second: fn(Text) -> Bool,
  both: fn(Text) -> Bool,
) {
  require every id in ids { both(id) == (first(id) and second(id)) }
  claim identical(ids.filter(first).filter(second), ids.filter(both))

  if ids.size > 0 {
    two_filters_are_one(ids[..ids.size - 1], first, second, both)
  }
}
