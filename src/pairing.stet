// Pairs up sharers for a suggested rooming list.

// Everyone is in just one group. Each group is a pair, apart from one if the numbers are odd. The
// earlier a pair comes in `preferred`, the more it counts.
pub fn pair_up(people: [Text], preferred: [(Text, Text)]) -> List<List<Text>> {
  proved require every person: Text { people.count(it => it == person) <= 1 }
  claim every person: Text {
    places_of(result, person) == people.count(it => it == person)
  }

  claim if people.size % 2 == 0 {
    every group in result { group.size == 2 }
  }

  claim every group in result {
    every id in group { people.has(id) }
  }

  var waiting: List<Text> = people, groups = List<List<Text>>()
  for (first, second) in preferred {
    invariant every person: Text {
      places_of(groups, person) + waiting.count(it => it == person)
        == people.count(it => it == person)
    }

    invariant waiting.size % 2 == people.size % 2

    if first != second and waiting.has(first) and waiting.has(second) {
      groups.push([first, second])
      prove waiting.count(id => id != first and id != second)
        == waiting.size - waiting.count(it => it == first) - waiting.count(it => it == second)
      prove waiting.count(it => it == first) == 1 and waiting.count(it => it == second) == 1
      waiting.retain(id => id != first and id != second)
    }
  }

  proof pieces_have_everyone(waiting, waiting.chunks(2).remaining())
  for rest in waiting.chunks(2) {
    invariant every person: Text {
      places_of(groups, person) + places_of(_rest.remaining(), person)
        == people.count(it => it == person)
    }

    invariant if people.size % 2 == 0 {
      (every group in groups { group.size == 2 })
        and every group in _rest.remaining() { group.size == 2 }
    }

    groups.push(rest)
  }

  prove every group in groups {
    every id in group { places_of(groups, id) > 0 }
  }

  groups
}

pub spec fn places_of(groups: [[Text]], person: Text) -> Int {
  groups.sum(group => group.count(it => it == person))
}

proof fn pieces_have_everyone(people: [Text], pieces: [List<Text>]) {
  require identical(pieces.flat_map(piece => piece), people)
  claim every person: Text {
    places_of(pieces, person) == people.count(it => it == person)
  }

  last = pieces.last() else return
  earlier = pieces[..pieces.size - 1]
  prove identical(people, earlier.flat_map(piece => piece) + last)
  pieces_have_everyone(earlier.flat_map(piece => piece), earlier)
}
