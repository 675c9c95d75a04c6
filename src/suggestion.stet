// Who should share with whom. It's a manager's first offer, and "Suggest again" deals by it too.
import server/backend { Staff }
import ../share/plan { Entry }
import ./access
import ./entry_lists { is_alone }
import ./luck
import ./pairing
import ./state { City, State }

// The lucky room comes first, then the pairs, and then the private rooms.
pub fn rooms_for(
  db: State,
  manager: Staff,
  city_id: Str,
  city: City,
  staying: [Text],
) -> List<Entry> {
  proved require every person: Text { staying.count(it => it == person) <= 1 }

  // Everyone who is staying has one bed, and nobody else has any.
  claim every person: Text {
    plan.times_listed(result, person) == staying.count(it => it == person)
  }

  // The only ones alone are those who asked for privacy, and the sharer whose turn it is.
  claim every person: Text {
    is_alone(result, person)
      == ((staying.has(person) and city.choices.get(person) == :private_room)
        or luck.pick(db, city_id, sharers_among(staying, city)) == person)
  }

  // The manager can save it as it is.
  claim plan.is_always_good(result, city.choices)

  private = staying.filter(id => city.choices.get(id) == :private_room)
  sharers = staying.filter(id => city.choices.get(id) != :private_room)
  prove every person: Text {
    sharers.count(it => it == person) + private.count(it => it == person)
      == staying.count(it => it == person)
  }

  lucky: List<Text> = if luck.pick(db, city_id, sharers) is some(id) { [id] } else { [] }

  preferred =
    mutual_requests(db, manager, sharers) + previous_pairs(luck.other_cities(db, city_id), city)
  rest = all_but(lucky, sharers)
  pairs = pairing.pair_up(rest, preferred)
  prove every pair in pairs {
    every id in pair { city.choices.get(id) != :private_room }
  }

  prove every entry in together(pairs) {
    every id in entry.people { city.choices.get(id) != :private_room }
  }

  alone(lucky) + together(pairs) + alone(private)
}

pub spec fn sharers_among(staying: [Text], city: City) -> [Text] {
  staying.filter(id => city.choices.get(id) != :private_room)
}

fn all_but(lucky: [Text], sharers: [Text]) -> List<Text> {
  proved require lucky.size <= 1 and every id in lucky { sharers.count(it => it == id) == 1 }
  claim result.size + lucky.size == sharers.size and every id in result { sharers.has(id) }
  claim every person: Text {
    result.count(it => it == person) + lucky.count(it => it == person)
      == sharers.count(it => it == person)
  }

  rest = sharers.filter(id => not lucky.has(id))
  prove every id in lucky { rest.size == sharers.size - sharers.count(it => it == id) } by {
    count_same(sharers, it => not lucky.has(it), it => it != id)
  }

  rest
}

fn alone(people: [Text]) -> List<Entry> {
  claim every person: Text {
    plan.times_listed(result, person) == people.count(it => it == person)
  }

  claim every person: Text { is_alone(result, person) == people.has(person) }
  claim every entry in result { entry.number == "" and entry.people.size == 1 }

  people.map(id => Entry { people: [id] })
}

fn together(groups: [List<Text>]) -> List<Entry> {
  claim every person: Text {
    plan.times_listed(result, person) == pairing.places_of(groups, person)
  }

  claim every entry in result {
    entry.number == "" and any group in groups { identical(entry.people, group) }
  }

  groups.map(people => Entry { people })
}

// A request only counts if it's returned, so nobody can pick a roommate who wouldn't pick them.
fn mutual_requests(db: State, manager: Staff, sharers: [Text]) -> List<(Text, Text)> {
  sharers.filter_map(id => {
    wanted = try access.request_of(db, manager, id)
    if access.request_of(db, manager, wanted) == id { some((copy id, wanted)) } else { none }
  })
}

fn previous_pairs(others: [City], city: City) -> List<(Text, Text)> {
  previous = others.last_where(
    it => it.stay.check_in <= city.stay.check_in and not it.rooms.is_empty()
  ) else return []
  var pairs = List<(Text, Text)>()
  for room in previous.rooms {
    for guest in room.guests {
      for roommate in room.roommates(previous.stay, guest) { pairs.push((guest.id, roommate)) }
    }
  }

  pairs
}
