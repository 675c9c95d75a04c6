// The rooming list that a manager is offered to start from.
import server/backend { Staff }
import ../share/plan { Entry }
import ./access
import ./luck
import ./pairing
import ./state { City, State }

// The lucky room comes first, then the pairs, and then the private rooms.
pub fn rooms_for(
  db: State,
  manager: Staff,
  city_id: Str,
  city: City,
  staying: [Text],
) -> List<Entry> {
  private = staying.filter(id => city.choices.get(id) == :private_room)
  sharers = staying.filter(id => not private.has(id))
  others = luck.other_cities(db, city_id)
  lucky: List<Text> = if luck.suggest(db, sharers, others) is some(id) { [id] } else { [] }

  preferred = mutual_requests(db, manager, sharers) + previous_pairs(others, city)
  pairs = pairing.pair_up(sharers.filter(id => not lucky.has(id)), preferred)
  lucky.map(room_alone) + pairs.map(people => Entry { people }) + private.map(room_alone)
}

fn room_alone(id: Text) -> Entry { Entry { people: [id] } }

// A request only counts if it's returned, so nobody can pick a roommate who wouldn't pick them.
fn mutual_requests(db: State, manager: Staff, sharers: [Text]) -> List<(Text, Text)> {
  sharers.filter_map(id => {
    wanted = try access.request_of(db, manager, id)
    if access.request_of(db, manager, wanted) == id { some((copy id, wanted)) } else { none }
  })
}

fn previous_pairs(others: [City], city: City) -> List<(Text, Text)> {
  previous = others.last_where(
    it => it.stay.check_in <= city.stay.check_in and not it.rooms.is_empty()
  ) else return []
  previous.rooms.filter_map(room => if room.guests is :pair(a, b) {
    some((copy a, copy b))
  } else {
    none
  })
}
