// A manager enters who slept where.
import calls { Seen }
import server/backend { Staff, Tx }
import ../share/plan { Entry }
import ../share/rooms { Room }
import ./access
import ./account
import ./state { City, State }
import ./suggestion

export query suggest(manager: Staff, db: State, id: Text, staying: List<Text>) -> List<Entry> {
  city = access.city_to_room(db, id)
  guests = db.possible_guests(city).filter(person => staying.has(person))
  suggestion.rooms_for(db, manager, id, city, guests)
}

// `seen` is the rooming list that they began from, so two managers can't overwrite each other.
export mutation save(
  _manager: Staff,
  edit db: State,
  edit tx: Tx,
  id: Text,
  seen: Seen<List<Room>>,
  entries: List<Entry>,
) {
  city = access.city_to_room(db, id)
  seen.check_unchanged(city.rooms, "Another manager has just saved different rooms.")
  names = account.names_of(db, db.possible_guests(city))
  if not entries.all(entry => entry.people.all(person => names.has(person))) {
    fail calls.invalid("Someone in those rooms isn't on tour.")
  }

  list = plan.to_rooms(entries, city.choices) catch problem {
    fail calls.invalid(problem.explain(names))
  }

  if list != city.rooms {
    db.cities.put(id, City { ..city, rooms: list }.noting(:saved_rooms, tx))
  }
}
