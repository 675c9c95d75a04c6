// What a manager does to a city.
import calls { Edit, Seen }
import server/backend { Staff, Tx }
import ../share/choice { Choices }
import ../share/stay { Stay }
import ./access
import ./state { City, State }

export mutation add(_manager: Staff, edit db: State, edit tx: Tx, stay: Stay) -> Text {
  id = tx.new_id()
  db.cities.insert(id, City { stay }.noting(:added, tx))
  id
}

export mutation update(
  _manager: Staff,
  edit db: State,
  edit tx: Tx,
  id: Text,
  change: Edit<Stay>,
) -> Stay {
  city = access.city_to_change(db, id)
  stay = change.over(city.stay)
  if stay != city.stay {
    db.cities.put(id, City { ..city, stay }.noting(:edited(city.stay), tx))
  }

  stay
}

export mutation delete(_manager: Staff, edit db: State, id: Text, revision: Seen<Int>) {
  if not db.cities.has(id) { return }
  city = access.city_to_change(db, id)
  revision.check_unchanged(city.revision())
  db.cities.remove(id)
  _ = db.answers.remove_range(:under(id))
}

// A manager books rooms by the choices that they saw, so this is refused if one has just changed.
export mutation lock(_manager: Staff, edit db: State, edit tx: Tx, id: Text, seen: Seen<Choices>) {
  city = access.city(db, id)
  if city.stage != :open { fail calls.invalid("{city.stay.city} is already locked.") }
  choices = db.current_choices(id)
  seen.check_unchanged(choices, "Someone's choice has just changed. Look again before you lock.")
  db.cities.put(id, City { ..city, stage: :locked, choices }.noting(:locked, tx))
}

// Puts the city's charges on everyone's running bill.
export mutation bill(_manager: Staff, edit db: State, edit tx: Tx, id: Text, revision: Seen<Int>) {
  city = access.city_to_room(db, id)
  revision.check_unchanged(city.revision())
  if city.rooms.is_empty() {
    fail calls.invalid("Assign the rooms before you bill {city.stay.city}.")
  }

  db.cities.put(id, City { ..city, stage: :billed }.noting(:billed, tx))
}

// Takes the charges off again, so that the price or the rooms can be corrected. Choices stay
// locked.
export mutation reopen(
  _manager: Staff,
  edit db: State,
  edit tx: Tx,
  id: Text,
  revision: Seen<Int>,
) {
  city = access.city(db, id)
  if city.stage != :billed { fail calls.invalid("{city.stay.city} hasn't been billed.") }
  revision.check_unchanged(city.revision())
  db.cities.put(id, City { ..city, stage: :locked }.noting(:reopened, tx))
}
