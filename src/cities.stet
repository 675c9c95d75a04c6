// What a manager does to a city.
import calls { Edit, Seen }
import server/backend { Staff, Tx }
import ../share/choice { Choices }
import ../share/stay { Stay }
import ./access
import ./state { City, Stage, State }

export mutation add(_manager: Staff, edit db: State, edit tx: Tx, stay: Stay) -> Text {
  id = tx.new_id()
  db.cities.insert(id, City { stay }.noting(:added, tx))
  id
}

export mutation update(
  _manager: Staff,
  edit db: State,
  edit tx: Tx,
  id: Text,
  change: Edit<Stay>,
) -> Stay {
  city = access.city(db, id)
  stay = change.over(city.stay)
  if stay != city.stay {
    db.cities.put(id, City { ..city, stay }.noting(:edited(city.stay), tx))
  }

  stay
}

export mutation delete(_manager: Staff, edit db: State, id: Text, seen: Seen<Stage>) {
  if not db.cities.has(id) { return }
  city = access.city(db, id)
  seen.check_unchanged(city.stage)
  db.cities.remove(id)
  _ = db.answers.remove_range(:under(id))
}

// A manager books rooms by the choices that they saw, so this is refused if one has just changed.
export mutation lock(_manager: Staff, edit db: State, edit tx: Tx, id: Text, seen: Seen<Choices>) {
  city = access.city(db, id)
  if city.stage != :open { fail calls.invalid("{city.stay.city} is already locked.") }
  choices = db.current_choices(id)
  seen.check_unchanged(choices, "Someone's choice has just changed. Look again before you lock.")
  db.cities.put(id, City { ..city, stage: :locked, choices }.noting(:locked, tx))
}
