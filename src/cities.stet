// What a manager does to a city.
import calls { Seen }
import server/backend { Staff, Tx }
import ../share/choice { Choices }
import ../share/stay { Stay }
import ./access
import ./state { City, State }

export mutation add(_manager: Staff, edit db: State, edit tx: Tx, stay: Stay) -> Text {
  id = tx.new_id()
  db.cities.insert(id, City { stay })
  id
}

// A manager books rooms by the choices that they saw, so this is refused if one has just changed.
export mutation lock(_manager: Staff, edit db: State, id: Text, seen: Seen<Choices>) {
  city = access.city(db, id)
  if city.stage != :open { fail calls.invalid("{city.stay.city} is already locked.") }
  choices = db.current_choices(id)
  seen.check_unchanged(choices, "Someone's choice has just changed. Look again before you lock.")
  db.cities.put(id, City { ..city, stage: :locked, choices })
}
