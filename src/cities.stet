// What a manager does to a city. The rules would all hold if every call were refused, so the claims
// here say just when one is taken, and what it saves.
import calls { Edit, Seen }
import server/backend { Staff, Tx }
import ../share/choice { Choices }
import ../share/rooms
import ../share/stay { Stay }
import ./access
import ./account
import ./state { City, Stage, State }

export mutation add(_manager: Staff, edit db: State, edit tx: Tx, stay: Stay) -> Text {
  claim succeeds
    and db.cities.row(result) is some(added)
    and added.stay == stay
    and added.stage == :open
  claim succeeds and db.cities.differs_only_at(old db.cities, result)

  id = tx.new_id()
  db.cities.insert(id, City { stay }.noting(:added, tx))
  id
}

export mutation update(
  _manager: Staff,
  edit db: State,
  edit tx: Tx,
  id: Text,
  change: Edit<Stay>,
) -> Stay {
  claim if succeeds {
    old db.cities.row(id) is some(was)
      and db.cities.row(id) is some(now)
      and now.stay == result
      and now.stage == was.stage
      and now.rooms == was.rooms
      and rooms.misfits(now.rooms, now.stay).is_empty()
  }

  claim db.cities.differs_only_at(old db.cities, id)

  city = access.city_to_change(db, id)
  stay = change.over(city.stay)
  if stay != city.stay {
    misfits = rooms.misfits(city.rooms, stay).map(person => account.name_of(db, person))
    if not misfits.is_empty() {
      fail calls.invalid(
        "That would leave {misfits.join(" and ")} with no night, or a night outside the stay. Change their dates under Edit rooms first."
      )
    }

    db.cities.put(id, City { ..city, stay }.noting(:edited(city.stay), tx))
  }

  stay
}

export mutation delete(_manager: Staff, edit db: State, id: Text, revision: Seen<Int>) {
  claim succeeds
    == if old db.cities.row(id) is some(was) {
      not was.was_billed() and revision.value == was.revision()
    } else {
      true
    }

  claim if succeeds { db.cities.row(id) is none }
  claim db.cities.differs_only_at(old db.cities, id)

  if not db.cities.has(id) { return }
  city = access.city_to_delete(db, id)
  revision.check_unchanged(city.revision())
  db.cities.remove(id)
  _ = db.answers.remove_range(:under(id))
}

// A manager books rooms by the choices that they saw, so this is refused if one has just changed.
export mutation lock(_manager: Staff, edit db: State, edit tx: Tx, id: Text, seen: Seen<Choices>) {
  claim succeeds
    == (old db.cities.row(id)?.stage == :open and seen.value == (old db).current_choices(id))
  claim if succeeds { only_stage_changed(old db, db, id, :locked) }
  claim if succeeds and db.cities.row(id) is some(now) {
    every person: Text { now.cast_choices().get(person) == seen.value.get(person) }
  }

  city = access.city(db, id)
  if city.stage != :open { fail calls.invalid("{city.stay.city} is already locked.") }
  seen.check_unchanged(
    db.current_choices(id),
    "Someone's choice has just changed. Look again before you lock.",
  )
  (choices, off_tour) = (db.choices_to_lock(id), db.off_tour())
  db.cities.put(id, City { ..city, stage: :locked, choices, off_tour }.noting(:locked, tx))
}

// Puts the city's charges on everyone's running bill.
export mutation bill(_manager: Staff, edit db: State, edit tx: Tx, id: Text, revision: Seen<Int>) {
  claim succeeds
    == (old db.cities.row(id) is some(was)
      and was.stage == :locked
      and was.rooms.size > 0
      and revision.value == was.revision())
  claim if succeeds { only_stage_changed(old db, db, id, :billed) }

  city = access.city_to_room(db, id)
  revision.check_unchanged(city.revision())
  if city.rooms.is_empty() {
    fail calls.invalid("Assign the rooms before you bill {city.stay.city}.")
  }

  db.cities.put(id, City { ..city, stage: :billed }.noting(:billed, tx))
}

// Takes the charges off again, so that the price or the rooms can be corrected. Choices stay
// locked.
export mutation reopen(
  _manager: Staff,
  edit db: State,
  edit tx: Tx,
  id: Text,
  revision: Seen<Int>,
) {
  claim succeeds
    == (old db.cities.row(id) is some(was)
      and was.stage == :billed
      and revision.value == was.revision())
  claim if succeeds { only_stage_changed(old db, db, id, :locked) }

  city = access.city(db, id)
  if city.stage != :billed { fail calls.invalid("{city.stay.city} hasn't been billed.") }
  revision.check_unchanged(city.revision())
  db.cities.put(id, City { ..city, stage: :locked }.noting(:reopened, tx))
}

// The city is now at this stage, with the price, nights and rooms that it had. No other is touched.
spec fn only_stage_changed(before: State, after: State, id: Text, stage: Stage) -> Bool {
  before.cities.row(id) is some(was)
    and after.cities.row(id) is some(now)
    and now.stage == stage
    and now.stay == was.stay
    and now.rooms == was.rooms
    and after.cities.differs_only_at(before.cities, id)
}
