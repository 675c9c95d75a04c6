// Proofs about the rooms that a manager is offered.
part of rooming

// Whoever a city's screen names for the lucky room, to anyone, is just the sharer whom a manager's
// offered rooms leave alone. Nothing calls this, since it's only here to be proved.
pub fn screens_agree(
  user: User,
  manager: Staff,
  db: State,
  id: Text,
  person: Text,
) -> ProofOnly<Bool> fails nothing {
  claim result

  offered = sheet(manager, db, id) catch _ { return proof_only(true) }
  page = tour.city(user, db, id) catch _ { return proof_only(false) }
  proof_only(
    (page.lucky_next == person)
      == (page.choices.get(person) == :sharing and suggestion.is_alone(offered.suggested, person))
  )
}

proof fn staying_by_choice(staying: [Text], city: City) {
  require identical(
    staying,
    city.cast_choices().keys().filter(id => city.cast_choices().get(id) != :no_bed),
  )
  claim every person: Text {
    staying.count(it => it == person)
      == Int(city.cast_choices().get(person) is some(:sharing | :private_room))
  }

  claim identical(suggestion.sharers_among(staying, city), choice.sharers(city.cast_choices()))

  ids = city.cast_choices().keys()
  prove every person: Text {
    ids.count(it => it == person) == Int(city.cast_choices().has(person))
  }

  counting.two_filters_are_one(
    ids,
    id => city.cast_choices().get(id) != :no_bed,
    id => city.choices.get(id) != :private_room,
    id => city.cast_choices().get(id) == :sharing,
  )
}
