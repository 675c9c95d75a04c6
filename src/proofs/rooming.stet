// Proofs about the rooms that a manager is offered.
part of rooming

// Whoever a city's screen names for the lucky room, to anyone, is just the sharer whom a manager's
// offered rooms leave alone. Nothing calls this, since it's only here to be proved.
pub fn screens_agree(
  user: User,
  manager: Staff,
  db: State,
  accounts: Members,
  id: Text,
  person: Text,
) -> ProofOnly<Bool> fails nothing {
  claim result

  offered = sheet_for(manager, db, accounts, id) catch _ { return proof_only(true) }
  page = tour.city(user, db, id) catch _ { return proof_only(false) }
  proof_only(
    (page.lucky_next == person)
      == (page.choices.get(person) == :sharing and is_alone(offered.suggested, person))
  )
}

proof fn staying_by_choice(staying: [Text], expected: Choices, city: City) {
  require every id, chosen in expected { city.choices.get(id) == chosen }
  require identical(staying, expected.keys().filter(id => expected.get(id) != :no_bed))
  claim every person: Text {
    staying.count(it => it == person) == Int(expected.get(person) is some(:sharing | :private_room))
  }

  claim identical(suggestion.sharers_among(staying, city), choice.sharers(expected))

  ids = expected.keys()
  prove every person: Text { ids.count(it => it == person) == Int(expected.has(person)) }

  counting.two_filters_are_one(
    ids,
    id => expected.get(id) != :no_bed,
    id => city.choices.get(id) != :private_room,
    id => expected.get(id) == :sharing,
  )
}
