// Lemmas that take a night's charges to what each person owes.
part of split

pub proof fn one_charge_for_each_bed(charged: [Charge], list: [Room], person: Text) {
  require every bed: Bed {
    charged.count(it => it.id == person and it.bed == bed) == rooms.bed_count(list, person, bed)
  }

  claim charged.count(it => it.id == person) == rooms.beds_of(list, person)

  prove rooms.beds_of(list, person)
    == rooms.bed_count(list, person, :private_room)
      + rooms.bed_count(list, person, :shared)
      + rooms.bed_count(list, person, :odd_bed)
}

pub proof fn an_only_charge_is_the_total(charged: [Charge], person: Text) {
  require charged.count(it => it.id == person) <= 1
  claim every charge in charged {
    if charge.id == person { cents_of(charged, person) == charge.nightly.units }
  }

  claim if charged.count(it => it.id == person) == 0 { cents_of(charged, person) == 0 }

  if charged.size > 0 {
    an_only_charge_is_the_total(charged[..charged.size - 1], person)
  }
}

// Adding up person by person loses no charge, and counts none twice.
pub proof fn people_cover_the_charges(charged: [Charge], people: [Text]) {
  require every charge in charged { people.count(it => it == charge.id) == 1 }
  claim people.sum(person => cents_of(charged, person)) == charged.sum(it => it.nightly.units)

  prove every charge in charged {
    people.sum(person => if charge.id == person { charge.nightly.units } else { 0 })
      == charge.nightly.units
  }

  sum_by_rows_or_columns(
    people,
    charged,
    (person, charge) => if charge.id == person { charge.nightly.units } else { 0 },
    person => cents_of(charged, person),
    charge => charge.nightly.units,
  )
}
