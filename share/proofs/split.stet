// Lemmas that take a city's charges to what each person owes.
part of split

pub proof fn an_only_charge_is_the_total(charged: [Charge], person: Text) {
  require charged.count(it => it.sleeper.id == person) <= 1
  claim every charge in charged {
    if charge.sleeper.id == person { cents_of(charged, person) == charge.amount.units }
  }

  claim if charged.count(it => it.sleeper.id == person) == 0 { cents_of(charged, person) == 0 }

  if charged.size > 0 {
    an_only_charge_is_the_total(charged[..charged.size - 1], person)
  }
}

// Adding up person by person loses no charge, and counts none twice.
pub proof fn people_cover_the_charges(charged: [Charge], people: [Text]) {
  require every charge in charged { people.count(it => it == charge.sleeper.id) == 1 }
  claim people.sum(person => cents_of(charged, person)) == charged.sum(it => it.amount.units)

  prove every charge in charged {
    people.sum(person => if charge.sleeper.id == person { charge.amount.units } else { 0 })
      == charge.amount.units
  }

  sum_by_rows_or_columns(
    people,
    charged,
    (person, charge) => if charge.sleeper.id == person { charge.amount.units } else { 0 },
    person => cents_of(charged, person),
    charge => charge.amount.units,
  )
}
