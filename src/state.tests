// These tests break each rule in `State.rules` on purpose. The mutations never do, so nothing else
// would notice if a rule were weakened or removed.
import ../share/dates { Dates }
import ../share/money { Amount }
import ../share/rooms { private, shared, tulsa }
import ./helpers/company { day, stay_in }

// Ann usually pays for privacy, and Bo hasn't said.
fn sample_state() -> State {
  var sample = State {}
  for id in ["ann", "bo"] {
    sample.names.insert(id, "Performer")
    sample.cast.insert(id, true)
  }

  sample.usual_choices.insert("ann", :private_room)
  sample.cities.insert("open", City { stay: stay_in("Omaha") })
  sample.cities.insert("locked", locked_with(:private_room))
  sample.cities.insert("billed", billed_city())
  sample.cities.insert("noted", noted(City { stay: stay_in("Omaha") }, by: "moe"))
  sample.payments.insert(("ann", 0), paid(80.00))
  sample.payments.insert(("ann", 1), paid(80.00, voided_by: "max"))
  sample
}

fn paid(amount: Amount, voided_by: Text? = none, payer: Str = "ann") -> Private<Payment> {
  transfer = Transfer { kind: :payment, amount, date: day("2027-02-20"), note: "" }
  Private(payer, Payment { transfer, recorded_by: "max", voided_by })
}

fn billed_city() -> City {
  City { ..locked_with(:private_room), stage: :billed, rooms: [private("ann")] }
}

fn locked_with(anns_choice: Choice) -> City {
  var choices = Choices()
  choices["ann"] = anns_choice
  choices["bo"] = :sharing
  City { stay: stay_in("Omaha"), stage: :locked, choices }
}

fn noted(take city: City, by: Text = "max", deed: Deed = :added) -> City {
  city.history.push(Event { deed, by, at: Moment.epoch() })
  city
}

// Returns the first rule that this user would break by this edit to the sample. A test names the
// rule that it expects, since another might refuse the same edit and hide that this one is gone.
fn broken(user_id: Str, role: Role, make_edit: fn(edit State)) -> Text? {
  broken_from(sample_state(), user_id, role, make_edit)
}

fn broken_from(before: State, user_id: Str, role: Role, make_edit: fn(edit State)) -> Text? {
  var after = copy before, tx = saved_state.fake_tx(user_id, Moment.epoch(), role.rank())
  make_edit(edit after)
  saved_state.run_rules(before, after, edit tx)
  tx.broken_rule.map(error => "{error.text()}")
}

fn is_allowed(user_id: Str, role: Role, make_edit: fn(edit State)) -> Bool {
  broken(user_id, role, make_edit) is none
}

test "only a manager can set someone else's name" {
  rule = "only a manager can set someone else's name"
  expect is_allowed("ann", :performer, db => db.names.put("ann", "Ann"))
  expect broken("bo", :performer, db => db.names.put("ann", "Ann")) == rule
  expect is_allowed("bo", :manager, db => db.names.put("cy", "Cy"))
}

test "only its owner can change a name" {
  rule = "only its owner can change a name"
  expect broken("max", :admin, db => db.names.put("ann", "Bo")) == rule
}

test "nobody takes a name that someone else has in the books" {
  rule = "nobody takes a name that someone else has in the books"
  var before = sample_state()
  before.names.put("cy", "Admin")
  expect broken_from(before, "bo", :performer, db => db.names.put("bo", "Admin")) is none
  match each("on tour", "a payment", "a bed") {
    "on tour" => before.cast.put("cy", true)
    "a payment" => before.payments.put(("cy", 0), paid(5.00, voided_by: "max", payer: "cy"))
    else => before.cities.put("locked", City { ..locked_with(:sharing), rooms: [shared(["cy"])] })
  }

  expect broken_from(before, "bo", :admin, db => db.names.put("bo", " aDMIN ")) == rule
  expect broken_from(before, "bo", :admin, db => db.names.put("bo", "Admin")) == rule
  expect broken_from(before, "max", :admin, db => db.names.put("di", "Admin")) == rule
  expect broken_from(before, "di", :performer, db => db.names.put("di", "Performer")) == rule

  // An admin who is being added may, and so may someone whose name was already alike.
  expect broken_from(before, "max", :admin, db => db.names.put("max", "Admin")) is none
  expect is_allowed("bo", :performer, db => db.names.put("bo", "PERFORMER"))
}

test "only a manager can change the cast, a city or a payment" {
  rule = "only a manager can change the cast, a city or a payment"
  expect is_allowed("max", :manager, db => db.payments.put(("ann", 2), paid(5.00)))
  expect broken("ann", :performer, db => db.payments.put(("ann", 2), paid(5.00))) == rule
  expect broken("ann", :performer, db => db.cast.put("ann", false)) == rule
  expect is_allowed("max", :manager, db => db.cities.remove("open"))
  expect broken("ann", :performer, db => db.cities.remove("open")) == rule
  expect broken("ann", :performer, db => db.cities.put("new", City { stay: stay_in("Reno") }))
    == rule
}

test "only a performer can make their own choice" {
  rule = "only a performer can make their own choice"
  expect is_allowed("ann", :performer, db => db.answers.put(("open", "ann"), :sharing))
  expect is_allowed("ann", :performer, db => db.usual_choices.remove("ann"))
  expect broken("max", :admin, db => db.answers.put(("open", "ann"), :sharing)) == rule
  expect broken("max", :admin, db => db.usual_choices.remove("ann")) == rule
  request = Private("ann", Request { wanted_id: "bo" })
  expect is_allowed("ann", :performer, db => db.requests.put("ann", request))
  expect broken("bo", :admin, db => db.requests.put("ann", request)) == rule
}

test "nobody answers for a city that's locked" {
  rule = "nobody answers for a city that's locked"
  expect broken("ann", :performer, db => db.answers.put(("locked", "ann"), :sharing)) == rule
}

test "a lock gives privacy to all who asked for it" {
  rule = "a lock gives privacy to all who asked for it"
  var before = sample_state()
  before.cast.put("ann", each(true, false))
  var locked = locked_with(:sharing)
  if each(true, false) { _ = locked.choices.swap_remove("ann") }
  id = each("open", "new")
  expect broken_from(before, "max", :admin, db => db.cities.put(id, locked)) == rule
}

test "a city is locked for good, with the choices that people made" {
  rule = "a city is locked for good, with the choices that people made"
  expect is_allowed("max", :admin, db => db.cities.put("open", noted(locked_with(:private_room))))
  expect broken("max", :admin, db => db.cities.put("locked", locked_with(:sharing))) == rule

  var bo_left_out = locked_with(:private_room)
  bo_left_out.choices["bo"] = :no_bed
  id = each("open", "locked", "new")
  expect broken("max", :admin, db => db.cities.put(id, bo_left_out)) == rule

  unlocked = City { ..locked_with(:private_room), stage: :open }
  expect broken("max", :admin, db => db.cities.put("locked", unlocked)) == rule
}

test "a lock keeps the choice of someone who is off tour, and doesn't count them in the cast" {
  rule = "a city is locked for good, with the choices that people made"
  var before = sample_state()
  before.cast.put("ann", false)
  locked = noted(City { ..locked_with(:private_room), off_tour: ["ann"] })
  expect broken_from(before, "max", :admin, db => db.cities.put("open", locked)) is none

  changed = City { ..locked, off_tour: each([], ["ann", "bo"]) }
  expect broken_from(before, "max", :admin, db => db.cities.put("open", changed)) == rule
  expect broken_from(before, "max", :admin, db => db.cities.put("locked", locked)) == rule
}

test "rooms are only saved in a city that's already locked" {
  rule = "rooms are only saved in a city that's already locked"
  list: List<Room> = [private("ann")]
  with_rooms = City { ..locked_with(:private_room), rooms: list }
  expect is_allowed("max", :admin, db => db.cities.put("locked", noted(with_rooms)))

  id = each("open", "new")
  expect broken("max", :admin, db => db.cities.put(id, with_rooms)) == rule
  expect broken("max", :admin, db => db.cities.put(id, City { ..with_rooms, stage: :open })) == rule
}

test "a city is only billed once it has rooms" {
  rule = "a city is only billed once it has rooms"
  expect is_allowed("max", :admin, db => db.cities.put("locked", noted(billed_city())))

  without_rooms = City { ..billed_city(), rooms: [] }
  id = each("open", "locked", "billed", "new")
  expect broken("max", :admin, db => db.cities.put(id, without_rooms)) == rule
}

test "a billed city keeps its price, nights and rooms" {
  rule = "a billed city keeps its price, nights and rooms"
  billed = billed_city()
  reopened = noted(City { ..billed, stage: :locked }, deed: :reopened)
  expect is_allowed("max", :admin, db => db.cities.put("billed", reopened))

  expect broken("max", :admin, db => db.cities.remove("billed")) == rule

  leaving_early = rooms.Guest { id: "ann", dates: Dates { check_out: day("2027-03-10") } }
  changed = each(
    City { ..billed, stage: :locked, rooms: [] },
    City { ..billed, rooms: [shared(["bo"])] },
    City { ..billed, rooms: [Room { ..private("ann"), guests: [leaving_early] }] },
    City { ..billed, stay: stay_in("Omaha", price: 1.00) },
    City { ..billed, stay: stay_in("Omaha", nights: 1) },
  )
  expect broken("max", :admin, db => db.cities.put("billed", changed)) == rule
}

test "correcting a city leaves its rooms and guests' dates alone" {
  rule = "correcting a city leaves its rooms and guests' dates alone"
  var before = sample_state()
  was = City { ..locked_with(:sharing), stay: tulsa(), rooms: [shared(["ann", "bo:-3"])] }
  before.cities.put("locked", was)
  shortened = noted(City { ..was, stay: tulsa(nights: 3) })
  expect broken_from(before, "max", :admin, db => db.cities.put("locked", shortened)) is none

  forgetful = City { ..shortened, rooms: [shared(["ann", "bo"])] }
  expect broken_from(before, "max", :admin, db => db.cities.put("locked", forgetful)) == rule
}

test "each change to a city is added to its history" {
  rule = "each change to a city is added to its history"
  blank = City { stay: stay_in("Omaha", price: 120.00) }
  repriced = noted(blank, by: "moe")
  expect is_allowed("max", :admin, db => db.cities.put("noted", noted(repriced)))
  expect broken("max", :admin, db => db.cities.put("new", blank)) == rule

  // These add no line, erase one, rewrite one, and sign one with someone else's id.
  changed = each(repriced, blank, noted(noted(blank)), noted(repriced, by: "moe"))
  expect broken("max", :admin, db => db.cities.put("noted", changed)) == rule
}

test "a city that has ever been billed stays on record" {
  rule = "a city that has ever been billed stays on record"
  var before = sample_state()
  before.cities.put("reopened", noted(locked_with(:private_room), deed: each(:billed, :reopened)))
  expect broken_from(before, "max", :admin, db => db.cities.remove("reopened")) == rule
  expect broken_from(before, "max", :admin, db => db.cities.remove("locked")) is none

  // This would leave no sign that it had been billed.
  unmarked = noted(City { ..billed_city(), stage: :locked })
  expect broken("max", :admin, db => db.cities.put("billed", unmarked)) == rule
}

test "a payment can be voided, but not edited or erased" {
  rule = "a payment can be voided, but not edited or erased"
  expect is_allowed("max", :admin, db => db.payments.put(("ann", 0), paid(80.00, voided_by: "max")))
  expect broken("max", :admin, db => db.payments.remove(("ann", 0))) == rule
  expect broken("max", :admin, db => db.payments.put(("ann", 1), paid(80.00))) == rule

  edited = each(paid(8.00), paid(8.00, voided_by: "max"), paid(80.00, payer: "bo"))
  expect broken("max", :admin, db => db.payments.put(("ann", 0), edited)) == rule
}

test "a payment or a request is saved under its owner's id" {
  rule = "a payment or a request is saved under its owner's id"
  expect is_allowed("max", :admin, db => db.payments.put(("bo", 0), paid(5.00, payer: "bo")))
  expect broken("max", :admin, db => db.payments.put(("bo", 0), paid(5.00, payer: "ann"))) == rule

  request = Private("bo", Request { wanted_id: "cy" })
  expect broken("ann", :performer, db => db.requests.put("ann", request)) == rule
}

test "a new payment takes the next number, names who recorded it, and isn't void" {
  rule = "a new payment takes the next number, names who recorded it, and isn't void"
  expect broken("max", :admin, db => db.payments.put(("ann", each(-1, 3)), paid(5.00))) == rule
  expect broken("moe", :admin, db => db.payments.put(("ann", 2), paid(5.00))) == rule
  expect broken("max", :admin, db => { db.payments.put(("ann", 2), paid(5.00, voided_by: "max")) })
    == rule
}

test "nobody's bill can drop out of the books for want of a name" {
  expect broken("max", :admin, db => db.names.remove("ann")) == "a name is never removed"
  expect broken("max", :admin, db => db.payments.put(("cy", 0), paid(5.00, payer: "cy")))
    == "everyone who has a payment has a name"

  with_stranger = noted(City { ..locked_with(:private_room), rooms: [shared(["bo", "cy"])] })
  expect broken("max", :admin, db => db.cities.put("locked", with_stranger))
    == "everyone who has a bed has a name"
  expect is_allowed("max", :admin, db => {
    db.names.put("cy", "Cy")
    db.cities.put("locked", with_stranger)
  })
}

test "a city can't hold rooms that charge someone twice, or against their choice" {
  choices = locked_with(:private_room).choices
  expect are_billable([private("ann"), shared(["bo"])], choices, tulsa())
  expect not are_billable([private("bo")], choices, tulsa())
  expect not are_billable([shared(["ann"])], choices, tulsa())
  expect not are_billable([shared(["bo", "ann"])], choices, tulsa())
  expect not are_billable([shared(["bo", "cy"]), shared(["bo"])], choices, tulsa())
}

test "a city can't hold a crowded room, or dates that don't fit its own" {
  expect are_billable([shared(["ann", "bo:-3", "ed:3-"])], Choices(), tulsa())
  expect not are_billable([shared(["ann", "bo:-3", "ed:2-"])], Choices(), tulsa())
  expect not are_billable([shared([each("bo:-6", "bo:3-3")])], Choices(), tulsa())
  expect are_billable([shared([each("bo:1-", "bo:-5")])], Choices(), tulsa())
}
