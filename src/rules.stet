// The rules that every change has to follow, whichever mutation made it. If one is broken, nothing
// is saved. `stet prove` shows that no mutation can break one that has a `proved require`.
part of state

pub State is saved_state.Stored {
  keeps_members = true
  keeps_jobs = true
  staff_role = Role.manager.rank()  // The lowest rank for an export that takes `Staff`.

  fn rules(before: State, after: State, edit tx: saved_state.Tx) {
    // A new table won't compile until it's listed here.
    State { names, cast, cities, answers, usual_choices, requests, payments } = after
    is_manager = tx.role >= Role.manager.rank()

    only_own_name = names.all_changes(before.names, (member_id, _, _) => member_id == tx.user_id)
    tx.guard_rule("only a manager can set someone else's name", only_own_name or is_manager)

    // The books go by names, so changing someone's would show their bill as another person's.
    own_renaming = names.all_changes(before.names, (id, old_name, new_name) => {
      old_name is none or new_name is none or id == tx.user_id
    })

    kept_own_renaming = tx.keeps_rule("only its owner can change a name", own_renaming)
    proved require kept_own_renaming

    // Names that are already alike stay. An admin from the server's settings names themselves as
    // they're added, and isn't refused, since they may be the only one who can sign in.
    names_differ = names.all_changes(before.names, (id, old_name, new_name) => {
      name = new_name else return true
      if old_name is some(was) and naming.are_alike(was, name) { return true }
      if old_name is none and id == tx.user_id and name == first_admin_name { return true }
      names.all().to_list().all(((other, theirs)) => {
        other == id or not naming.are_alike(theirs, name) or not naming.is_in_books(after, other)
      })
    })

    kept_names_differ =
      tx.keeps_rule("nobody takes a name that someone else has in the books", names_differ)
    proved require kept_names_differ

    by_manager = cities.all_changes(before.cities, (_, _, _) => is_manager)
      and cast.all_changes(before.cast, (_, _, _) => is_manager)
      and payments.all_changes(before.payments, (_, _, _) => is_manager)
    kept_by_manager =
      tx.keeps_rule("only a manager can change the cast, a city or a payment", by_manager)
    proved require kept_by_manager

    // Answers are also removed along with their city.
    own_choices = usual_choices.all_changes(before.usual_choices, (id, _, _) => id == tx.user_id)
      and requests.all_changes(before.requests, (id, _, _) => id == tx.user_id)
      and answers.all_changes(before.answers, (key, _, answer) => {
        key.1 == tx.user_id or (answer is none and not cities.has(key.0))
      })

    kept_own_choices = tx.keeps_rule("only a performer can make their own choice", own_choices)
    proved require kept_own_choices

    in_time = answers.all_changes(before.answers, (key, _, answer) => {
      before.cities.get(key.0)?.stage == :open or (answer is none and not cities.has(key.0))
    })

    kept_in_time = tx.keeps_rule("nobody answers for a city that's locked", in_time)
    proved require kept_in_time

    // A manager says who is on tour, so that mustn't affect who pays for privacy.
    privacy_holds = cities.all_changes(before.cities, (id, old_city, new_city) => {
      city = new_city else return true
      if city.stage == :open or (old_city?.stage else :open) != :open { return true }
      before.names.all().keys().all(person => {
        (city.choices.get(person) == :private_room)
          == (before.own_choice(id, person) == :private_room)
      })
    })

    kept_privacy = tx.keeps_rule("a lock gives privacy to all who asked for it", privacy_holds)
    proved require kept_privacy

    lock_holds = cities.all_changes(before.cities, (id, old_city, new_city) => {
      city = new_city else return true
      if old_city is some(previous) and previous.stage != :open {
        city.stage != :open
          and city.choices == previous.choices
          and city.off_tour == previous.off_tour
      } else {
        city.stage == :open
          or (city.choices == before.choices_to_lock(id) and city.off_tour == before.off_tour())
      }
    })

    kept_lock =
      tx.keeps_rule("a city is locked for good, with the choices that people made", lock_holds)
    proved require kept_lock

    // A lock is for good, so this leaves an open city with no rooms.
    roomed_after_lock = cities.all_changes(before.cities, (_, old_city, new_city) => {
      city = new_city else return true
      previous = old_city else return city.rooms.is_empty()
      previous.stage != :open or city.rooms == previous.rooms
    })

    kept_roomed_after_lock =
      tx.keeps_rule("rooms are only saved in a city that's already locked", roomed_after_lock)
    proved require kept_roomed_after_lock

    billed_with_rooms = cities.all_changes(before.cities, (_, _, new_city) => {
      city = new_city else return true
      city.stage != :billed or not city.rooms.is_empty()
    })

    kept_billed_with_rooms =
      tx.keeps_rule("a city is only billed once it has rooms", billed_with_rooms)
    proved require kept_billed_with_rooms

    bills_hold = cities.all_changes(before.cities, (_, old_city, new_city) => {
      previous = old_city else return true
      previous.stage != :billed
        or (new_city is some(city) and city.stay == previous.stay and city.rooms == previous.rooms)
    })

    kept_bills = tx.keeps_rule("a billed city keeps its price, nights and rooms", bills_hold)
    proved require kept_bills

    // A guest's dates and charge follow from the rooms and the stay, so correcting a city and then
    // correcting it back leaves them as they were.
    rooms_outlast = cities.all_changes(before.cities, (_, old_city, new_city) => {
      (some(previous), some(city)) = (old_city, new_city) else return true
      city.stay == previous.stay or city.rooms == previous.rooms
    })

    kept_rooms_outlast =
      tx.keeps_rule("correcting a city leaves its rooms and guests' dates alone", rooms_outlast)
    proved require kept_rooms_outlast

    // A city's revision is the size of its history, so a change that added no line could be billed
    // or deleted from a screen that hadn't shown it.
    is_noted = cities.all_changes(before.cities, (_, old_city, new_city) => {
      city = new_city else return true
      earlier = old_city?.history else []
      city.history.size > earlier.size
        and city.history[..earlier.size] == earlier
        and city.history[earlier.size..].all(event => event.by == tx.user_id)
    })

    kept_noted = tx.keeps_rule("each change to a city is added to its history", is_noted)
    proved require kept_noted

    // People may have paid for it. The rule above keeps its history.
    stays_on_record = cities.all_changes(before.cities, (_, old_city, new_city) => {
      previous = old_city else return true
      not previous.was_billed() or (new_city is some(city) and city.was_billed())
    })

    kept_on_record =
      tx.keeps_rule("a city that has ever been billed stays on record", stays_on_record)
    proved require kept_on_record

    only_voided = payments.all_changes(before.payments, (_, old_row, new_row) => {
      previous = old_row else return true
      row = new_row else return false
      reader = private_rows.read_as(previous.owner)
      (some(was), some(now)) = (previous.read(reader), row.read(reader)) else return false
      was.voided_by is none and now == Payment { ..was, voided_by: tx.user_id }
    })

    kept_payments = tx.keeps_rule("a payment can be voided, but not edited or erased", only_voided)
    proved require kept_payments

    // Rows are found by their keys, and shown to their owners. A row that's edited keeps its owner.
    under_owner = requests.all_changes(before.requests, (id, _, new_row) => {
      row = new_row else return true
      row.owner == id
    })
      and payments.all_changes(before.payments, (key, old_row, new_row) => {
        old_row is not none or new_row?.owner == key.0
      })

    kept_under_owner =
      tx.keeps_rule("a payment or a request is saved under its owner's id", under_owner)
    proved require kept_under_owner

    // A bill numbers its payments by their places, so with a gap the wrong one would be voided.
    begins_right = payments.all_changes(before.payments, (key, old_row, new_row) => {
      (none, some(row)) = (old_row, new_row) else return true
      payment = row.read(private_rows.read_as(row.owner)) else return false
      0 <= key.1 < payments.count_under(key.0)
        and payment.recorded_by == tx.user_id
        and payment.voided_by is none
    })

    kept_begins_right = tx.keeps_rule(
      "a new payment takes the next number, names who recorded it, and isn't void",
      begins_right,
    )
    proved require kept_begins_right
  }

  // The books list people by their names, so a bill with no name would drop out of them. A release
  // also tests these on the rows that it starts with.
  fn invariants(before: State, after: State, edit checks: saved_state.Checks) {
    State { names, cities, payments, .. } = after

    names_stay = names.all_changes(before.names, (id, _, _) => names.has(id))
    kept_names = checks.keeps_rule("a name is never removed", names_stay)
    proved require kept_names

    guests_are_named = cities.all_new_values(
      before.cities,
      city => rooms.everyone(city.rooms),
      ids => after.has_names_for(ids),
    )
    kept_guests = checks.keeps_rule("everyone who has a bed has a name", guests_are_named)
    proved require kept_guests

    payers_are_named = payments.all_changes(before.payments, (key, old_row, _) => {
      old_row is not none or names.has(key.0)
    })

    kept_payers = checks.keeps_rule("everyone who has a payment has a name", payers_are_named)
    proved require kept_payers
  }
}

fn State.has_names_for(self, ids: [Text]) -> Bool { ids.all(id => @names.has(id)) }

// That invariant is just what the claim about the books' total rests on.
pub proof fn names_cover_beds(db: State, list: [Room]) {
  claim db.has_names_for(rooms.everyone(list)) == db.are_guests_named(list)
}

pub spec fn State.are_guests_named(self, list: [Room]) -> Bool {
  every id: Text {
    if rooms.beds_of(list, id) > 0 { @names.row(id) is not none }
  }
}
