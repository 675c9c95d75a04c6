// The rules that every change has to follow, whichever mutation made it. If one is broken, nothing
// is saved. `stet prove` shows that no mutation can break one that has a `proved require`.
part of state

pub State is saved_state.Stored {
  keeps_members = true
  keeps_jobs = true
  staff_role = Role.manager.rank()  // The lowest rank for an export that takes `Staff`.

  fn rules(before: State, after: State, edit tx: saved_state.Tx) {
    // A new table won't compile until it's listed here.
    State { names, cast, cities, answers, usual_choices, requests, payments } = after
    is_manager = tx.role >= Role.manager.rank()

    only_own_name = names.all_changes(before.names, (member_id, _, _) => member_id == tx.user_id)
    tx.guard_rule("only a manager can set someone else's name", only_own_name or is_manager)

    by_manager = cities.all_changes(before.cities, (_, _, _) => is_manager)
      and cast.all_changes(before.cast, (_, _, _) => is_manager)
      and payments.all_changes(before.payments, (_, _, _) => is_manager)
    kept_by_manager =
      tx.keeps_rule("only a manager can change the cast, a city or a payment", by_manager)
    proved require kept_by_manager

    // Answers are also removed along with their city.
    own_choices = usual_choices.all_changes(before.usual_choices, (id, _, _) => id == tx.user_id)
      and requests.all_changes(before.requests, (id, _, _) => id == tx.user_id)
      and answers.all_changes(before.answers, (key, _, answer) => {
        key.1 == tx.user_id or (answer is none and not cities.has(key.0))
      })

    kept_own_choices = tx.keeps_rule("only a performer can make their own choice", own_choices)
    proved require kept_own_choices

    in_time = answers.all_changes(before.answers, (key, _, answer) => {
      before.cities.get(key.0)?.stage == :open or (answer is none and not cities.has(key.0))
    })

    kept_in_time = tx.keeps_rule("nobody answers for a city that's locked", in_time)
    proved require kept_in_time

    lock_holds = cities.all_changes(before.cities, (id, old_city, new_city) => {
      city = new_city else return true
      if old_city is some(previous) and previous.stage != :open {
        city.stage != :open and city.choices == previous.choices
      } else {
        city.stage == :open or city.choices == before.current_choices(id)
      }
    })

    kept_lock =
      tx.keeps_rule("a city is locked for good, with the choices that people made", lock_holds)
    proved require kept_lock

    bills_hold = cities.all_changes(before.cities, (_, old_city, new_city) => {
      previous = old_city else return true
      previous.stage != :billed
        or (new_city is some(city) and city.stay == previous.stay and city.rooms == previous.rooms)
    })

    kept_bills = tx.keeps_rule("a billed city keeps its price, nights and rooms", bills_hold)
    proved require kept_bills

    only_voided = payments.all_changes(before.payments, (_, old_row, new_row) => {
      previous = old_row else return true
      row = new_row else return false
      reader = private_rows.read_as(previous.owner)
      (some(was), some(now)) = (previous.read(reader), row.read(reader)) else return false
      was.voided_by is none and now == Payment { ..was, voided_by: tx.user_id }
    })

    kept_payments = tx.keeps_rule("a payment can be voided, but not edited or erased", only_voided)
    proved require kept_payments
  }
}
