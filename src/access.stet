// Who may see what. Queries and mutations get their rows from these functions, and don't test the
// user themselves. An export that takes `Staff` is only for managers.
import calls
import server/backend { Staff, User }
import server/private_rows { Private }
import ./roles { Role }
import ./state { City, Payment, State }

pub fn is_manager(user: User) -> Bool { user.role >= Role.manager.rank() }

// ## Cities
// Everyone in the company may see every city.

// This gives them with their ids, in the tour's order.
pub fn tour(db: State) -> List<(Text, City)> {
  claim is_permutation(result, db.cities.entries())

  db.cities.all().to_list().sorted_by(((_, city)) => city.stay.check_in.day_number())
}

pub fn city(db: State, id: Str) -> City {
  db.cities.get(id) else fail calls.not_found("That city isn't on the tour any more.")
}

pub fn city_to_choose_in(db: State, user_id: Str, id: Str) -> City {
  // The rules would all hold if every choice were refused, so this says just when one is taken.
  claim succeeds == (db.cities.row(id)?.stage == :open and db.cast.row(user_id) == true)

  found = city(db, id)
  if found.stage != :open {
    fail calls.forbidden("{found.stay.city} is locked, so choices there can't be changed.")
  }

  if not db.is_touring(user_id) {
    fail calls.forbidden("You aren't on tour, so you have no bed to choose.")
  }

  found
}

pub fn city_to_change(db: State, id: Str) -> City {
  found = city(db, id)
  if found.stage == :billed {
    fail calls.invalid("{found.stay.city} is on people's bills. Reopen it to make a correction.")
  }

  found
}

pub fn city_to_delete(db: State, id: Str) -> City {
  found = city_to_change(db, id)
  if found.was_billed() {
    fail calls.invalid(
      "{found.stay.city} has been billed, so it stays on record. To cancel it, save it with nobody in a room."
    )
  }

  found
}

// Rooms are entered once the choices are final.
pub fn city_to_room(db: State, id: Str) -> City {
  found = city_to_change(db, id)
  if found.stage == :open {
    fail calls.invalid("Lock {found.stay.city} first, so that nobody's choice can change.")
  }

  found
}

// ## Private rows
// A claim in main.stet says that these two functions are an export's only ways to look inside one.

pub fn read_own<T>(user: User, stored: Private<T>) -> read T? {
  from stored

  claim if result is not none { stored.owner == user.id }

  stored.read(private_rows.read_as(user.id))
}

// Only a manager's call is given a `Staff`.
pub fn read_as_manager<T>(_manager: Staff, stored: Private<T>) -> read T? {
  from stored

  stored.read(private_rows.read_as(stored.owner))
}

pub fn own_request(db: State, user: User) -> Text? {
  stored = try db.requests.get(user.id)
  read_own(user, stored)?.wanted_id
}

pub fn request_of(db: State, manager: Staff, id: Str) -> Text? {
  stored = try db.requests.get(id)
  read_as_manager(manager, stored)?.wanted_id
}

// Payments are given in the order that they were recorded.
pub fn own_payments(db: State, user: User) -> List<Payment> {
  claim are_payments_of(result, db, user.id)

  payment_rows(db, user.id).map(((_, stored)) => {
    copy (read_own(user, stored) else panic("a payment is saved under its owner's id"))
  })
}

pub fn payments_of(db: State, manager: Staff, id: Str) -> List<Payment> {
  claim succeeds == (db.names.row(id) is not none)
  claim if succeeds {
    are_payments_of(result, db, id) and result.size == db.payments.count_in(:under(id))
  }

  if not db.names.has(id) { fail calls.not_found("That person isn't in the company.") }
  payment_rows(db, id).map(((_, stored)) => {
    copy (read_as_manager(manager, stored) else panic("a manager can read every row"))
  })
}

fn payment_rows(db: State, id: Str) -> List<((Text, Int), Private<Payment>)> {
  claim identical(result, rows_under(db, id)) and result.size == db.payments.count_in(:under(id))

  found = db.payments.all().under(id).to_list()
  spec wanted = rows_under(db, id)
  prove every row in found {
    row.0.0 == id and identical(db.payments.row(row.0), some(row.1))
  }

  prove every row in wanted {
    row.0.0 == id and identical(db.payments.row(row.0), some(row.1))
  }

  prove every row in found {
    any other in wanted { identical(row, other) }
  }

  prove every row in wanted {
    any other in found { identical(row, other) }
  }

  prove found.strictly_sorted((a, b) => a.0.1 < b.0.1)
  prove wanted.strictly_sorted((a, b) => a.0.1 < b.0.1)
  proof same_members_sorted(found, wanted, (a, b) => a.0.1 < b.0.1)
  found
}

// Only claims use these, so they show a payment to nobody.

pub spec fn rows_under(db: State, id: Text) -> [((Text, Int), Private<Payment>)] {
  db.payments.entries().filter(((key, _)) => key.0 == id)
}

pub spec fn are_payments_of(payments: [Payment], db: State, id: Text) -> Bool {
  rows = rows_under(db, id)
  payments.size == rows.size and every at, payment in payments { contents(rows[at].1) == payment }
}

pub spec fn contents<T>(stored: Private<T>) -> T? {
  stored.read(private_rows.read_as(stored.owner))
}
