// The books go by names, so no two people in the company may have the same one.
import unicode
import server/members { Members }
import ../share/rooms
import ./access
import ./ledger
import ./state { State }

// Performers see this too, so it doesn't say why a withdrawn invitation still holds a name.
pub const refusal = "Someone else in the company has that name."

// Whether anyone but this person holds the name.
pub fn is_taken(db: State, accounts: Members, name: Str, id: Str) -> Bool {
  claim result == any other: Text {
    other != id
      and db.names.row(other) is some(theirs)
      and are_alike(theirs, name)
      and holds_name(db, accounts, other)
  }

  db.names.all().to_list().any(((other, theirs)) => {
    other != id and are_alike(theirs, name) and holds_name(db, accounts, other)
  })
}

// Withdrawing an invitation removes its account. That frees its name, unless it's in the books.
fn holds_name(db: State, accounts: Members, id: Str) -> Bool {
  accounts.get(id) is not none or is_in_books(db, id)
}

// Whether a withdrawal freed their name, and someone else has since taken it.
pub fn has_lost_name(db: State, accounts: Members, id: Str) -> Bool {
  name = db.names.get(id) else return false
  not holds_name(db, accounts, id) and is_taken(db, accounts, name, id)
}

// Capitals and surrounding spaces make no difference.
pub fn are_alike(one: Str, other: Str) -> Bool { unicode.name_key(one) == unicode.name_key(other) }

pub fn is_in_books(db: State, id: Str) -> Bool {
  claim if db.names.row(id) is not none { result == ledger.is_in_the_books(db, id) }

  db.is_touring(id) or has_payment(db, id) or has_bed(db, id)
}

fn has_payment(db: State, id: Str) -> Bool {
  claim result == (access.rows_under(db, id).size > 0)

  db.payments.count_under(id) > 0
}

fn has_bed(db: State, id: Str) -> Bool {
  claim result == any (_, city) in db.cities.entries() { rooms.beds_of(city.rooms, id) > 0 }

  db.cities.all().to_list().any(((_, city)) => rooms.everyone(city.rooms).has(id))
}
