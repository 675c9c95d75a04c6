// The books go by names, so no two people in the company may have the same one.
import unicode
import ../share/rooms
import ./access
import ./ledger
import ./state { State }

// Capitals and surrounding spaces make no difference.
pub fn are_alike(one: Str, other: Str) -> Bool { unicode.name_key(one) == unicode.name_key(other) }

pub fn is_in_books(db: State, id: Str) -> Bool {
  claim if db.names.row(id) is not none { result == ledger.is_in_the_books(db, id) }

  db.is_touring(id) or has_payment(db, id) or has_bed(db, id)
}

fn has_payment(db: State, id: Str) -> Bool {
  claim result == (access.rows_under(db, id).size > 0)

  db.payments.count_under(id) > 0
}

fn has_bed(db: State, id: Str) -> Bool {
  claim result == any (_, city) in db.cities.entries() { rooms.beds_of(city.rooms, id) > 0 }

  db.cities.all().to_list().any(((_, city)) => rooms.everyone(city.rooms).has(id))
}
