// A manager's books, which have everyone's bill and the payments against it.
import calls { Seen }
import server/backend { Staff, Tx }
import server/private_rows { Private }
import ../share/rooms
import ../share/split { Charge }
import ../share/transfer { Transfer }
import ./access
import ./bills { Statement, Totals }
import ./naming
import ./state { City, Payment, State }

pub data Account { key id: Text, name: Text, is_touring: Bool, totals: Totals }

// Someone who isn't on tour is listed if they've ever had a bed or made a payment.
export query accounts(manager: Staff, db: State) -> List<Account> {
  claim succeeds and every account in result { bills.are_totals_of(account.totals, db, account.id) }
  claim succeeds and every id: Text {
    result.count(it => it.id == id) == Int(is_in_the_books(db, id))
  }

  // The books add up to what the billed cities' rooms cost. `State.invariants` keeps the condition.
  claim if succeeds and every (_, city) in db.cities.entries() { db.are_guests_named(city.rooms) } {
    result.sum(it => it.totals.billed.units)
      == bills.hotel_cents_over(db.cities.entries(), is_billed: true)
  }

  tour = access.tour(db)
  splits = bills.splits_of(tour)
  people = db.names.all().keys()
  var listed = List<Account>()
  for at, id in people {
    invariant every person: Text {
      listed.count(it => it.id == person)
        == if is_in_the_books(db, person) { people[..at].count(it => it == person) } else { 0 }
    }

    invariant listed.sum(it => it.totals.billed.units)
      == people[..at].sum(person => bills.cents_over(db.cities.entries(), person, is_billed: true))

    if account_of(db, manager, tour, splits, id) is some(account) { listed.push(account) }
  }

  prove every id: Text {
    people.count(it => it == id) == Int(db.names.row(id) is not none)
  }

  prove if every (_, city) in db.cities.entries() { db.are_guests_named(city.rooms) } {
    people.sum(person => bills.cents_over(db.cities.entries(), person, is_billed: true))
      == bills.hotel_cents_over(db.cities.entries(), is_billed: true)
  } by {
    bills.the_tour_adds_up(db.cities.entries(), people, true)
  }

  listed
}

fn account_of(
  db: State,
  manager: Staff,
  tour: [(Text, City)],
  splits: [List<Charge>],
  id: Text,
) -> Account? {
  proved require bills.are_splits_of(splits, tour)
  proved require is_permutation(tour, db.cities.entries()) and db.names.row(id) is not none
  claim succeeds and (result is not none) == is_in_the_books(db, id)
  claim succeeds
    and if result is some(account) {
      account.id == id and bills.are_totals_of(account.totals, db, id)
    } else {
      bills.cents_over(db.cities.entries(), id, is_billed: true) == 0
    }

  bill = bills.statement(db, tour, splits, id, access.payments_of(db, manager, id))
  is_touring = db.is_touring(id)
  if not is_touring and bill.lines.is_empty() and bill.payments.is_empty() { return none }
  Account { id, name: bill.name, is_touring, totals: bill.totals }
}

pub spec fn is_in_the_books(db: State, id: Text) -> Bool {
  db.names.row(id) is not none
    and (db.cast.row(id) == true
      or access.rows_under(db, id).size > 0
      or any (_, city) in db.cities.entries() { rooms.beds_of(city.rooms, id) > 0 })
}

export query statement(manager: Staff, db: State, id: Text) -> Statement {
  claim succeeds == (db.names.row(id) is not none)
  claim if succeeds {
    result.id == id
      and bills.are_totals_of(result.totals, db, id)
      and bills.are_lines_of(result.lines, access.tour(db), id)
  }

  tour = access.tour(db)
  bills.statement(db, tour, bills.splits_of(tour), id, access.payments_of(db, manager, id))
}

// `seen_count` is how many payments they were shown, so that two managers don't both enter one.
export mutation record(
  manager: Staff,
  edit db: State,
  edit tx: Tx,
  id: Text,
  seen_count: Seen<Int>,
  transfer: Transfer,
) {
  // What's saved is the transfer that was entered, once, on that person's bill.
  claim succeeds
    == (old db.names.row(id) is not none
      and not naming.has_lost_name(old db, old tx.members, id)
      and seen_count.value == old db.payments.count_in(:under(id)))
  claim if succeeds {
    db.payments.row((id, seen_count.value)) is some(stored)
      and access.contents(stored)?.transfer == transfer
  }

  claim db.payments.differs_only_at(old db.payments, (id, seen_count.value))

  // A payment would bring them into the books, beside whoever has their name now.
  if naming.has_lost_name(db, tx.members, id) {
    fail calls.invalid("Their invitation was withdrawn, and someone else now has that name.")
  }

  count = access.payments_of(db, manager, id).size
  seen_count.check_unchanged(
    count,
    "Another payment has just been recorded. Check that this isn't the same one.",
  )
  db.payments.insert((id, count), Private(id, Payment { transfer, recorded_by: tx.user_id }))
}

export mutation void(manager: Staff, edit db: State, edit tx: Tx, id: Text, number: Int) {
  claim succeeds == (old db.payments.row((id, number)) is not none)
  claim if succeeds {
    db.payments.row((id, number)) is some(row)
      and access.contents(row) is some(voided)
      and voided.voided_by is not none
  }

  claim db.payments.differs_only_at(old db.payments, (id, number))

  stored = db.payments.get((id, number)) else fail calls.not_found("There's no such payment.")
  payment = access.read_as_manager(manager, stored) else panic("a manager can read every row")
  if payment.voided_by is not none { return }
  db.payments.put((id, number), Private(stored.owner, Payment { ..payment, voided_by: tx.user_id }))
}
