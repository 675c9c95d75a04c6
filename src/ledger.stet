// A manager's books, which have everyone's bill and the payments against it.
import calls { Seen }
import server/backend { Staff, Tx }
import server/private_rows { Private }
import ../share/transfer { Transfer }
import ./access
import ./bills { Statement, Totals }
import ./state { Payment, State }

pub data Account { key id: Text, name: Text, is_touring: Bool, totals: Totals }

// Someone who isn't on tour is listed if they've ever had a bed or made a payment.
export query accounts(manager: Staff, db: State) -> List<Account> {
  tour = access.tour(db)
  db.names.all().keys().filter_map(id => {
    bill = bills.statement(db, tour, id, access.payments_of(db, manager, id))
    is_touring = db.is_touring(id)
    if not is_touring and bill.lines.is_empty() and bill.payments.is_empty() { return none }
    some(Account { id, name: bill.name, is_touring, totals: bill.totals })
  })
}

export query statement(manager: Staff, db: State, id: Text) -> Statement {
  claim succeeds == (db.names.row(id) is not none)
  claim if succeeds {
    result.id == id and bills.are_totals_of(result.totals, db, id)
  }

  bills.statement(db, access.tour(db), id, access.payments_of(db, manager, id))
}

// `seen_count` is how many payments they were shown, so that two managers don't both enter one.
export mutation record(
  manager: Staff,
  edit db: State,
  edit tx: Tx,
  id: Text,
  seen_count: Seen<Int>,
  transfer: Transfer,
) {
  count = access.payments_of(db, manager, id).size
  seen_count.check_unchanged(
    count,
    "Another payment has just been recorded. Check that this isn't the same one.",
  )
  db.payments.insert((id, count), Private(id, Payment { transfer, recorded_by: tx.user_id }))
}

export mutation void(manager: Staff, edit db: State, edit tx: Tx, id: Text, number: Int) {
  stored = db.payments.get((id, number)) else fail calls.not_found("There's no such payment.")
  payment = access.read_as_manager(manager, stored) else panic("a manager can read every row")
  if payment.voided_by is not none { return }
  db.payments.put((id, number), Private(stored.owner, Payment { ..payment, voided_by: tx.user_id }))
}
