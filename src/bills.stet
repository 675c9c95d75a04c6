// A performer's running bill. It's worked out from the cities each time, so it can't drift from
// them.
import server/backend { User }
import ../share/money { Usd }
import ../share/rooms { Bed }
import ../share/stay { Stay }
import ../share/transfer { Transfer }
import ./access
import ./account
import ./state { City, Payment, State }

// One city in which they had a bed. Until the city is billed, it's only an estimate.
pub data Line {
  key city_id: Text,
  stay: Stay,
  bed: Bed,
  nightly: Usd,
  amount: Usd,
  is_billed: Bool,
}

pub data ShownPayment { key number: Int, transfer: Transfer, recorded_by: Text, voided_by: Text? }

// `balance` is what they owe now, and is negative if they're in credit. It leaves out `to_come`.
pub data Totals { billed: Usd, paid: Usd, balance: Usd, to_come: Usd }

pub data Statement {
  id: Text,
  name: Text,
  lines: List<Line>,
  payments: List<ShownPayment>,
  totals: Totals,
}

export query mine(user: User, db: State) -> Statement {
  statement(db, access.tour(db), user.id, access.own_payments(db, user))
}

pub fn statement(db: State, tour: [(Text, City)], id: Str, payments: [Payment]) -> Statement {
  lines = tour.filter_map(((city_id, city)) => line_for(id, city_id, city))
  billed = total(lines, is_billed: true)
  paid = payments.filter(it => it.voided_by is none).sum(it => it.transfer.credit())
  Statement {
    id,
    name: account.name_of(db, id),
    lines,
    payments: List.filled_by(payments.size, number => shown(db, number, payments[number])),
    totals: Totals {
      billed,
      paid,
      balance: billed - paid,
      to_come: total(lines, is_billed: false),
    },
  }
}

fn shown(db: State, number: Int, payment: Payment) -> ShownPayment {
  ShownPayment {
    number,
    transfer: payment.transfer,
    recorded_by: account.name_of(db, payment.recorded_by),
    voided_by: payment.voided_by.map(id => account.name_of(db, id)),
  }
}

fn line_for(id: Str, city_id: Str, city: City) -> Line? {
  charge = try city.charges().first_where(it => it.id == id)
  Line {
    city_id,
    stay: city.stay,
    bed: charge.bed,
    nightly: charge.nightly,
    amount: charge.nightly * city.stay.nights,
    is_billed: city.stage == :billed,
  }
}

fn total(lines: [Line], is_billed: Bool) -> Usd {
  lines.filter(line => line.is_billed == is_billed).sum(line => line.amount)
}
