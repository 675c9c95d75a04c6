// A performer's running bill. It's worked out from the cities each time, so it can't drift from
// them.
part proofs/bills

import server/backend { User }
import ../share/dates { Dates }
import ../share/money { Usd }
import ../share/plan
import ../share/rooms { Bed, Guest, Room }
import ../share/split { Charge, Nightly }
import ../share/stay { Stay }
import ../share/transfer { Transfer }
import ./access
import ./account
import ./state { City, Payment, State }

// One city in which they had a bed. Until the city is billed, it's only an estimate.
pub data Line {
  key city_id: Text,
  stay: Stay,
  bed: Bed,
  dates: Dates,
  nights: Int,
  nightly: Nightly,
  amount: Usd,
  is_billed: Bool,
}

pub data ShownPayment { key number: Int, transfer: Transfer, recorded_by: Text, voided_by: Text? }

// `balance` is what they owe now, and is negative if they're in credit. It leaves out `to_come`.
pub data Totals { billed: Usd, paid: Usd, balance: Usd, to_come: Usd }

pub data Statement {
  id: Text,
  name: Text,
  lines: List<Line>,
  payments: List<ShownPayment>,
  totals: Totals,
}

export query mine(user: User, db: State) -> Statement {
  claim succeeds and result.id == user.id and are_totals_of(result.totals, db, user.id)
  claim succeeds and are_lines_of(result.lines, access.tour(db), user.id)

  tour = access.tour(db)
  statement(db, tour, splits_of(tour), user.id, access.own_payments(db, user))
}

// Each city's charges, which the books work out once for everyone's bill.
pub fn splits_of(tour: [(Text, City)]) -> List<List<Charge>> {
  claim are_splits_of(result, tour)

  tour.map(((_, city)) => split.charges(city.stay, city.rooms))
}

pub fn statement(
  db: State,
  tour: [(Text, City)],
  splits: [List<Charge>],
  id: Str,
  payments: [Payment],
) -> Statement {
  proved require are_splits_of(splits, tour)
  claim result.id == id and are_lines_of(result.lines, tour, id)
  claim result.totals.billed.units == cents_over(tour, id, is_billed: true)
  claim result.totals.to_come.units == cents_over(tour, id, is_billed: false)
  claim result.totals.billed.units == cents_on(result.lines, is_billed: true)
  claim result.totals.paid.units == payments.sum(cents_paid)
  claim result.totals.balance.units == result.totals.billed.units - result.totals.paid.units

  // Every payment stays in view, even a void one.
  claim result.payments.size == payments.size
  claim every number, it in result.payments {
    it.number == number
      and it.transfer == payments[number].transfer
      and (it.voided_by is none) == (payments[number].voided_by is none)
  }

  lines = lines_for(id, tour, splits)
  billed = total(lines, is_billed: true)
  paid = payments.filter(it => it.voided_by is none).sum(it => it.transfer.credit())
  Statement {
    id,
    name: account.name_of(db, id),
    lines,
    payments: List.filled_by(payments.size, number => shown(db, number, payments[number])),
    totals: Totals {
      billed,
      paid,
      balance: billed - paid,
      to_come: total(lines, is_billed: false),
    },
  }
}

fn shown(db: State, number: Int, payment: Payment) -> ShownPayment {
  ShownPayment {
    number,
    transfer: payment.transfer,
    recorded_by: account.name_of(db, payment.recorded_by),
    voided_by: payment.voided_by.map(id => account.name_of(db, id)),
  }
}

fn lines_for(id: Str, tour: [(Text, City)], splits: [List<Charge>]) -> List<Line> {
  proved require are_splits_of(splits, tour)
  claim are_lines_of(result, tour, id)
  claim every is_billed: Bool {
    cents_on(result, is_billed) == cents_over(tour, id, is_billed)
  }

  var lines = List<Line>()
  for at, (city_id, city) in tour {
    invariant every is_billed: Bool {
      cents_on(lines, is_billed) == cents_over(tour[..at], id, is_billed)
    }

    if line_for(id, city_id, city, splits[at]) is some(line) { lines.push(line) }
  }

  lines
}

fn line_for(id: Str, city_id: Str, city: City, charged: [Charge]) -> Line? {
  proved require is_split_of(charged, city)
  claim (result is none) == (rooms.beds_of(city.rooms, id) == 0)
  claim if result is some(line) {
    is_line_of(line, city_id, city, id)
  } else {
    cents_for(city, id) == 0
  }

  charge = try split.charge_to(charged, id)
  Line {
    city_id,
    stay: city.stay,
    bed: charge.sleeper.bed,
    dates: charge.sleeper.dates,
    nights: charge.sleeper.nights,
    nightly: charge.nightly,
    amount: charge.amount,
    is_billed: city.stage == :billed,
  }
}

fn total(lines: [Line], is_billed: Bool) -> Usd {
  claim result.units == cents_on(lines, is_billed)

  lines.filter(line => line.is_billed == is_billed).sum(line => line.amount)
}

// ## What the claims mean
// These are in cents, and none of them is built.

// Someone owes for the cities that are billed, less what they've paid.
pub spec fn are_totals_of(totals: Totals, db: State, id: Text) -> Bool {
  totals.billed.units == cents_over(db.cities.entries(), id, is_billed: true)
    and totals.to_come.units == cents_over(db.cities.entries(), id, is_billed: false)
    and totals.paid.units
      == access.rows_under(db, id)
        .sum(((_, stored)) => if access.contents(stored) is some(payment) {
          cents_paid(payment)
        } else {
          0
        })
    and totals.balance.units == totals.billed.units - totals.paid.units
}

pub spec fn are_splits_of(splits: [List<Charge>], tour: [(Text, City)]) -> Bool {
  splits.size == tour.size and every at, charged in splits { is_split_of(charged, tour[at].1) }
}

pub spec fn is_split_of(charged: [Charge], city: City) -> Bool {
  can_be_split(city) and identical(charged, split.charges(city.stay, city.rooms))
}

// Working out its charges doesn't panic, as it would if memory ran out.
pub spec fn can_be_split(city: City) -> Bool { split.charges(city.stay, city.rooms) returns _ }

// What someone owes for one city.
pub spec fn cents_for(city: City, id: Text) -> Int {
  split.cents_of(split.charges(city.stay, city.rooms), id)
}

// What they owe for all the cities that are billed, or for all the others.
pub spec fn cents_over(tour: [(Text, City)], id: Text, is_billed: Bool) -> Int {
  tour.sum(((_, city)) => if (city.stage == :billed) == is_billed {
    cents_for(city, id)
  } else {
    0
  })
}

pub spec fn cents_on(lines: [Line], is_billed: Bool) -> Int {
  lines.sum(line => if line.is_billed == is_billed { line.amount.units } else { 0 })
}

pub spec fn cents_paid(payment: Payment) -> Int {
  if payment.voided_by is not none { return 0 }
  match payment.transfer.kind {
    :payment => payment.transfer.amount.units
    :refund => -payment.transfer.amount.units
  }
}

// There's one line for each city in which they had a bed, in the tour's order.
pub spec fn are_lines_of(lines: [Line], tour: [(Text, City)], id: Text) -> Bool {
  stays = tour.filter(((_, city)) => rooms.beds_of(city.rooms, id) > 0)
  lines.size == stays.size
    and every at, line in lines { is_line_of(line, stays[at].0, stays[at].1, id) }
}

pub spec fn is_line_of(line: Line, city_id: Text, city: City, id: Text) -> Bool {
  line.city_id == city_id
    and line.stay == city.stay
    and line.is_billed == (city.stage == :billed)
    and line.amount.units == cents_for(city, id)
    and any charge in split.charges(city.stay, city.rooms) {
      charge.sleeper.id == id and shows(line, charge)
    }
}

pub spec fn shows(line: Line, charge: Charge) -> Bool {
  line.bed == charge.sleeper.bed
    and line.dates == charge.sleeper.dates
    and line.nights == charge.sleeper.nights
    and line.nightly == charge.nightly
    and line.amount == charge.amount
}

// What the hotel asks for a whole stay.
pub spec fn hotel_cents(city: City) -> Int {
  city.stay.price.units * city.rooms.sum(room => room.nights_occupied(city.stay))
}

pub spec fn hotel_cents_over(tour: [(Text, City)], is_billed: Bool) -> Int {
  tour.sum(((_, city)) => if (city.stage == :billed) == is_billed { hotel_cents(city) } else { 0 })
}

// Everyone who has a bed in this city is among these people, once.
pub spec fn covers_guests(people: [Text], city: City) -> Bool {
  every id: Text {
    if rooms.beds_of(city.rooms, id) > 0 { people.count(it => it == id) == 1 }
  }
}
