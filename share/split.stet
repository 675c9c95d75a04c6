// How a city's rooms are paid for. The server bills by this, and the page previews with it.
part proofs/split

import ./money { Price, Usd }
import ./rooms { Room, Sleeper }
import ./stay { Stay }

// The prices of someone's cheapest and dearest nights.
pub data Nightly { low: Usd, high: Usd }

// What one guest pays for their own nights.
pub data Charge { sleeper: Sleeper, nightly: Nightly, amount: Usd }

pub fn hotel_bill(stay: Stay, list: [Room]) -> Usd {
  stay.price * rooms.nights_occupied(list, stay)
}

// Those in private rooms pay for their own. The sharers divide the cost of all the other rooms'
// nights, empty beds included.
pub fn charges(stay: Stay, list: [Room]) -> List<Charge> {
  // People are charged once for each bed that they have, for their own nights, and for nothing
  // else.
  claim every person: Text {
    result.count(it => it.sleeper.id == person) == rooms.beds_of(list, person)
  }

  claim every charge in result { rooms.is_sleeper_in(charge.sleeper, list, stay) }
  claim every room in list {
    every guest in room.guests {
      any charge in result {
        charge.sleeper == room.sleeper(stay, guest, rooms.anyone_shares(list, stay))
      }
    }
  }

  claim every charge in result { is_for_own_nights(charge, stay.price) }

  // The charges add up to what the hotel asks.
  claim result.sum(it => it.amount.units) == stay.price.units * rooms.nights_occupied(list, stay)

  claim every a in result {
    every b in result { is_fair_beside(a, b) }
  }

  sleepers = rooms.sleepers(list, stay)
  room_nights = list.sum(room => if room.is_private { 0 } else { room.nights_occupied(stay) })
  sharer_nights = sleepers.sum(it => it.sharer_nights())
  (rate, left_over) = divide(stay.price, room_nights, sharer_nights)

  // The sort is stable, so a tie goes down the rooming list.
  in_turn = sleepers.sorted_by(it => it.nights_alone)
  prove in_turn.sum(it => it.sharer_nights()) == sharer_nights
  prove in_turn.sum(it => it.private_nights()) + room_nights == rooms.nights_occupied(list, stay)
  charge_each(in_turn, stay.price, rate, left_over)
}

// Privacy costs the whole room. No night costs more than that, and nobody is paid to stay.
pub spec fn is_for_own_nights(charge: Charge, price: Price) -> Bool {
  (low, high, nights) = (charge.nightly.low.units, charge.nightly.high.units, charge.sleeper.nights)
  0 <= low
    and high <= price.units
    and low * nights <= charge.amount.units <= high * nights
    and if charge.sleeper.is_private() { low == price.units and high == price.units }
}

// A sharer's dearest night is within a cent of another's cheapest. If they spent more nights alone,
// it doesn't cost even that cent more.
pub spec fn is_fair_beside(a: Charge, b: Charge) -> Bool {
  leeway = if a.sleeper.nights_alone > b.sleeper.nights_alone { 0 } else { 1 }
  a.sleeper.is_private()
    or b.sleeper.is_private()
    or a.nightly.high.units - b.nightly.low.units <= leeway
}

// Nobody has two beds in a city, so the first charge that's found is all that they pay.
pub fn charge_to(charged: [Charge], id: Str) -> Charge? {
  proved require charged.count(it => it.sleeper.id == id) <= 1
  claim (result is none) == (charged.count(it => it.sleeper.id == id) == 0)
  claim (result?.amount.units else 0) == cents_of(charged, id)

  proof an_only_charge_is_the_total(charged, id)
  charged.first_where(it => it.sleeper.id == id)
}

// All that these charges ask of one person, in cents. Only claims use it.
pub spec fn cents_of(charged: [Charge], person: Text) -> Int {
  charged.sum(it => if it.sleeper.id == person { it.amount.units } else { 0 })
}

// Returns the whole cents for each of the sharers' nights, and the cents that are left over.
fn divide(price: Price, room_nights: Int, sharer_nights: Int) -> (Int, Int) {
  proved require 0 <= room_nights <= sharer_nights
  claim result.0 * sharer_nights + result.1 == price.units * room_nights
  claim 0 <= result.1 < max(1, sharer_nights)
  claim 0 <= result.0 and result.0 + min(1, result.1) <= price.units

  if sharer_nights == 0 { return (0, 0) }
  cents = price.units * room_nights
  (cents / sharer_nights, cents % sharer_nights)
}

// The cents that are left over go one to a night, filling one sharer's nights before the next's.
fn charge_each(sleepers: [Sleeper], price: Price, rate: Int, left_over: Int) -> List<Charge> {
  proved require 0 <= left_over <= sleepers.sum(it => it.sharer_nights())
  proved require 0 <= rate and rate + min(1, left_over) <= price.units
  proved require every sleeper in sleepers { sleeper.nights >= 0 }
  proved require every j in 0..sleepers.size {
    every i in 0..j { sleepers[i].nights_alone <= sleepers[j].nights_alone }
  }

  claim identical(result.map(it => it.sleeper), sleepers)
  claim every person: Text {
    result.count(it => it.sleeper.id == person) == sleepers.count(it => it.id == person)
  }

  claim every charge in result { is_for_own_nights(charge, price) }
  claim every a in result {
    every b in result { is_fair_beside(a, b) }
  }

  claim result.sum(it => it.amount.units)
    == price.units * sleepers.sum(it => it.private_nights())
      + rate * sleepers.sum(it => it.sharer_nights())
      + left_over

  var charged = List<Charge>(), left = left_over
  for at, sleeper in sleepers {
    invariant left == max(0, left_over - sleepers[..at].sum(it => it.sharer_nights()))
      and left <= left_over
    invariant charged.size == at and every i in 0..at { charged[i].sleeper == sleepers[i] }
    invariant charged.sum(it => it.amount.units) + left
      == price.units * sleepers[..at].sum(it => it.private_nights())
        + rate * sleepers[..at].sum(it => it.sharer_nights())
        + left_over

    // While any cents are left, each sharer so far has had one for every night.
    invariant every charge in charged {
      charge.sleeper.is_private()
        or (rate + min(1, left) <= charge.nightly.low.units
          and charge.nightly.high.units <= rate + 1)
    }

    if sleeper.is_private() {
      charged.push(private_charge(sleeper, price))
    } else {
      odd_cents = min(left, sleeper.nights)
      charged.push(shared_charge(sleeper, rate, odd_cents))
      left -= odd_cents
    }
  }

  charged
}

fn private_charge(sleeper: Sleeper, price: Usd) -> Charge {
  Charge { sleeper, nightly: Nightly { low: price, high: price }, amount: price * sleeper.nights }
}

fn shared_charge(sleeper: Sleeper, rate: Int, odd_cents: Int) -> Charge {
  low = if odd_cents < sleeper.nights { rate } else { rate + 1 }
  high = if odd_cents > 0 { rate + 1 } else { rate }
  Charge {
    sleeper,
    nightly: Nightly { low: Usd.units(low), high: Usd.units(high) },
    amount: Usd.units(rate * sleeper.nights + odd_cents),
  }
}

// The most that each of this many sharers pays for a night, if they're paired up as far as can be.
pub fn sharing_estimate(price: Price, sharer_count: Int) -> Usd {
  require sharer_count > 0

  Usd.units((price.units * sharer_count.ceil_div(2)).ceil_div(sharer_count))
}
