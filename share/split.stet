// How a city's rooms are paid for. The server bills by this, and the page previews with it.
part proofs/split

import ./money { Price, Usd }
import ./rooms { Bed, Room, Sleepers }

// What one person pays for one night.
pub data Charge { key id: Text, bed: Bed, nightly: Usd }

pub fn Charge.is_sharer(self) -> Bool { @bed != :private_room }

// Those in private rooms pay for their own. The sharers divide the cost of all the other rooms,
// empty beds included.
pub fn charges(price: Price, list: [Room]) -> List<Charge> {
  require list.size <= rooms.max_rooms

  // People are charged once for each bed that they have, as that kind of bed, and for nothing else.
  claim every person: Text {
    every bed: Bed {
      result.count(it => it.id == person and it.bed == bed) == rooms.bed_count(list, person, bed)
    }
  }

  // The charges add up to what the hotel asks.
  claim result.sum(it => it.nightly.units) == price.units * list.size

  // Everyone who offered to share pays the same, to within a cent.
  claim every a in result {
    every b in result {
      if a.bed != :private_room and b.bed != :private_room {
        a.nightly.units - b.nightly.units <= 1
      }
    }
  }

  // Privacy costs the whole room. Nobody pays more than that, or is paid to stay.
  claim every charge in result {
    if charge.bed == :private_room { charge.nightly == price }
  }

  claim every charge in result { 0 <= charge.nightly <= price }

  // Being left without a roommate never costs extra, not even the odd cent.
  claim every alone in result {
    every paired in result {
      if alone.bed == :odd_bed and paired.bed == :shared { alone.nightly <= paired.nightly }
    }
  }

  Sleepers { private, paired, alone } = rooms.sleepers(list)
  (each_pays, left_over) = divide(price, list.size - private.size, paired.size + alone.size)

  // The cents that are left over go to those who have roommates first.
  charge_each(private, :private_room, price.units)
    + charge_each(paired, :shared, each_pays, odd_cents: min(left_over, paired.size))
    + charge_each(alone, :odd_bed, each_pays, odd_cents: max(0, left_over - paired.size))
}

// All that these charges ask of one person for a night, in cents. Only claims use it.
pub spec fn cents_of(charged: [Charge], person: Text) -> Int {
  charged.sum(it => if it.id == person { it.nightly.units } else { 0 })
}

// Returns each sharer's whole cents, and the cents that are left over.
fn divide(price: Price, room_count: Int, sharer_count: Int) -> (Int, Int) {
  proved require 0 <= room_count <= sharer_count
  claim result.0 * sharer_count + result.1 == price.units * room_count
  claim 0 <= result.1 < max(1, sharer_count)
  claim 0 <= result.0 and result.0 + min(1, result.1) <= price.units

  if sharer_count == 0 { return (0, 0) }
  cents = price.units * room_count
  (cents / sharer_count, cents % sharer_count)
}

// The first `odd_cents` people pay one cent more than the rest.
fn charge_each(people: [Text], bed: Bed, cents: Int, odd_cents: Int = 0) -> List<Charge> {
  proved require 0 <= odd_cents <= people.size
  claim every person: Text {
    every kind: Bed {
      result.count(it => it.id == person and it.bed == kind)
        == if kind == bed { people.count(it => it == person) } else { 0 }
    }
  }

  claim result.sum(it => it.nightly.units) == cents * people.size + odd_cents
  claim every charge in result {
    charge.bed == bed
      and ((charge.nightly.units == cents and odd_cents < people.size)
        or (charge.nightly.units == cents + 1 and odd_cents > 0))
  }

  var charged = List<Charge>()
  for place, id in people {
    invariant charged.sum(it => it.nightly.units) == place * cents + min(place, odd_cents)

    nightly = Usd.units(if place < odd_cents { cents + 1 } else { cents })
    charged.push(Charge { id, bed, nightly })
  }

  charged
}

// The most that each of this many sharers pays for a night, if they're paired up as far as can be.
pub fn sharing_estimate(price: Price, sharer_count: Int) -> Usd {
  require sharer_count > 0

  Usd.units((price.units * sharer_count.ceil_div(2)).ceil_div(sharer_count))
}
