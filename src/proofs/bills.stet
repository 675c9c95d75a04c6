// What's true of the whole company's bills together. `are_lines_of` ties each bill to `cents_for`.
part of bills

// A city's lines on all the bills add up to just what its rooms cost.
pub proof fn a_city_adds_up(city: City, people: [Text]) {
  require covers_guests(people, city)
  claim people.sum(id => cents_for(city, id)) == hotel_cents(city)

  charged = split.charges(city.stay.price, city.rooms)
  prove every charge in charged { people.count(it => it == charge.id) == 1 } by {
    split.one_charge_for_each_bed(charged, city.rooms, charge.id)
  }

  split.people_cover_the_charges(charged, people)
  sum_scaled(people, city.stay.nights, id => split.cents_of(charged, id), id => cents_for(city, id))
}

pub proof fn the_tour_adds_up(tour: [(Text, City)], people: [Text], is_billed: Bool) {
  require every (_, city) in tour { covers_guests(people, city) }
  claim people.sum(id => cents_over(tour, id, is_billed)) == hotel_cents_over(tour, is_billed)

  (_, city) = tour.last() else return
  earlier = tour[..tour.size - 1]
  the_tour_adds_up(earlier, people, is_billed)
  a_city_adds_up(city, people)
  prove people.sum(id => cents_over(tour, id, is_billed))
    == people.sum(id => cents_over(earlier, id, is_billed))
      + if (city.stage == :billed) == is_billed { people.sum(id => cents_for(city, id)) } else { 0 }
}

// The brief's promises, for what's on two people's bills for a whole stay.
pub proof fn a_stay_is_fair(city: City, one: Text, other: Text) {
  spec (mine, theirs) = (cents_for(city, one), cents_for(city, other))
  spec whole_room = city.stay.price.units * city.stay.nights
  claim 0 <= mine <= whole_room
  claim if rooms.beds_of(city.rooms, one) == 0 {
    mine == 0
  } else if city.choices.get(one) == :private_room {
    mine == whole_room
  } else if rooms.beds_of(city.rooms, other) > 0 and city.choices.get(other) != :private_room {
    mine - theirs <= city.stay.nights
  }

  claim if rooms.bed_count(city.rooms, one, :odd_bed) > 0
      and rooms.bed_count(city.rooms, other, :shared) > 0 {
    mine <= theirs
  }

  // Each of them has at most one charge, and the split's claims compare those two.
  is_charged_by_choice(city, one)
  is_charged_by_choice(city, other)
}

proof fn is_charged_by_choice(city: City, id: Text) {
  spec charged = split.charges(city.stay.price, city.rooms)
  claim if rooms.beds_of(city.rooms, id) == 0 {
    city.nightly_cents(id) == 0 and every bed: Bed { rooms.bed_count(city.rooms, id, bed) == 0 }
  } else {
    any charge in charged {
      charge.nightly.units == city.nightly_cents(id)
        and (charge.bed == :private_room) == (city.choices.get(id) == :private_room)
        and every bed: Bed {
          rooms.bed_count(city.rooms, id, bed) == Int(bed == charge.bed)
        }
    }
  }

  split.one_charge_for_each_bed(charged, city.rooms, id)
  split.an_only_charge_is_the_total(charged, id)
  if charged.first_where(it => it.id == id) is some(charge) {
    prove rooms.bed_count(city.rooms, id, charge.bed) > 0
    prove every bed: Bed {
      rooms.bed_count(city.rooms, id, bed) == Int(bed == charge.bed)
    }

    prove any room in city.rooms {
      room.ids().has(id) and room.is_private == (charge.bed == :private_room)
    }

    prove every room in city.rooms { plan.honors(room, city.choices) }
    prove (charge.bed == :private_room) == (city.choices.get(id) == :private_room)
  }
}
