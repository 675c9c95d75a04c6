// What's true of the whole company's bills together. `are_lines_of` ties each bill to `cents_for`.
part of bills

// A city's lines on all the bills add up to just what its rooms cost.
pub proof fn a_city_adds_up(city: City, people: [Text]) {
  require covers_guests(people, city)
  claim people.sum(id => cents_for(city, id)) == hotel_cents(city)

  split.people_cover_the_charges(split.charges(city.stay, city.rooms), people)
}

pub proof fn the_tour_adds_up(tour: [(Text, City)], people: [Text], is_billed: Bool) {
  require every (_, city) in tour { covers_guests(people, city) }
  claim people.sum(id => cents_over(tour, id, is_billed)) == hotel_cents_over(tour, is_billed)

  (_, city) = tour.last() else return
  earlier = tour[..tour.size - 1]
  the_tour_adds_up(earlier, people, is_billed)
  a_city_adds_up(city, people)
  prove people.sum(id => cents_over(tour, id, is_billed))
    == people.sum(id => cents_over(earlier, id, is_billed))
      + if (city.stage == :billed) == is_billed { people.sum(id => cents_for(city, id)) } else { 0 }
}

// The brief's promises, for a city's lines on two people's bills.
pub proof fn a_stay_is_fair(city: City, one: Text, mine: Line, other: Text, theirs: Line) {
  require is_line_of(mine, mine.city_id, city, one)
  require is_line_of(theirs, theirs.city_id, city, other)

  spec (low, high, price) = (mine.nightly.low.units, mine.nightly.high.units, city.stay.price.units)
  claim 0 <= low and high <= price
  claim low * mine.nights <= mine.amount.units <= high * mine.nights
  claim if city.choices.get(one) == :private_room {
    mine.amount.units == price * mine.nights
  } else if city.choices.get(other) != :private_room {
    high - theirs.nightly.low.units <= 1
  }

  claim every room in city.rooms {
    every guest in room.guests {
      if guest.id == one {
        mine.dates == guest.dates and mine.nights == guest.dates.nights(city.stay)
      }
    }
  }

  claim if city.choices.get(other) != :private_room
      and rooms.nights_alone(city.rooms, city.stay, one)
        > rooms.nights_alone(city.rooms, city.stay, other) {
    high <= theirs.nightly.low.units
  }
}
