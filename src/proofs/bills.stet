// What's true of the whole company's bills together. `are_lines_of` ties each bill to `cents_for`.
part of bills

// A city's lines on all the bills add up to just what its rooms cost.
pub proof fn a_city_adds_up(city: City, people: [Text]) {
  require can_be_split(city) and covers_guests(people, city)
  claim people.sum(id => cents_for(city, id)) == hotel_cents(city)

  split.people_cover_the_charges(split.charges(city.stay, city.rooms), people)
}

pub proof fn the_tour_adds_up(tour: [(Text, City)], people: [Text], is_billed: Bool) {
  require every (_, city) in tour { can_be_split(city) and covers_guests(people, city) }
  claim people.sum(id => cents_over(tour, id, is_billed)) == hotel_cents_over(tour, is_billed)

  (_, city) = tour.last() else return
  earlier = tour[..tour.size - 1]
  the_tour_adds_up(earlier, people, is_billed)
  a_city_adds_up(city, people)
  prove people.sum(id => cents_over(tour, id, is_billed))
    == people.sum(id => cents_over(earlier, id, is_billed))
      + if (city.stage == :billed) == is_billed { people.sum(id => cents_for(city, id)) } else { 0 }
}

// This guest is in this room of the city, and this is the city's line on their bill.
pub spec fn is_line_for(line: Line, city: City, room: Room, guest: Guest) -> Bool {
  (any it in city.rooms { identical(it, room) })
    and room.guests.has(guest)
    and is_line_of(line, line.city_id, city, guest.id)
}

// Nobody pays for a night outside their own dates, or more than a room's price for one.
pub proof fn a_line_is_for_own_nights(line: Line, city: City, room: Room, guest: Guest) {
  require is_line_for(line, city, room, guest)

  spec (low, high, price) = (line.nightly.low.units, line.nightly.high.units, city.stay.price.units)
  claim line.dates == guest.dates
  claim line.nights == guest.dates.end(city.stay) - guest.dates.start(city.stay)
  claim 0 <= low and high <= price and low * line.nights <= line.amount.units <= high * line.nights
  claim if city.choices.get(guest.id) == :private_room { line.amount.units == price * line.nights }

  has_its_charge(line, city, room, guest)
}

// On two sharers' bills, all nights cost the same to within a cent. If one of them spent more
// nights alone, none of theirs costs more than any of the other's.
pub proof fn a_stay_is_fair(
  city: City,
  mine: Line,
  my_room: Room,
  me: Guest,
  theirs: Line,
  their_room: Room,
  them: Guest,
) {
  require is_line_for(mine, city, my_room, me) and city.choices.get(me.id) != :private_room
  require is_line_for(theirs, city, their_room, them) and city.choices.get(them.id) != :private_room
  claim mine.nightly.high.units - theirs.nightly.low.units <= 1
  claim if my_room.nights_alone(city.stay, me) > their_room.nights_alone(city.stay, them) {
    mine.nightly.high <= theirs.nightly.low
  }

  // Each of them has one charge, and the split's claims compare those two.
  has_its_charge(mine, city, my_room, me)
  has_its_charge(theirs, city, their_room, them)
}

proof fn has_its_charge(line: Line, city: City, room: Room, guest: Guest) {
  require is_line_for(line, city, room, guest)
  claim room.is_private == (city.choices.get(guest.id) == :private_room)
    and guest.dates.fit(city.stay)
  claim any charge in split.charges(city.stay, city.rooms) {
    charge.sleeper == room.sleeper(city.stay, guest, rooms.anyone_shares(city.rooms, city.stay))
      and shows(line, charge)
  }

  prove every it in city.rooms { plan.honors(it, city.choices) }

  charged = split.charges(city.stay, city.rooms)
  prove charged.count(it => it.sleeper.id == guest.id) <= 1
}
