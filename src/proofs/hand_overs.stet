// Lemmas about swapping a guest of a hand-over.
part of hand_overs

// A sharer with any dates can take the place of a guest who stays throughout.
pub proof fn still_hand_overs(
  kept: [Entry],
  sharer: Text,
  guest: Text,
  part_stays: PartStays,
  city: City,
) {
  require every room in kept { is_hand_over(room, part_stays, city) }
  require not has_bed(kept, sharer) and city.choices.get(sharer) != :private_room
  require plan.dates_of(guest, part_stays).is_throughout(city.stay)
  claim every room in swapped(kept, sharer, guest) { is_hand_over(room, part_stays, city) }

  prove every room in kept {
    is_hand_over(swapped_in(room, sharer, guest), part_stays, city)
  } by {
    still_a_hand_over(room, sharer, guest, part_stays, city)
  }
}

proof fn still_a_hand_over(
  room: Entry,
  sharer: Text,
  guest: Text,
  part_stays: PartStays,
  city: City,
) {
  require is_hand_over(room, part_stays, city) and not room.people.has(sharer)
  require city.choices.get(sharer) != :private_room
  require plan.dates_of(guest, part_stays).is_throughout(city.stay)
  claim is_hand_over(swapped_in(room, sharer, guest), part_stays, city)

  prove every night in 0..city.stay.nights {
    swapped_in(room, sharer, guest).people
        .count(id => plan.dates_of(id, part_stays).has_night(city.stay, night))
      <= room.people.count(id => plan.dates_of(id, part_stays).has_night(city.stay, night))
  }
}
