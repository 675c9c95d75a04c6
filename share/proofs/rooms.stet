// Lemmas about a room's nights and its guests.
part of rooms

// So a room's guests have at least as many nights between them as the hotel charges for.
proof fn each_night_has_a_guest(room: Room, stay: Stay, last: Int) {
  spec nights = range_list(0, last)
  spec occupied = nights.count(night => room.headcount(stay, night) > 0)
  spec slept = room.guests.sum(guest => nights.count(night => guest.dates.has_night(stay, night)))
  claim occupied <= slept and if room.guests.size == 1 { occupied == slept }

  sum_by_rows_or_columns(
    room.guests,
    nights,
    (guest, night) => Int(guest.dates.has_night(stay, night)),
    guest => nights.count(night => guest.dates.has_night(stay, night)),
    night => room.headcount(stay, night),
  )
}
