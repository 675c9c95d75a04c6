// Who sleeps where. People go by their account's id.
part proofs/rooms

import bytes
import ./counting
import ./dates { Dates }
import ./stay { Stay }

pub type RoomNumber = Text where it.char_count() <= 12, "Keep a room's number to 12 characters."

pub data Guest { id: Text, dates: Dates = Dates {} }

// `number` is the one on the hotel's door, and is blank until that's known. A room is private if
// its guest asked for privacy. There's no way to write an empty room, or a private one for two.
pub data Room { number: RoomNumber, is_private: Bool, guests: List<Guest> }
  where @guests.size == 1 or (@guests.size > 1 and not @is_private)

pub Room is bytes.Bytes<bytes.InStore> {
  version = 2

  fn upgrade(take old: RoomV1) -> Room {
    guests: List<Guest> = match old.guests {
      :private_room(id) | :odd_bed(id) => [Guest { id }]
      :pair(first, second) => [Guest { id: first }, Guest { id: second }]
    }

    Room { number: old.number, is_private: old.guests is :private_room(_), guests }
  }
}

// A room as it was saved before there were part stays.
data RoomV1 { number: RoomNumber, guests: Guests }
pub RoomV1 is bytes.Bytes<bytes.InStore>
type Guests = private_room(Text) | pair(Text, Text) | odd_bed(Text)

pub fn Room.ids(self) -> List<Text> { @guests.map(guest => copy guest.id) }

pub fn Room.headcount(self, stay: Stay, night: Int) -> Int {
  @guests.count(guest => guest.dates.has_night(stay, night))
}

// If nobody comes or goes, every night is alike, and they needn't be counted one by one.
fn Room.is_steady(self) -> Bool { @guests.all(guest => not guest.dates.has_own_date()) }

// The nights that the hotel charges for.
pub fn Room.nights_occupied(self, stay: Stay) -> Int {
  claim result == range_list(0, stay.nights).count(night => @headcount(stay, night) > 0)

  if @is_steady() { return stay.nights }
  stay.count_nights(night => @headcount(stay, night) > 0)
}

pub fn Room.nights_alone(self, stay: Stay, guest: Guest) -> Int {
  claim result == range_list(0, stay.nights).count(night => {
    guest.dates.has_night(stay, night) and @headcount(stay, night) == 1
  })

  if @is_steady() {
    return if @guests.size == 1 { guest.dates.nights(stay) } else { 0 }
  }

  stay.count_nights(night => guest.dates.has_night(stay, night) and @headcount(stay, night) == 1)
}

// The others who are here on any of this guest's nights.
pub fn Room.roommates(self, stay: Stay, guest: Guest) -> List<Text> {
  @guests
    .filter(it => it.id != guest.id and it.dates.overlap(guest.dates, stay))
    .map(it => copy it.id)
}

pub fn everyone(list: [Room]) -> List<Text> {
  claim every person: Text { result.count(it => it == person) == beds_of(list, person) }
  claim result.size >= list.size

  list.flat_map(room => room.ids())
}

// How many beds the person has in these rooms. Only claims use it.
pub spec fn beds_of(list: [Room], person: Text) -> Int {
  list.sum(room => room.ids().count(it => it == person))
}

pub fn has_nobody_twice(list: [Room]) -> Bool {
  claim result == every person: Text { beds_of(list, person) <= 1 }

  ids = everyone(list)
  proof counting.distinct_is_at_most_once(ids)
  Set.of(ids).size == ids.size
}

// Those who have no night, or a night outside the stay.
pub fn misfits(list: [Room], stay: Stay) -> List<Text> {
  claim result.is_empty() == every room in list {
    every guest in room.guests { guest.dates.fit(stay) }
  }

  list.flat_map(room => room.guests.filter(it => not it.dates.fit(stay)).map(it => copy it.id))
}

// The first night on which any of the rooms has more than two people.
pub fn first_crowded_night(list: [Room], stay: Stay) -> Int? {
  claim every night in 0..(result else stay.nights) {
    every room in list { room.headcount(stay, night) <= 2 }
  }

  claim if result is some(night) {
    0 <= night < stay.nights and any room in list { room.headcount(stay, night) > 2 }
  }

  for night in 0..stay.nights {
    if list.any(room => room.headcount(stay, night) > 2) { return night }
  }

  none
}

// The nights that the hotel charges for, over all these rooms.
pub fn nights_occupied(list: [Room], stay: Stay) -> Int {
  list.sum(room => room.nights_occupied(stay))
}

// `lucky_room` is a sharer's turn. `alone` is for one who never had a roommate, but had no turn.
pub type Bed = private_room | shared | alone | lucky_room

// A guest, with all that their charge and their luck depend on.
pub data Sleeper {
  id: Text,
  dates: Dates,
  bed: Bed,
  nights: Int,
  nights_alone: Int,
  lucky_nights: Int,
}

pub fn Sleeper.is_private(self) -> Bool { @bed == :private_room }

pub fn Sleeper.sharer_nights(self) -> Int {
  if @is_private() { 0 } else { @nights }
}

pub spec fn Sleeper.private_nights(self) -> Int {
  if @is_private() { @nights } else { 0 }
}

// Nights alone are only lucky if some two people share a room. Otherwise each pays for a whole one.
pub fn Room.sleeper(self, stay: Stay, guest: Guest, is_anyone_sharing: Bool) -> Sleeper {
  (nights, nights_alone) = (guest.dates.nights(stay), @nights_alone(stay, guest))
  lucky_nights = if is_anyone_sharing and not @is_private { nights_alone } else { 0 }
  bed = kind_of_bed(@is_private, 2 * lucky_nights > stay.nights, nights_alone == nights)
  Sleeper { id: guest.id, dates: guest.dates, bed, nights, nights_alone, lucky_nights }
}

table kind_of_bed(is_private: Bool, is_turn: Bool, is_always_alone: Bool) -> Bed {
  true | _    | _    => :private_room
  _    | true | _    => :lucky_room
  _    | _    | true => :alone
  _    | _    | _    => :shared
}

pub fn anyone_shares(list: [Room], stay: Stay) -> Bool {
  claim result == any room in list {
    any night in 0..stay.nights { room.headcount(stay, night) > 1 }
  }

  for room in list {
    if room.guests.size == 1 { continue }
    for night in 0..stay.nights {
      if room.headcount(stay, night) > 1 { return true }
    }
  }

  false
}

// Everyone in these rooms, down the rooming list.
pub fn sleepers(list: [Room], stay: Stay) -> List<Sleeper> {
  claim every person: Text { result.count(it => it.id == person) == beds_of(list, person) }
  claim every sleeper in result { is_sleeper_in(sleeper, list, stay) }
  claim every room in list {
    every guest in room.guests {
      result.has(room.sleeper(stay, guest, anyone_shares(list, stay)))
    }
  }

  claim cover_nights(result, list, stay)

  is_anyone_sharing = anyone_shares(list, stay)
  var found = List<Sleeper>()
  for at, room in list {
    invariant every person: Text {
      found.count(it => it.id == person) == beds_of(list[..at], person)
    }

    found.append(room.sleepers(stay, is_anyone_sharing))
  }

  found
}

fn Room.sleepers(self, stay: Stay, is_anyone_sharing: Bool) -> List<Sleeper> {
  claim every person: Text {
    result.count(it => it.id == person) == @ids().count(it => it == person)
  }

  claim if @is_private {
    result.sum(it => it.private_nights()) == @nights_occupied(stay)
      and result.sum(it => it.sharer_nights()) == 0
  } else {
    result.sum(it => it.private_nights()) == 0
      and result.sum(it => it.sharer_nights()) >= @nights_occupied(stay)
  }

  proof each_night_has_a_guest(self, stay, stay.nights)
  found = @guests.map(guest => @sleeper(stay, guest, is_anyone_sharing))
  prove every sleeper in found { sleeper.is_private() == @is_private }
  prove found.sum(it => it.nights) == @guests.sum(guest => guest.dates.nights(stay))
  found
}

// Each night of a private room is one of its guest's, and each of a shared room is some sharer's.
pub spec fn cover_nights(found: [Sleeper], list: [Room], stay: Stay) -> Bool {
  found.sum(it => it.private_nights())
      == list.sum(room => if room.is_private { room.nights_occupied(stay) } else { 0 })
    and found.sum(it => it.sharer_nights())
      >= list.sum(room => if room.is_private { 0 } else { room.nights_occupied(stay) })
}

pub spec fn is_sleeper_in(sleeper: Sleeper, list: [Room], stay: Stay) -> Bool {
  any room in list {
    any guest in room.guests {
      sleeper == room.sleeper(stay, guest, anyone_shares(list, stay))
    }
  }
}

// Those for whom this city is a turn in the lucky room.
pub fn lucky_guests(list: [Room], stay: Stay) -> List<Text> {
  sleepers(list, stay).filter(it => it.bed == :lucky_room).map(it => copy it.id)
}
