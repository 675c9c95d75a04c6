// Who sleeps where. People go by their account's id.
import bytes
import ./counting
import ./dates { Dates }
import ./stay { Stay }

pub type RoomNumber = Text where it.char_count() <= 12, "Keep a room's number to 12 characters."

pub data Guest { id: Text, dates: Dates = Dates {} }

// `number` is the one on the hotel's door, and is blank until that's known. A room is private if
// its guest asked for privacy. There's no way to write an empty room, or a private one for two.
pub data Room { number: RoomNumber, is_private: Bool, guests: List<Guest> }
  where @guests.size == 1 or (@guests.size > 1 and not @is_private)

pub Room is bytes.Bytes<bytes.InStore> {
  version = 2

  fn upgrade(take old: RoomV1) -> Room {
    guests: List<Guest> = match old.guests {
      :private_room(id) | :odd_bed(id) => [Guest { id }]
      :pair(first, second) => [Guest { id: first }, Guest { id: second }]
    }

    Room { number: old.number, is_private: old.guests is :private_room(_), guests }
  }
}

// A room as it was saved before there were part stays.
data RoomV1 { number: RoomNumber, guests: Guests }
pub RoomV1 is bytes.Bytes<bytes.InStore>
type Guests = private_room(Text) | pair(Text, Text) | odd_bed(Text)

pub fn Room.ids(self) -> List<Text> { @guests.map(guest => copy guest.id) }

pub fn Room.bed(self) -> Bed {
  if @is_private { :private_room } else if @guests.size == 1 { :odd_bed } else { :shared }
}

pub fn Room.headcount(self, stay: Stay, night: Int) -> Int {
  @guests.count(guest => guest.dates.has_night(stay, night))
}

// The nights that the hotel charges for.
pub fn Room.nights_occupied(self, stay: Stay) -> Int {
  stay.count_nights(night => @headcount(stay, night) > 0)
}

pub fn Room.nights_alone(self, stay: Stay, guest: Guest) -> Int {
  stay.count_nights(night => guest.dates.has_night(stay, night) and @headcount(stay, night) == 1)
}

fn Room.is_ever_shared(self, stay: Stay) -> Bool {
  stay.count_nights(night => @headcount(stay, night) > 1) > 0
}

pub fn everyone(list: [Room]) -> List<Text> {
  claim every person: Text { result.count(it => it == person) == beds_of(list, person) }
  claim result.size >= list.size

  list.flat_map(room => room.ids())
}

// How many beds the person has in these rooms. Only claims use it.
pub spec fn beds_of(list: [Room], person: Text) -> Int {
  list.sum(room => room.ids().count(it => it == person))
}

// A Set can't hold more guests than this, and it's few enough that a night's sums can't overflow.
pub const max_rooms = 1 << 32

pub fn has_nobody_twice(list: [Room]) -> Bool {
  claim result == every person: Text { beds_of(list, person) <= 1 }
  claim if result { list.size <= max_rooms }

  ids = everyone(list)
  proof counting.distinct_is_at_most_once(ids)
  Set.of(ids).size == ids.size
}

// Nights alone are only lucky if some two people share a room. Otherwise each pays for a whole one.
pub fn lucky_nights(list: [Room], stay: Stay, id: Str) -> Int {
  alone = list.sum(room => room.guests.sum(guest => {
    if guest.id == id and not room.is_private { room.nights_alone(stay, guest) } else { 0 }
  }))

  if alone > 0 and list.any(room => room.is_ever_shared(stay)) { alone } else { 0 }
}

// Whether this city counts as their turn in the lucky room.
pub fn is_lucky(list: [Room], stay: Stay, id: Str) -> Bool {
  2 * lucky_nights(list, stay, id) > stay.nights
}

pub type Bed = private_room | shared | odd_bed

// How many beds of this kind the person has in these rooms. Only claims use it.
pub spec fn bed_count(list: [Room], person: Text, bed: Bed) -> Int {
  list.sum(room => if room.bed() == bed { room.ids().count(it => it == person) } else { 0 })
}

pub data Sleepers { private: List<Text> = [], paired: List<Text> = [], alone: List<Text> = [] }

// Groups people by their kind of bed, and keeps them in the order of their rooms.
pub fn sleepers(list: [Room]) -> Sleepers {
  claim are_sleepers_of(result, list)

  var found = Sleepers {}
  for room in list {
    match room.bed() {
      :private_room => found.private.append(room.ids())
      :shared => found.paired.append(room.ids())
      :odd_bed => found.alone.append(room.ids())
    }
  }

  found
}

spec fn are_sleepers_of(found: Sleepers, list: [Room]) -> Bool {
  2 * list.size == 2 * found.private.size + found.paired.size + 2 * found.alone.size
    and every person: Text {
      found.private.count(it => it == person) == bed_count(list, person, :private_room)
        and found.paired.count(it => it == person) == bed_count(list, person, :shared)
        and found.alone.count(it => it == person) == bed_count(list, person, :odd_bed)
    }
}
