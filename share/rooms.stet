// Who sleeps where. People go by their account's id.
import ./counting

pub type RoomNumber = Text where it.char_count() <= 12, "Keep a room's number to 12 characters."

// There's no way to write an empty room, or one with three people in it.
pub type Guests =
  | private_room(Text)  // They asked for privacy.
  | pair(Text, Text)
  | odd_bed(Text)  // They offered to share, and have the room to themselves.

// `number` is the one on the hotel's door, and is blank until that's known.
pub data Room { number: RoomNumber, guests: Guests }

pub table Guests.ids(self) -> List<Text> {
  :private_room(id) or :odd_bed(id) => [id]
  :pair(first, second)              => [first, second]
}

pub fn everyone(list: [Room]) -> List<Text> {
  claim every person: Text { result.count(it => it == person) == beds_of(list, person) }
  claim result.size >= list.size

  list.flat_map(room => room.guests.ids())
}

// How many beds the person has in these rooms. Only claims use it.
pub spec fn beds_of(list: [Room], person: Text) -> Int {
  list.sum(room => room.guests.ids().count(it => it == person))
}

// A Set can't hold more guests than this, and it's few enough that a night's sums can't overflow.
pub const max_rooms = 1 << 32

pub fn has_nobody_twice(list: [Room]) -> Bool {
  claim result == every person: Text { beds_of(list, person) <= 1 }
  claim if result { list.size <= max_rooms }

  ids = everyone(list)
  proof counting.distinct_is_at_most_once(ids)
  Set.of(ids).size == ids.size
}

// An odd bed is only lucky if some sharers are paired. Otherwise its guest pays for the whole room.
pub fn is_lucky(list: [Room], id: Str) -> Bool {
  list.any(room => room.guests is :odd_bed(guest) and guest == id)
    and list.any(room => room.guests is :pair(_, _))
}

pub type Bed = private_room | shared | odd_bed

// How many beds of this kind the person has in these rooms. Only claims use it.
pub spec fn bed_count(list: [Room], person: Text, bed: Bed) -> Int {
  list.sum(room => match room.guests {
    :private_room(id) => one_if(bed == :private_room and id == person)
    :pair(first, second) =>
      one_if(bed == :shared and first == person) + one_if(bed == :shared and second == person)
    :odd_bed(id) => one_if(bed == :odd_bed and id == person)
  })
}

spec fn one_if(is_true: Bool) -> Int {
  if is_true { 1 } else { 0 }
}

pub data Sleepers { private: List<Text> = [], paired: List<Text> = [], alone: List<Text> = [] }

// Groups people by their kind of bed, and keeps them in the order of their rooms.
pub fn sleepers(list: [Room]) -> Sleepers {
  claim are_sleepers_of(result, list)

  var found = Sleepers {}
  for room in list {
    match room.guests {
      :private_room(id) => found.private.push(id)
      :pair(first, second) => {
        found.paired.push(first)
        found.paired.push(second)
      }
      :odd_bed(id) => found.alone.push(id)
    }
  }

  found
}

spec fn are_sleepers_of(found: Sleepers, list: [Room]) -> Bool {
  2 * list.size == 2 * found.private.size + found.paired.size + 2 * found.alone.size
    and every person: Text {
      found.private.count(it => it == person) == bed_count(list, person, :private_room)
        and found.paired.count(it => it == person) == bed_count(list, person, :shared)
        and found.alone.count(it => it == person) == bed_count(list, person, :odd_bed)
    }
}
