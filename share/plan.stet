// Turns a manager's rooming list into rooms that can be billed, or says what's wrong with it.
import time
import ./choice { Choices }
import ./dates { Dates }
import ./rooms { Guest, Room, RoomNumber }
import ./stay { Stay }

// A room as a manager is filling it in, so it may be empty or too full.
pub data Entry { number: RoomNumber = "", people: List<Text> = [] }

// The dates that a manager has given people, by id. They're kept apart from the entries, so that
// they follow a guest from room to room. Anyone who isn't here stays throughout.
pub type PartStays = Map<Text, Dates>

pub type Problem =
  | bad_dates(id: Text)
  | crowded(night: time.Date)
  | wants_privacy(id: Text)
  | placed_twice(id: Text)
  | same_number(Text)

pub fn entries_of(list: [Room]) -> List<Entry> {
  list.map(room => Entry { number: room.number, people: room.ids() })
}

// There's always an empty room to move someone into.
pub fn with_spare_room(take entries: List<Entry>) -> List<Entry> {
  if not entries.any(entry => entry.people.is_empty()) { entries.push(Entry {}) }
  entries
}

pub fn part_stays_of(list: [Room]) -> PartStays {
  guests = list.flat_map(room => room.guests.filter(guest => guest.dates.has_own_date()))
  Map.of(guests, guest => (copy guest.id, guest.dates))
}

pub fn dates_of(id: Str, part_stays: PartStays) -> Dates { part_stays.get(id) else Dates {} }

pub fn to_rooms(entries: [Entry], part_stays: PartStays, choices: Choices, stay: Stay) -> List<Room>
    fails Problem {
  // Every good list is accepted, and no other.
  claim succeeds == is_good(entries, part_stays, choices, stay)
  claim if succeeds { are_rooms_of(result, entries, part_stays) }
  claim if succeeds {
    every room in result { honors(room, choices) }
  }

  // Nobody is charged twice, whatever was entered, or without being entered.
  claim if succeeds {
    every person: Text { rooms.beds_of(result, person) <= 1 }
  }

  claim if succeeds {
    every person: Text {
      rooms.beds_of(result, person) == 0 or any entry in entries { entry.people.has(person) }
    }
  }

  list = as_entered(entries, part_stays, choices, stay)
  if rooms.misfits(list, stay).first() is some(id) { fail Problem.bad_dates(id) }
  if rooms.first_crowded_night(list, stay) is some(night) { fail Problem.crowded(stay.day(night)) }
  check_listing(entries, choices)
  list
}

// The rooms, good or not. Empty ones are left out, since nobody pays for them. What kind of room
// it is comes from people's own choices, and never from the manager.
pub fn as_entered(
  entries: [Entry],
  part_stays: PartStays,
  choices: Choices,
  stay: Stay,
) -> List<Room> {
  claim are_rooms_of(result, entries, part_stays)
  claim every person: Text {
    rooms.beds_of(result, person) == times_listed(entries, person)
  }

  claim every room in result {
    any entry in entries { stands_for(room, entry, part_stays, choices, stay) }
  }

  claim every entry in entries {
    entry.people.size == 0
      or any room in result { stands_for(room, entry, part_stays, choices, stay) }
  }

  var list = List<Room>()
  for at, entry in entries {
    invariant are_rooms_of(list, entries[..at], part_stays)

    if entry.people.size > 0 { list.push(room_of(entry, part_stays, choices, stay)) }
  }

  list
}

fn room_of(entry: Entry, part_stays: PartStays, choices: Choices, stay: Stay) -> Room {
  claim identical(result.ids(), entry.people)
  claim stands_for(result, entry, part_stays, choices, stay)

  Room {
    number: RoomNumber.of(entry.number.trim()) else panic("trimming doesn't lengthen it"),
    is_private: entry.people is [only] and wants_privacy(only, choices),
    guests: entry.people.map(id => Guest { id, dates: dates_of(id, part_stays) }),
  }
}

// Checking the room is as good as checking the entry.
pub spec fn stands_for(
  room: Room,
  entry: Entry,
  part_stays: PartStays,
  choices: Choices,
  stay: Stay,
) -> Bool {
  (not keeps_privacy(entry.people, choices) or honors(room, choices))
    and (every guest in room.guests { guest.dates.fit(stay) })
      == (every id in entry.people { dates_of(id, part_stays).fit(stay) })
    and every night in 0..stay.nights {
      room.headcount(stay, night)
        == entry.people.count(id => dates_of(id, part_stays).has_night(stay, night))
    }
}

// Checks all that doesn't depend on dates.
fn check_listing(entries: [Entry], choices: Choices) fails Problem {
  claim succeeds == is_well_listed(entries, choices)

  var numbers = Set<Text>(), placed = Set<Text>()
  for at, entry in entries {
    invariant is_well_listed(entries[..at], choices)
    invariant every person: Text {
      times_listed(entries[..at], person) == Int(placed.has(person))
    }

    invariant every taken: Text {
      numbers.has(taken) == any i in 0..at {
        entries[i].people.size > 0 and entries[i].number.trim() == taken
      }
    }

    if entry.people.is_empty() { continue }
    for place, id in entry.people {
      invariant every person: Text {
        times_listed(entries[..at], person) + entry.people[..place].count(it => it == person)
          == Int(placed.has(person))
      }

      if placed.has(id) {
        prove entry.people.count(it => it == id) > entry.people[..place].count(it => it == id)
        prove times_listed(entries, id) >= times_listed(entries[..at + 1], id)
        prove times_listed(entries, id) > 1
        fail Problem.placed_twice(id)
      }

      placed.add(id)
    }

    number = entry.number.trim()
    if number != "" and numbers.has(number) { fail Problem.same_number(number) }
    numbers.add(number)
    if denied_privacy(entry.people, choices) is some(id) { fail Problem.wants_privacy(id) }
  }
}

// Everyone's dates fit the city's, and no room has more than two people on one night.
pub spec fn is_good(entries: [Entry], part_stays: PartStays, choices: Choices, stay: Stay) -> Bool {
  is_well_listed(entries, choices)
    and (every entry in entries {
      every id in entry.people { dates_of(id, part_stays).fit(stay) }
    })
    and every entry in entries {
      every night in 0..stay.nights {
        entry.people.count(id => dates_of(id, part_stays).has_night(stay, night)) <= 2
      }
    }
}

// A list like this is good with any dates that fit the city's.
pub spec fn is_always_good(entries: [Entry], choices: Choices) -> Bool {
  is_well_listed(entries, choices) and every entry in entries { entry.people.size <= 2 }
}

pub proof fn dates_crowd_no_pair(
  entries: [Entry],
  part_stays: PartStays,
  choices: Choices,
  stay: Stay,
) {
  require is_always_good(entries, choices) and every _, dates in part_stays { dates.fit(stay) }
  claim is_good(entries, part_stays, choices, stay)
}

// Nobody is listed twice, no two rooms that are in use share a number, and anyone who asked for
// privacy is the only one listed in their room.
pub spec fn is_well_listed(entries: [Entry], choices: Choices) -> Bool {
  (every person: Text { times_listed(entries, person) <= 1 })
    and (every entry in entries { keeps_privacy(entry.people, choices) })
    and every j in 0..entries.size {
      every i in 0..j { not clash(entries[i], entries[j]) }
    }
}

pub spec fn times_listed(entries: [Entry], person: Text) -> Int {
  entries.sum(entry => entry.people.count(it => it == person))
}

pub spec fn keeps_privacy(people: [Text], choices: Choices) -> Bool {
  people.size <= 1 or every id in people { choices.get(id) != :private_room }
}

spec fn clash(a: Entry, b: Entry) -> Bool {
  a.people.size > 0
    and b.people.size > 0
    and a.number.trim() != ""
    and a.number.trim() == b.number.trim()
}

// There's a room for each entry that isn't empty, in the same order, with its number, its people
// and their dates.
pub spec fn are_rooms_of(list: [Room], entries: [Entry], part_stays: PartStays) -> Bool {
  used = entries.filter(entry => entry.people.size > 0)
  list.size == used.size and every at, room in list {
    room.number == used[at].number.trim()
      and room.guests.size == used[at].people.size
      and every place, guest in room.guests {
        guest.id == used[at].people[place] and guest.dates == dates_of(guest.id, part_stays)
      }
  }
}

// Returns someone who asked for privacy, but isn't the only one in this room.
pub fn denied_privacy(people: [Text], choices: Choices) -> Text? {
  claim (result is none) == keeps_privacy(people, choices)

  if people.size > 1 { people.first_where(id => wants_privacy(id, choices)) } else { none }
}

fn wants_privacy(id: Str, choices: Choices) -> Bool { choices.get(id) == :private_room }

// Whether its guests are charged for privacy just if they asked for it.
pub fn honors(room: Room, choices: Choices) -> Bool {
  room.guests.all(guest => (choices.get(guest.id) == :private_room) == room.is_private)
}

pub fn Problem.explain(self, names: Map<Text, Text>) -> Text {
  match self {
    :bad_dates(id) =>
      "{names.get(id) else "Someone"} must stay at least one night, within the city's dates."
    :crowded(night) => "A room holds at most two people, but one has more on the night of {night.day} {time.month_names[night.month - 1]}."
    :wants_privacy(id) =>
      "{names.get(id) else "Someone"} asked for privacy, so can't have a roommate."
    :placed_twice(id) => "{names.get(id) else "Someone"} is listed twice."
    :same_number(number) => "Two rooms are both numbered {number}."
  }
}
