// Turns a manager's rooming list into rooms that can be billed, or says what's wrong with it.
import ./choice { Choices }
import ./rooms { Guest, Room, RoomNumber }

// A room as a manager is filling it in, so it may be empty or too full.
pub data Entry { number: RoomNumber = "", people: List<Text> = [] }

pub type Problem = crowded | wants_privacy(id: Text) | placed_twice(id: Text) | same_number(Text)

pub fn entries_of(list: [Room]) -> List<Entry> {
  list.map(room => Entry { number: room.number, people: room.ids() })
}

// Empty rooms are left out, since nobody pays for them.
pub fn to_rooms(entries: [Entry], choices: Choices) -> List<Room> fails Problem {
  // Every good list is accepted, and no other.
  claim succeeds == is_good(entries, choices)
  claim if succeeds { are_rooms_of(result, entries, choices) }

  // Nobody is charged twice, whatever was entered.
  claim if succeeds {
    every person: Text { rooms.beds_of(result, person) <= 1 }
  }

  var list = List<Room>(), placed = Set<Text>()
  for at, entry in entries {
    invariant is_good(entries[..at], choices) and are_rooms_of(list, entries[..at], choices)
    invariant every person: Text {
      times_listed(entries[..at], person) == Int(placed.has(person))
        and rooms.beds_of(list, person) == Int(placed.has(person))
    }

    invariant every room in list {
      any i in 0..at {
        entries[i].people.size > 0 and entries[i].number.trim() == room.number
      }
    }

    invariant every i in 0..at {
      entries[i].people.size == 0 or any room in list { entries[i].number.trim() == room.number }
    }

    if entry.people.is_empty() { continue }
    for place, id in entry.people {
      invariant every person: Text {
        times_listed(entries[..at], person) + entry.people[..place].count(it => it == person)
          == Int(placed.has(person))
      }

      if placed.has(id) {
        prove entry.people.count(it => it == id) > entry.people[..place].count(it => it == id)
        prove times_listed(entries, id) >= times_listed(entries[..at + 1], id)
        prove times_listed(entries, id) > 1
        fail Problem.placed_twice(id)
      }

      placed.add(id)
    }

    number = RoomNumber.of(entry.number.trim()) else panic("trimming doesn't lengthen it")
    if number != "" and list.any(room => room.number == number) { fail Problem.same_number(number) }
    list.push(room_of(number, entry.people, choices))
  }

  list
}

// Nobody is listed twice, no two rooms that are in use share a number, and each has one guest, or
// two who didn't ask for privacy.
pub spec fn is_good(entries: [Entry], choices: Choices) -> Bool {
  (every person: Text { times_listed(entries, person) <= 1 })
    and (every entry in entries { fits(entry.people, choices) })
    and every j in 0..entries.size {
      every i in 0..j { not clash(entries[i], entries[j]) }
    }
}

pub spec fn times_listed(entries: [Entry], person: Text) -> Int {
  entries.sum(entry => entry.people.count(it => it == person))
}

spec fn fits(people: [Text], choices: Choices) -> Bool {
  people.size <= 1 or (people.size == 2 and every id in people { choices.get(id) != :private_room })
}

spec fn clash(a: Entry, b: Entry) -> Bool {
  a.people.size > 0
    and b.people.size > 0
    and a.number.trim() != ""
    and a.number.trim() == b.number.trim()
}

// There's a room for each entry that isn't empty, in the same order, with its number and its
// people.
pub spec fn are_rooms_of(list: [Room], entries: [Entry], choices: Choices) -> Bool {
  used = entries.filter(entry => entry.people.size > 0)
  list.size == used.size and every at, room in list {
    room.number == used[at].number.trim()
      and room.ids() == used[at].people
      and every id in used[at].people { room.is_private == (choices.get(id) == :private_room) }
  }
}

// What kind of room it is comes from people's own choices, and never from the manager.
pub fn room_of(number: RoomNumber, people: [Text], choices: Choices) -> Room fails Problem {
  claim succeeds == fits(people, choices)
  claim if succeeds { result.ids() == people and honors(result, choices) }

  if people.size > 2 { fail Problem.crowded }
  private = people.first_where(id => wants_privacy(id, choices))
  if private is some(id) and people.size > 1 { fail Problem.wants_privacy(id) }
  Room { number, is_private: private is not none, guests: people.map(id => Guest { id }) }
}

fn wants_privacy(id: Str, choices: Choices) -> Bool { choices.get(id) == :private_room }

// Whether these guests are charged for privacy just if they asked for it.
pub fn honors(room: Room, choices: Choices) -> Bool {
  room.guests.all(guest => (choices.get(guest.id) == :private_room) == room.is_private)
}

pub fn Problem.explain(self, names: Map<Text, Text>) -> Text {
  match self {
    :crowded => "A room holds at most two people."
    :wants_privacy(id) =>
      "{names.get(id) else "Someone"} asked for privacy, so can't have a roommate."
    :placed_twice(id) => "{names.get(id) else "Someone"} is listed twice."
    :same_number(number) => "Two rooms are both numbered {number}."
  }
}
