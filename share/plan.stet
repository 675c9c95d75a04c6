// Turns a manager's rooming list into rooms that can be billed, or says what's wrong with it.
import ./choice { Choices }
import ./rooms { Guests, Room, RoomNumber }

// A room as a manager is filling it in, so it may be empty or too full.
pub data Entry { number: RoomNumber = "", people: List<Text> = [] }

pub type Problem = crowded | wants_privacy(id: Text) | placed_twice(id: Text) | same_number(Text)

pub fn entries_of(list: [Room]) -> List<Entry> {
  list.map(room => Entry { number: room.number, people: room.guests.ids() })
}

// Empty rooms are left out, since nobody pays for them.
pub fn to_rooms(entries: [Entry], choices: Choices) -> List<Room> fails Problem {
  var list = List<Room>(), placed = Set<Text>()
  for entry in entries {
    if entry.people.is_empty() { continue }
    for id in entry.people {
      if placed.has(id) { fail Problem.placed_twice(id) }
      placed.add(id)
    }

    number = RoomNumber.of(entry.number.trim()) else panic("trimming doesn't lengthen it")
    if number != "" and list.any(room => room.number == number) { fail Problem.same_number(number) }
    list.push(Room { number, guests: guests_of(entry.people, choices) })
  }

  list
}

// What kind of room it is comes from people's own choices, and never from the manager.
pub fn guests_of(people: [Text], choices: Choices) -> Guests fails Problem {
  claim succeeds
    == (people.size == 1
      or (people.size == 2 and every id in people { choices.get(id) != :private_room }))
  claim if succeeds { result.ids() == people and honors(result, choices) }

  match people {
    [only] => if wants_privacy(only, choices) { :private_room(only) } else { :odd_bed(only) }
    [first, second] => {
      if wants_privacy(first, choices) { fail Problem.wants_privacy(first) }
      if wants_privacy(second, choices) { fail Problem.wants_privacy(second) }
      :pair(first, second)
    }
    else => fail Problem.crowded
  }
}

fn wants_privacy(id: Str, choices: Choices) -> Bool { choices.get(id) == :private_room }

// Whether these guests are charged for privacy just if they asked for it.
pub fn honors(guests: Guests, choices: Choices) -> Bool {
  guests.ids().all(id => (choices.get(id) == :private_room) == (guests is :private_room(_)))
}

pub fn Problem.explain(self, names: Map<Text, Text>) -> Text {
  match self {
    :crowded => "A room holds at most two people."
    :wants_privacy(id) =>
      "{names.get(id) else "Someone"} asked for privacy, so can't have a roommate."
    :placed_twice(id) => "{names.get(id) else "Someone"} is listed twice."
    :same_number(number) => "Two rooms are both numbered {number}."
  }
}
