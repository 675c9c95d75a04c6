// Finds the hand-overs on a manager's board, and puts a suggestion into its rooms.
part proofs/dealing

import ../share/plan { Entry, PartStays }
import ../share/rooms
import ../share/stay { Stay }
import ./state { City }

// Whether someone takes over a bed in this room, so that a new suggestion should leave it alone.
pub fn is_hand_over(entry: Entry, part_stays: PartStays, city: City) -> Bool {
  claim result
    == (entry.people.size >= 3
      and (every id in entry.people { city.choices.get(id) != :private_room })
      and is_never_crowded(entry.people, part_stays, city.stay))

  if entry.people.size < 3 { return false }
  list = plan.as_entered([entry], part_stays, city.choices, city.stay)
  plan.denied_privacy(entry.people, city.choices) is none
    and rooms.first_crowded_night(list, city.stay) is none
}

pub fn hand_overs(board: [Entry], part_stays: PartStays, city: City) -> List<Entry> {
  claim every room in result { board.has(room) and is_hand_over(room, part_stays, city) }
  claim every entry in board {
    if is_hand_over(entry, part_stays, city) { result.has(entry) }
  }

  claim every id: Text {
    0 <= plan.times_listed(result, id) <= plan.times_listed(board, id)
  }

  board.filter(entry => is_hand_over(entry, part_stays, city))
}

spec fn is_never_crowded(people: [Text], part_stays: PartStays, stay: Stay) -> Bool {
  every night in 0..stay.nights {
    people.count(id => plan.dates_of(id, part_stays).has_night(stay, night)) <= 2
  }
}

// No room has more than two people on one night, or a roommate for someone who asked for privacy.
pub spec fn are_fit(entries: [Entry], part_stays: PartStays, city: City) -> Bool {
  every entry in entries {
    is_never_crowded(entry.people, part_stays, city.stay)
      and plan.keeps_privacy(entry.people, city.choices)
  }
}

pub fn has_bed(entries: [Entry], id: Text) -> Bool {
  claim result == (plan.times_listed(entries, id) > 0)
  claim result == any entry in entries { entry.people.has(id) }

  entries.any(entry => entry.people.has(id))
}

pub fn guests_of(entries: [Entry]) -> List<Text> {
  claim every id: Text { result.has(id) == has_bed(entries, id) }

  entries.flat_map(entry => copy entry.people)
}

pub fn without_room_of(entries: [Entry], guest: Text) -> List<Entry> {
  claim not has_bed(result, guest) and every entry in result { entries.has(entry) }
  claim every entry in entries { entry.people.has(guest) or result.has(entry) }
  claim every id: Text {
    0 <= plan.times_listed(result, id) <= plan.times_listed(entries, id)
  }

  entries.filter(entry => not entry.people.has(guest))
}

// The same rooms, with these two in each other's places.
pub fn swapped(entries: [Entry], one: Text, other: Text) -> List<Entry> {
  claim result.size == entries.size
    and every at, entry in entries { result[at] == swapped_in(entry, one, other) }
  claim every id: Text {
    plan.times_listed(result, id) == plan.times_listed(entries, in_place_of(id, one, other))
  }

  entries.map(entry => swapped_in(entry, one, other))
}

pub fn swapped_in(entry: Entry, one: Text, other: Text) -> Entry {
  claim every id: Text {
    result.people.count(it => it == id)
      == entry.people.count(it => it == in_place_of(id, one, other))
  }

  claim if not entry.people.has(one) and not entry.people.has(other) { result == entry }

  Entry { ..entry, people: entry.people.map(id => in_place_of(id, one, other)) }
}

pub fn in_place_of(id: Text, one: Text, other: Text) -> Text {
  if id == one { other } else if id == other { one } else { id }
}

// Puts the suggested people in the board's rooms, whose numbers stay where they were typed. Those
// whose roommate hasn't changed stay where they are, and the rest fill the rooms that were in use
// before any spare one.
pub fn dealt_out(suggested: [Entry], board: [Entry]) -> List<Entry> {
  claim every at, entry in board {
    if suggested.has(entry) { result.get(at) == entry }
  }

  claim every entry in result {
    entry.people.size == 0 or any group in suggested { is_permutation(entry.people, group.people) }
  }

  claim if every id: Text {
    plan.times_listed(board, id) <= 1 and plan.times_listed(suggested, id) <= 1
  } {
    every id: Text {
      plan.times_listed(result, id) == plan.times_listed(suggested, id)
    }
  }

  movers = suggested.filter(group => not has_room_of(board, group))
  free = free_rooms(board, suggested)
  var entries: List<Entry> = board
  for turn, at in free {
    invariant entries.size == board.size
    invariant every i in 0..board.size {
      if free[..turn].has(i) {
        entries[i].people.size == 0
          or any group in movers { identical(entries[i].people, group.people) }
      } else {
        identical(entries[i], board[i])
      }
    }

    invariant every id: Text {
      plan.times_listed(entries, id) + free[..turn].sum(i => board[i].people.count(it => it == id))
        == plan.times_listed(board, id) + plan.times_listed(movers[..min(turn, movers.size)], id)
    }

    entries[at].people = movers.get(turn)?.people else []
  }

  prove every id: Text {
    if plan.times_listed(board, id) <= 1 and plan.times_listed(suggested, id) <= 1 {
      plan.times_listed(entries, id) + plan.times_listed(movers[min(free.size, movers.size)..], id)
        == plan.times_listed(suggested, id)
    }
  } by {
    stays_in_both(board, suggested, id)
  }

  entries.extend(movers[min(free.size, movers.size)..])
  plan.with_spare_room(entries)
}

// The positions of the rooms that can take new people, with the spare ones last.
fn free_rooms(board: [Entry], suggested: [Entry]) -> List<Int> {
  claim result.all_distinct(at => at)
  claim every at: Int {
    result.has(at) == (0 <= at < board.size and not has_room_of(suggested, board[at]))
  }

  claim every id: Text {
    result.sum(at => board[at].people.count(it => it == id))
      == plan.times_listed(board.filter(entry => not has_room_of(suggested, entry)), id)
  }

  places = List.filled_by(board.size, at => at)
  prove identical(places, range_list(0, board.size))
  free = places.filter(at => not has_room_of(suggested, board[at]))
  prove every id: Text {
    free.sum(at => board[at].people.count(it => it == id))
      == plan.times_listed(board.filter(entry => not has_room_of(suggested, entry)), id)
  } by {
    by_position(board, free, entry => not has_room_of(suggested, entry), id)
  }

  free.sorted_by(at => board[at].people.is_empty())
}

fn has_room_of(entries: [Entry], group: Entry) -> Bool {
  claim result == any entry in entries { is_permutation(entry.people, group.people) }

  entries.any(entry => entry.people.sorted() == group.people.sorted())
}
