// A rooming list as a manager rearranges it, before it's saved.
part proofs/rooming_draft

import ../../share/plan { Entry, PartStays, Problem }
import ../../share/rooms { Room }
import ../../share/stay { Stay }
import ../../src/luck { Standing }
import ../../src/rooming { Sheet }

// There's always an empty room to move someone into.
pub fn with_spare_room(take entries: List<Entry>) -> List<Entry> {
  if not entries.any(entry => entry.people.is_empty()) { entries.push(Entry {}) }
  entries
}

// `room` is a position in the list, or none to take them out of the hotel.
pub fn moved(take entries: List<Entry>, id: Text, room: Int?, before: Text?) -> List<Entry> {
  for edit entry in entries { entry.people.retain(other => other != id) }
  if room is some(at) {
    edit people = entries[at].people
    people.insert(people.find_where(other => other == before) else people.size, id)
  }

  with_spare_room(entries)
}

// Takes everyone else out of the hotel.
pub fn with_only(take entries: List<Entry>, people: [Text]) -> List<Entry> {
  for edit entry in entries { entry.people.retain(id => people.has(id)) }
  entries
}

// Whether someone takes over a bed in this room, so that a new suggestion should leave it alone.
fn is_hand_over(entry: Entry, part_stays: PartStays, sheet: Sheet) -> Bool {
  claim result
    == (entry.people.size >= 3
      and (every id in entry.people { sheet.choices.get(id) != :private_room })
      and is_never_crowded(entry.people, part_stays, sheet.stay))

  if entry.people.size < 3 { return false }
  list = plan.as_entered([entry], part_stays, sheet.choices, sheet.stay)
  plan.denied_privacy(entry.people, sheet.choices) is none
    and rooms.first_crowded_night(list, sheet.stay) is none
}

spec fn is_never_crowded(people: [Text], part_stays: PartStays, stay: Stay) -> Bool {
  every night in 0..stay.nights {
    people.count(id => plan.dates_of(id, part_stays).has_night(stay, night)) <= 2
  }
}

// Who is dealt out again when the manager asks for a new suggestion.
pub fn to_deal(entries: [Entry], part_stays: PartStays, sheet: Sheet) -> List<Text> {
  claim every id: Text { result.has(id) == is_dealt(id, entries, part_stays, sheet) }

  is_empty = entries.all(entry => entry.people.is_empty())
  others = entries.filter(entry => not is_hand_over(entry, part_stays, sheet))
  (if is_empty { sheet.suggested[..] } else { others[..] }).flat_map(entry => copy entry.people)
}

// They're in any room but a hand-over, or else the board is empty and the server's offer has them.
spec fn is_dealt(id: Text, entries: [Entry], part_stays: PartStays, sheet: Sheet) -> Bool {
  if not is_in_use(entries) { return has_bed(sheet.suggested, id) }
  any entry in entries {
    entry.people.has(id) and not is_hand_over(entry, part_stays, sheet)
  }
}

// The board once the server has suggested rooms for those who are dealt out.
pub fn with_suggestion(
  board: [Entry],
  suggested: [Entry],
  part_stays: PartStays,
  sheet: Sheet,
) -> List<Entry> {
  claim every at, entry in board {
    if is_hand_over(entry, part_stays, sheet) { result.get(at) == entry }
  }

  claim if plan.is_always_good(suggested, sheet.choices) {
    every entry in result { is_never_crowded(entry.people, part_stays, sheet.stay) }
  }

  claim if every entry in board { not is_hand_over(entry, part_stays, sheet) } {
    result == dealt_out(suggested, board)
  }

  // Everyone keeps their one bed, if the server gives one to each who is dealt out.
  claim if is_in_use(board)
      and (every id: Text { plan.times_listed(board, id) <= 1 })
      and (every id: Text {
        plan.times_listed(suggested, id) == Int(is_dealt(id, board, part_stays, sheet))
      }) {
    every id: Text {
      plan.times_listed(result, id) == plan.times_listed(board, id)
    }
  }

  groups = board.filter(entry => is_hand_over(entry, part_stays, sheet)) + suggested
  prove every id: Text {
    if is_in_use(board)
        and plan.times_listed(board, id) <= 1
        and plan.times_listed(suggested, id) == Int(is_dealt(id, board, part_stays, sheet)) {
      plan.times_listed(groups, id) == plan.times_listed(board, id)
    }
  } by {
    kept_or_dealt(board, suggested, entry => is_hand_over(entry, part_stays, sheet), id)
  }

  prove if plan.is_always_good(suggested, sheet.choices) {
    every group in groups { is_never_crowded(group.people, part_stays, sheet.stay) }
  }

  dealt = dealt_out(groups, board)
  proof order_crowds_no_room(dealt, groups, part_stays, sheet.stay)
  dealt
}

spec fn is_in_use(entries: [Entry]) -> Bool {
  any entry in entries { entry.people.size > 0 }
}

spec fn has_bed(entries: [Entry], id: Text) -> Bool {
  any entry in entries { entry.people.has(id) }
}

// Puts the suggested people in the board's rooms, whose numbers stay where they were typed. Those
// whose roommate hasn't changed stay where they are, and the rest fill the rooms that were in use
// before any spare one.
fn dealt_out(suggested: [Entry], board: [Entry]) -> List<Entry> {
  claim every at, entry in board {
    if suggested.has(entry) { result.get(at) == entry }
  }

  claim every entry in result {
    entry.people.size == 0 or any group in suggested { is_permutation(entry.people, group.people) }
  }

  claim if every id: Text {
    plan.times_listed(board, id) <= 1 and plan.times_listed(suggested, id) <= 1
  } {
    every id: Text {
      plan.times_listed(result, id) == plan.times_listed(suggested, id)
    }
  }

  movers = suggested.filter(group => not has_room_of(board, group))
  free = free_rooms(board, suggested)
  var entries: List<Entry> = board
  for turn, at in free {
    invariant entries.size == board.size
    invariant every i in 0..board.size {
      if free[..turn].has(i) {
        entries[i].people.size == 0
          or any group in movers { identical(entries[i].people, group.people) }
      } else {
        identical(entries[i], board[i])
      }
    }

    invariant every id: Text {
      plan.times_listed(entries, id) + free[..turn].sum(i => board[i].people.count(it => it == id))
        == plan.times_listed(board, id) + plan.times_listed(movers[..min(turn, movers.size)], id)
    }

    entries[at].people = movers.get(turn)?.people else []
  }

  prove every id: Text {
    if plan.times_listed(board, id) <= 1 and plan.times_listed(suggested, id) <= 1 {
      plan.times_listed(entries, id) + plan.times_listed(movers[min(free.size, movers.size)..], id)
        == plan.times_listed(suggested, id)
    }
  } by {
    stays_in_both(board, suggested, id)
  }

  entries.extend(movers[min(free.size, movers.size)..])
  with_spare_room(entries)
}

// The positions of the rooms that can take new people, with the spare ones last.
fn free_rooms(board: [Entry], suggested: [Entry]) -> List<Int> {
  claim result.all_distinct(at => at)
  claim every at: Int {
    result.has(at) == (0 <= at < board.size and not has_room_of(suggested, board[at]))
  }

  claim every id: Text {
    result.sum(at => board[at].people.count(it => it == id))
      == plan.times_listed(board.filter(entry => not has_room_of(suggested, entry)), id)
  }

  places = List.filled_by(board.size, at => at)
  prove identical(places, range_list(0, board.size))
  free = places.filter(at => not has_room_of(suggested, board[at]))
  prove every id: Text {
    free.sum(at => board[at].people.count(it => it == id))
      == plan.times_listed(board.filter(entry => not has_room_of(suggested, entry)), id)
  } by {
    by_position(board, free, entry => not has_room_of(suggested, entry), id)
  }

  free.sorted_by(at => board[at].people.is_empty())
}

fn has_room_of(entries: [Entry], group: Entry) -> Bool {
  claim result == any entry in entries { is_permutation(entry.people, group.people) }

  entries.any(entry => entry.people.sorted() == group.people.sorted())
}

// Why the server would refuse these rooms.
pub fn problem_with(entries: [Entry], part_stays: PartStays, sheet: Sheet) -> Problem? {
  _ = plan.to_rooms(entries, part_stays, sheet.choices, sheet.stay) catch problem { return problem }
  none
}

// Returns a sharer who has had the lucky room less than someone who is being given it.
pub fn passed_over(list: [Room], stay: Stay, line: [Standing]) -> Standing? {
  sharers = rooms.everyone(list.filter(room => not room.is_private))
  lucky = rooms.lucky_guests(list, stay)
  next = try line.first_where(it => sharers.has(it.id) and not lucky.has(it.id))
  if line.any(it => lucky.has(it.id) and it.turns > next.turns) { next } else { none }
}

// Whether two sharers are alone on the same night, when one room would have done for both.
pub fn has_several_alone(list: [Room], stay: Stay) -> Bool {
  wasteful_nights = stay.count_nights(night => {
    list.count(room => not room.is_private and room.headcount(stay, night) == 1) > 1
  })

  wasteful_nights > 0
}
