// Finds the rooms on a manager's board in which someone takes over a bed.
part proofs/hand_overs

import ../share/plan { Entry, PartStays }
import ../share/rooms
import ./entry_lists { has_bed, is_never_crowded, swapped, swapped_in }
import ./state { City }

// Whether someone takes over a bed in this room, so that a new suggestion should leave it alone.
pub fn is_hand_over(entry: Entry, part_stays: PartStays, city: City) -> Bool {
  claim result
    == (entry.people.size >= 3
      and (every id in entry.people { city.choices.get(id) != :private_room })
      and is_never_crowded(entry.people, part_stays, city.stay))

  if entry.people.size < 3 { return false }
  list = plan.as_entered([entry], part_stays, city.choices, city.stay)
  plan.denied_privacy(entry.people, city.choices) is none
    and rooms.first_crowded_night(list, city.stay) is none
}

pub fn hand_overs_on(board: [Entry], part_stays: PartStays, city: City) -> List<Entry> {
  claim every room in result { board.has(room) and is_hand_over(room, part_stays, city) }
  claim every entry in board {
    if is_hand_over(entry, part_stays, city) { result.has(entry) }
  }

  claim every id: Text {
    0 <= plan.times_listed(result, id) <= plan.times_listed(board, id)
  }

  board.filter(entry => is_hand_over(entry, part_stays, city))
}
