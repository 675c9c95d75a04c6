// Puts a suggestion into the rooms of a manager's board.
part proofs/dealing

import ../share/plan { Entry, PartStays }
import ../share/stay { Stay }
import ./entry_lists { are_fit, has_bed, has_room_of, is_never_crowded }
import ./state { City }

// Puts the suggested people in the board's rooms, whose numbers stay where they were typed. Those
// whose roommate hasn't changed stay where they are, and the rest fill the rooms that were in use
// before any spare one.
pub fn dealt_out(suggested: [Entry], board: [Entry]) -> List<Entry> {
  claim every at, entry in board {
    if suggested.has(entry) { result.get(at) == entry }
  }

  claim every entry in result {
    entry.people.size == 0 or any group in suggested { is_permutation(entry.people, group.people) }
  }

  claim if every id: Text {
    plan.times_listed(board, id) <= 1 and plan.times_listed(suggested, id) <= 1
  } {
    every id: Text {
      plan.times_listed(result, id) == plan.times_listed(suggested, id)
    }
  }

  movers = suggested.filter(group => not has_room_of(board, group))
  free = free_rooms(board, suggested)
  var entries: List<Entry> = board
  for turn, at in free {
    invariant entries.size == board.size
    invariant every i in 0..board.size {
      if free[..turn].has(i) {
        entries[i].people.size == 0
          or any group in movers { identical(entries[i].people, group.people) }
      } else {
        identical(entries[i], board[i])
      }
    }

    invariant every id: Text {
      plan.times_listed(entries, id) + free[..turn].sum(i => board[i].people.count(it => it == id))
        == plan.times_listed(board, id) + plan.times_listed(movers[..min(turn, movers.size)], id)
    }

    entries[at].people = movers.get(turn)?.people else []
  }

  prove every id: Text {
    if plan.times_listed(board, id) <= 1 and plan.times_listed(suggested, id) <= 1 {
      plan.times_listed(entries, id) + plan.times_listed(movers[min(free.size, movers.size)..], id)
        == plan.times_listed(suggested, id)
    }
  } by {
    stays_in_both(board, suggested, id)
  }

  entries.extend(movers[min(free.size, movers.size)..])
  plan.with_spare_room(entries)
}

// The positions of the rooms that can take new people, with the spare ones last.
fn free_rooms(board: [Entry], suggested: [Entry]) -> List<Int> {
  claim result.all_distinct(at => at)
  claim every at: Int {
    result.has(at) == (0 <= at < board.size and not has_room_of(suggested, board[at]))
  }

  claim every id: Text {
    result.sum(at => board[at].people.count(it => it == id))
      == plan.times_listed(board.filter(entry => not has_room_of(suggested, entry)), id)
  }

  places = List.filled_by(board.size, at => at)
  prove identical(places, range_list(0, board.size))
  free = places.filter(at => not has_room_of(suggested, board[at]))
  prove every id: Text {
    free.sum(at => board[at].people.count(it => it == id))
      == plan.times_listed(board.filter(entry => not has_room_of(suggested, entry)), id)
  } by {
    by_position(board, free, entry => not has_room_of(suggested, entry), id)
  }

  free.sorted_by(at => board[at].people.is_empty())
}
