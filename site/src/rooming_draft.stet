// A rooming list as a manager rearranges it, before it's saved.
import ../../share/plan { Entry, PartStays, Problem }
import ../../share/rooms { Room }
import ../../share/stay { Stay }
import ../../src/luck { Standing }
import ../../src/rooming { Sheet }

// There's always an empty room to move someone into.
pub fn with_spare_room(take entries: List<Entry>) -> List<Entry> {
  if not entries.any(entry => entry.people.is_empty()) { entries.push(Entry {}) }
  entries
}

// `room` is a position in the list, or none to take them out of the hotel.
pub fn moved(take entries: List<Entry>, id: Text, room: Int?, before: Text?) -> List<Entry> {
  for edit entry in entries { entry.people.retain(other => other != id) }
  if room is some(at) {
    edit people = entries[at].people
    people.insert(people.find_where(other => other == before) else people.size, id)
  }

  with_spare_room(entries)
}

// Takes everyone else out of the hotel.
pub fn with_only(take entries: List<Entry>, people: [Text]) -> List<Entry> {
  for edit entry in entries { entry.people.retain(id => people.has(id)) }
  entries
}

// Whether someone takes over a bed in this room, so that a new suggestion should leave it alone.
fn is_hand_over(entry: Entry, part_stays: PartStays, sheet: Sheet) -> Bool {
  if entry.people.size < 3 { return false }
  list = plan.as_entered([entry], part_stays, sheet.choices, sheet.stay)
  plan.denied_privacy(entry.people, sheet.choices) is none
    and rooms.first_crowded_night(list, sheet.stay) is none
}

// Who is dealt out again when the manager asks for a new suggestion.
pub fn to_deal(entries: [Entry], part_stays: PartStays, sheet: Sheet) -> List<Text> {
  // Nobody loses a bed, and nobody gains one that the server's own offer wouldn't give them.
  claim every entry in entries {
    is_hand_over(entry, part_stays, sheet) or every id in entry.people { result.has(id) }
  }

  claim every id in result { has_bed(entries, id) or has_bed(sheet.suggested, id) }

  is_empty = entries.all(entry => entry.people.is_empty())
  others = entries.filter(entry => not is_hand_over(entry, part_stays, sheet))
  (if is_empty { sheet.suggested[..] } else { others[..] }).flat_map(entry => copy entry.people)
}

// The board once the server has suggested rooms for those who are dealt out.
pub fn with_suggestion(
  board: [Entry],
  suggested: [Entry],
  part_stays: PartStays,
  sheet: Sheet,
) -> List<Entry> {
  hand_overs = board.filter(entry => is_hand_over(entry, part_stays, sheet))
  dealt_out(hand_overs + suggested, board)
}

spec fn has_bed(entries: [Entry], id: Text) -> Bool {
  any entry in entries { entry.people.has(id) }
}

// Puts the suggested people in the board's rooms, whose numbers stay where they were typed. Those
// whose roommate hasn't changed stay where they are, and the rest fill the rooms that were in use
// before any spare one.
fn dealt_out(suggested: [Entry], board: [Entry]) -> List<Entry> {
  movers = suggested.filter(group => not has_room_of(board, group))
  free = List
    .filled_by(board.size, at => at)
    .filter(at => not has_room_of(suggested, board[at]))
    .sorted_by(at => board[at].people.is_empty())

  var entries: List<Entry> = board
  for turn, at in free { entries[at].people = movers.get(turn)?.people else [] }
  entries.extend(movers[min(free.size, movers.size)..])
  with_spare_room(entries)
}

fn has_room_of(entries: [Entry], group: Entry) -> Bool {
  entries.any(entry => entry.people.sorted() == group.people.sorted())
}

// Why the server would refuse these rooms.
pub fn problem_with(entries: [Entry], part_stays: PartStays, sheet: Sheet) -> Problem? {
  _ = plan.to_rooms(entries, part_stays, sheet.choices, sheet.stay) catch problem { return problem }
  none
}

// Returns a sharer who has had the lucky room less than someone who is being given it.
pub fn passed_over(list: [Room], stay: Stay, line: [Standing]) -> Standing? {
  sharers = rooms.everyone(list.filter(room => not room.is_private))
  lucky = rooms.lucky_guests(list, stay)
  next = try line.first_where(it => sharers.has(it.id) and not lucky.has(it.id))
  if line.any(it => lucky.has(it.id) and it.turns > next.turns) { next } else { none }
}

// Whether two sharers are alone on the same night, when one room would have done for both.
pub fn has_several_alone(list: [Room], stay: Stay) -> Bool {
  wasteful_nights = stay.count_nights(night => {
    list.count(room => not room.is_private and room.headcount(stay, night) == 1) > 1
  })

  wasteful_nights > 0
}
