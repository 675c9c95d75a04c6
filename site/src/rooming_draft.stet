// A rooming list as a manager rearranges it, before it's saved.
import ../../share/plan { Entry, PartStays, Problem }
import ../../share/rooms { Room }
import ../../share/stay { Stay }
import ../../src/luck { Standing }
import ../../src/rooming { Sheet }

// `room` is a position in the list, or none to take them out of the hotel.
pub fn moved(take entries: List<Entry>, id: Text, room: Int?, before: Text?) -> List<Entry> {
  for edit entry in entries { entry.people.retain(other => other != id) }
  if room is some(at) {
    edit people = entries[at].people
    people.insert(people.find_where(other => other == before) else people.size, id)
  }

  plan.with_spare_room(entries)
}

// Takes everyone else out of the hotel.
pub fn with_only(take entries: List<Entry>, people: [Text]) -> List<Entry> {
  for edit entry in entries { entry.people.retain(id => people.has(id)) }
  entries
}

// Why the server would refuse these rooms.
pub fn problem_with(entries: [Entry], part_stays: PartStays, sheet: Sheet) -> Problem? {
  _ = plan.to_rooms(entries, part_stays, sheet.choices, sheet.stay) catch problem { return problem }
  none
}

// Returns a sharer who has had the lucky room less than someone who is being given it. This judges
// any board, so it goes by who would really get a turn, with their dates. "Suggest again" only asks
// who would be listed alone, so it can suggest a board that this warns of.
pub fn sharer_with_fewer_turns(list: [Room], stay: Stay, line: [Standing]) -> Standing? {
  sharers = rooms.everyone(list.filter(room => not room.is_private))
  lucky = rooms.lucky_guests(list, stay)
  next = try line.first_where(it => sharers.has(it.id) and not lucky.has(it.id))
  if line.any(it => lucky.has(it.id) and it.turns > next.turns) { next } else { none }
}

// Whether two sharers are alone on the same night, when one room would have done for both.
pub fn has_several_alone(list: [Room], stay: Stay) -> Bool {
  wasteful_nights = stay.count_nights(night => {
    list.count(room => not room.is_private and room.headcount(stay, night) == 1) > 1
  })

  wasteful_nights > 0
}
