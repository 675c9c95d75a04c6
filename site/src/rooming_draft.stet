// A rooming list as a manager rearranges it, before it's saved.
import ../../share/plan { Entry, PartStays, Problem }
import ../../share/rooms { Guest, Room }
import ../../src/rooming { Sheet }

pub data RoomingDraft {
  entries: List<Entry>,
  part_stays: PartStays,
  began: List<Room>,  // The saved rooms that it was made from, which may not be the latest.
  offered: List<Entry>,  // The server's offer when the cast last changed.
  placed_by_hand: List<Text>,  // Those whom a manager has given a room or dates on this board.
}

// A fresh one has the saved rooms, or the server's offer if there are none.
pub fn RoomingDraft.new(sheet: Sheet) -> RoomingDraft {
  RoomingDraft {
    entries: plan.with_spare_room(
      if sheet.saved.is_empty() { sheet.suggested } else { plan.entries_of(sheet.saved) }
    ),
    part_stays: plan.part_stays_of(sheet.saved),
    began: sheet.saved,
    offered: sheet.suggested,
    placed_by_hand: [],
  }
}

pub fn RoomingDraft.is_changed(self, sheet: Sheet) -> Bool {
  fresh = RoomingDraft(sheet)
  @entries != fresh.entries or @part_stays != fresh.part_stays
}

// Everyone who is in a room.
pub fn RoomingDraft.placed(self) -> List<Text> { @entries.flat_map(entry => copy entry.people) }

// The rooms as they would be saved, good or not.
pub fn RoomingDraft.as_rooms(self, sheet: Sheet) -> List<Room> {
  plan.as_entered(@entries, @part_stays, sheet.choices, sheet.stay)
}

// Why the server would refuse them.
pub fn RoomingDraft.problem(self, sheet: Sheet) -> Problem? {
  _ = plan.to_rooms(@entries, @part_stays, sheet.choices, sheet.stay) catch found { return found }
  none
}

// `room` is a position in the list, or none to take them out of the hotel.
pub fn RoomingDraft.move(edit self, id: Text, room: Int?, before: Text?) {
  for edit entry in @entries { entry.people.retain(other => other != id) }
  if room is some(at) {
    edit people = @entries[at].people
    people.insert(people.find_where(other => other == before) else people.size, id)
    @placed_by_hand.push(id)
  }

  @entries = plan.with_spare_room(@entries)
}

pub fn RoomingDraft.set_dates(edit self, guest: Guest) {
  if guest.dates.has_own_date() {
    @part_stays[guest.id] = guest.dates
    @placed_by_hand.push(guest.id)
  } else {
    _ = @part_stays.swap_remove(guest.id)
  }
}

// Call this when someone leaves the tour or comes back. An untouched offer is made afresh. On any
// other board, a leaver only keeps a bed that a manager gave them.
pub fn RoomingDraft.follow_cast(edit self, sheet: Sheet) {
  if @is_untouched_offer() {
    @entries = plan.with_spare_room(sheet.suggested)
  } else {
    may_stay = sheet.on_tour + @placed_by_hand + rooms.everyone(@began)
    for edit entry in @entries { entry.people.retain(id => may_stay.has(id)) }
  }

  @offered = sheet.suggested
}

fn RoomingDraft.is_untouched_offer(self) -> Bool {
  @began.is_empty()
    and @entries == plan.with_spare_room(@offered)
    and not @placed().any(id => plan.dates_of(id, @part_stays).has_own_date())
}

// Starts again from the rooms that another manager has saved, but goes on following the cast from
// where it was.
pub fn RoomingDraft.use_theirs(edit self, sheet: Sheet) {
  self = RoomingDraft { ..RoomingDraft(sheet), offered: @offered, placed_by_hand: @placed_by_hand }
}

// Lets this draft be saved over those rooms.
pub fn RoomingDraft.keep_mine(edit self, sheet: Sheet) { @began = sheet.saved }
