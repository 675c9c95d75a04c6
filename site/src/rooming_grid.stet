// The board's rooms, between which a manager drags people.
import extra/sortable
import ../../share/rooms { Room }
import ../../src/rooming { Sheet }
import ./rooming_draft { RoomingDraft }
import ./rooming_parts { GuestTag, OwnNights, RoomLabel }
import ./words

// `list` has the draft's rooms as they would be saved, and `unplaced` those who aren't in one.
pub view RoomGrid(
  edit draft: RoomingDraft,
  list: List<Room>,
  unplaced: List<Text>,
  sheet: Sheet,
  is_frozen: Bool,
  on.edit_dates: Text,
) {
  live sleepers = rooms.sleepers(list, sheet.stay)
  live lucky = rooms.lucky_guests(list, sheet.stay)
  live has_own_dates = @sleepers.any(it => it.dates.has_own_date())

  // The board's first list has those who aren't at the hotel, and each of the others is a room.
  live lists = List.filled(1, unplaced) + @draft.entries.map(entry => copy entry.people)
  live board = sortable.board(@lists, it => copy it, it => name_in(sheet, it), on.move: move(value))

  fn move(made: sortable.Move<Text>) {
    if is_frozen { return }  // They were already being dragged.
    room: Int? = if made.to.list == 0 { none } else { made.to.list - 1 }
    @draft.move(made.id, room, made.before)
  }

  <ul class="rooms" inert={is_frozen}>
    for at, entry in @draft.entries key at {
      <li class="room" class.spare={entry.people.is_empty()}>
        <div class="door">
          <input
            aria-label="Number of room {at + 1}"
            placeholder="Room no."
            maxlength="12"
            value={edit @draft.entries[at].number}
          />
          <RoomLabel people={entry.people} list={list} lucky={@lucky} sheet={sheet}/>
        </div>
        <sortable.Column board={@board} index={at + 1} label="Room {at + 1}" class="beds">
          view row(person) {
            <GuestTag id={person} sheet={sheet}>
              if @has_own_dates and @sleepers.first_where(it => it.id == person) is some(sleeper) {
                <OwnNights
                  sleeper={sleeper}
                  name={name_in(sheet, person)}
                  stay={sheet.stay}
                  on.edit_dates={on.edit_dates(person)}
                />
              }
            </GuestTag>
          }
        </sortable.Column>
      </li>
    }
    <li class="room away">
      <div class="door"><b>"Not at the hotel"</b><small class="muted">"No charge"</small></div>
      <sortable.Column board={@board} index={0} label="Not at the hotel" class="beds">
        view row(person) { <GuestTag id={person} sheet={sheet}/> }
      </sortable.Column>
    </li>
  </ul>
}

fn name_in(sheet: Sheet, id: Str) -> Text { words.name(sheet.names, id) }
