// Where a manager says who sleeps where, by moving people between rooms.
import calls
import icons { Icon }
import router
import extra/sortable
import ../../share/plan { Entry }
import ../../share/rooms { Guest, Room }
import ../../src/rooming { Sheet }
import ./layout { Shell }
import ./part_stay_dialog { PartStayDialog }
import ./rooming_draft
import ./rooming_parts { GuestTag, OwnNights, Preview, RoomLabel, Warnings }
import ./words

view RoomingScreen(id: Text) at "/cities/{id}/rooms" in Shell {
  live sheet = await Server.rooming.sheet(id)

  <title>"Rooms in {@sheet.stay.city}"</title>
  <RoomingEditor id={id} sheet={@sheet}/>
}

view RoomingEditor(id: Text, sheet: Sheet) {
  var began: List<Room> = sheet.saved
  var entries = starting_entries(sheet)
  var part_stays = plan.part_stays_of(sheet.saved)
  var offered = sheet.suggested
  var placed_by_hand: List<Text> = []
  var editing_dates_of: Text? = none
  live placed = @entries.flat_map(entry => copy entry.people).sorted_by(it => name_in(sheet, it))
  live unplaced = sheet.line.map(it => copy it.id).filter(it => not @placed.has(it))
  live list = plan.as_entered(@entries, @part_stays, sheet.choices, sheet.stay)
  live problem = rooming_draft.problem_with(@entries, @part_stays, sheet)
  live sleepers = rooms.sleepers(@list, sheet.stay)
  live lucky = rooms.lucky_guests(@list, sheet.stay)
  live has_own_dates = @sleepers.any(it => it.dates.has_own_date())

  // The board's first list has those who aren't at the hotel, and each of the others is a room.
  live lists = List.filled(1, @unplaced) + @entries.map(entry => copy entry.people)
  live board = sortable.board(@lists, it => copy it, it => name_in(sheet, it), on.move: move(value))

  live is_changed =
    @entries != starting_entries(sheet) or @part_stays != plan.part_stays_of(sheet.saved)

  // The board stays on the screen until the next one has loaded, and a change that it took in that
  // time would go with it.
  live is_saving = Server.rooming.save.pending_for(id) is not none
  live is_closing = @is_saving or router.shown_url() != router.url

  task ask_before_losing_it {
    run while @is_changed

    await router.ask_before_leaving("Leave without saving these rooms?")
  }

  // Someone who leaves while the board is open only keeps a bed that a manager gave them.
  task follow_the_cast {
    restart on sheet.on_tour

    is_untouched_offer =
      @began.is_empty() and not @has_own_dates and @entries == plan.with_spare_room(@offered)
    @offered = sheet.suggested
    @entries = if is_untouched_offer {
      plan.with_spare_room(@offered)
    } else {
      rooming_draft.with_only(@entries, sheet.on_tour + @placed_by_hand + rooms.everyone(@began))
    }
  }

  fn move(made: sortable.Move<Text>) {
    if @is_closing { return }  // They were already being dragged.
    room: Int? = if made.to.list == 0 { none } else { made.to.list - 1 }
    if room is not none { @placed_by_hand.push(made.id) }
    @entries = rooming_draft.moved(@entries, made.id, room, made.before)
  }

  fn set_dates(guest: Guest) {
    if guest.dates.has_own_date() {
      @part_stays[guest.id] = guest.dates
      @placed_by_hand.push(guest.id)
    } else {
      _ = @part_stays.swap_remove(guest.id)
    }

    @editing_dates_of = none
  }

  fn use_theirs() {
    (@began, @entries) = (sheet.saved, starting_entries(sheet))
    @part_stays = plan.part_stays_of(sheet.saved)
  }

  // The board may change during the wait. An answer for the earlier one would undo that change, so
  // it's asked for again.
  action suggest() {
    skip if running

    loop {
      asked_about = (@entries, @part_stays)
      suggested = await Server.rooming.suggest(id, @entries, @part_stays)
      if asked_about != (@entries, @part_stays) { continue }
      @entries = suggested
      return
    }
  }

  fn save() {
    sent = @list

    // allow(unchecked-edit): `began` is the list that this draft was made from, not the latest one.
    await Server.rooming.save(id, calls.Seen.of(@began), @entries, @part_stays)
    @began = sent
    router.push("/cities/{id}")
  }

  <header>
    <hgroup>
      <h1>"Rooms in {sheet.stay.city}"</h1>
      <p>"Drag people between rooms, or tap a handle and then a room."</p>
    </hgroup>
    <div class="row">
      <button
        disabled={@is_closing or @placed.is_empty()}
        on.click={@editing_dates_of = @placed.first()}
      >
        <Icon name={icons.calendar_range}/>"Part stay"
      </button>
      <button disabled={@is_closing} aria-busy={suggest.running} on.click={suggest()}>
        <Icon name={icons.sparkles}/>"Suggest again"
      </button>
    </div>
  </header>
  <ul class="rooms" inert={@is_closing}>
    for at, entry in @entries key at {
      <li class="room" class.spare={entry.people.is_empty()}>
        <div class="door">
          <input
            aria-label="Number of room {at + 1}"
            placeholder="Room no."
            maxlength="12"
            value={edit @entries[at].number}
          />
          <RoomLabel people={entry.people} list={@list} lucky={@lucky} sheet={sheet}/>
        </div>
        <sortable.Column board={@board} index={at + 1} label="Room {at + 1}" class="beds">
          view row(person) {
            <GuestTag id={person} sheet={sheet}>
              if @has_own_dates and @sleepers.first_where(it => it.id == person) is some(sleeper) {
                <OwnNights
                  sleeper={sleeper}
                  name={name_in(sheet, person)}
                  stay={sheet.stay}
                  on.edit_dates={@editing_dates_of = person}
                />
              }
            </GuestTag>
          }
        </sortable.Column>
      </li>
    }
    <li class="room away">
      <div class="door"><b>"Not at the hotel"</b><small class="muted">"No charge"</small></div>
      <sortable.Column board={@board} index={0} label="Not at the hotel" class="beds">
        view row(person) { <GuestTag id={person} sheet={sheet}/> }
      </sortable.Column>
    </li>
  </ul>
  <Preview list={@list} problem={@problem} stay={sheet.stay}/>
  if @editing_dates_of is some(person) {
    <PartStayDialog
      first={person}
      placed={@placed}
      part_stays={@part_stays}
      sheet={sheet}
      on.set={set_dates(value)}
      on.close={@editing_dates_of = none}
    />
  }

  // This stays in view, since a large cast's rooms fill more than a screen.
  <footer class="save-bar">
    <div class="warnings">
      if sheet.saved != @began and not @is_closing {
        <div class="alert warning row">
          "Another manager has saved different rooms since you began."
          <button class="small" on.click={use_theirs()}>"Use theirs"</button>
          <button class="small" on.click={@began = sheet.saved}>"Keep mine"</button>
        </div>
      }
      <Warnings list={@list} problem={@problem} unplaced={@unplaced} sheet={sheet}/>
    </div>
    <div class="row">
      if @is_saving {
        <small role="status">"Saving…"</small>
      } else if not @is_closing {
        <small class="muted wide-only">"Nothing counts until you save."</small>
      }
      <button class="ghost end" on.click={router.push("/cities/{id}")}>"Cancel"</button>

      // A suggestion that arrived behind a save would be shown, and then lost.
      <button class="primary" disabled={suggest.running} on.click={await save()}>
        "Save rooms"
      </button>
    </div>
  </footer>
}

fn starting_entries(sheet: Sheet) -> List<Entry> {
  plan.with_spare_room(
    if sheet.saved.is_empty() { sheet.suggested } else { plan.entries_of(sheet.saved) }
  )
}

fn name_in(sheet: Sheet, id: Str) -> Text { words.name(sheet.names, id) }
