// Where a manager says who sleeps where, by moving people between rooms.
import icons { Icon }
import router
import ../../share/rooms { Guest }
import ../../src/rooming { Sheet }
import ./layout { Shell }
import ./part_stay_dialog { PartStayDialog }
import ./rooming_draft { RoomingDraft }
import ./rooming_grid { RoomGrid }
import ./rooming_parts { Preview }
import ./rooming_save_bar { SaveBar }
import ./rooming_warnings { Warnings }
import ./words

view RoomingScreen(id: Text) at "/cities/{id}/rooms" in Shell {
  live sheet = await Server.rooming.sheet(id)

  <title>"Rooms in {@sheet.stay.city}"</title>
  <RoomingEditor id={id} sheet={@sheet}/>
}

view RoomingEditor(id: Text, sheet: Sheet) {
  var draft = RoomingDraft(sheet)
  var editing_dates_of: Text? = none
  live placed = @draft.placed().sorted_by(it => words.name(sheet.names, it))
  live unplaced = sheet.line.map(it => copy it.id).filter(it => not @placed.has(it))
  live list = @draft.as_rooms(sheet)
  live problem = @draft.problem(sheet)

  // The board stays on the screen until the next one has loaded, and a change that it took in that
  // time would go with it.
  live is_closing =
    Server.rooming.save.pending_for(id) is not none or router.shown_url() != router.url

  task ask_before_losing_it {
    run while @draft.is_changed(sheet)

    await router.ask_before_leaving("Leave without saving these rooms?")
  }

  task follow_the_cast {
    restart on sheet.on_tour

    @draft.follow_cast(sheet)
  }

  // A reload puts typed room numbers back only if nothing else was changed, so that a board doesn't
  // look whole when it isn't. The page misses a form's change to `draft`, but it does see this.
  var has_set_dates = false

  fn set_dates(guest: Guest) {
    var changed = @draft
    changed.set_dates(guest)
    if changed != @draft { (@draft, @has_set_dates) = (changed, true) }
    @editing_dates_of = none
  }

  // The board may change during the wait. An answer for the earlier one would undo that change, so
  // it's asked for again.
  action suggest() {
    skip if running

    loop {
      asked_about = (@draft.entries, @draft.part_stays)
      suggested = await Server.rooming.suggest(id, @draft.entries, @draft.part_stays)
      if asked_about != (@draft.entries, @draft.part_stays) { continue }
      @draft.entries = suggested
      return
    }
  }

  <header>
    <hgroup>
      <h1>"Rooms in {sheet.stay.city}"</h1>
      <p>"Drag people between rooms, or tap a handle and then a room."</p>
    </hgroup>
    <div class="row">
      <button
        disabled={@is_closing or @placed.is_empty()}
        on.click={@editing_dates_of = @placed.first()}
      >
        <Icon name={icons.calendar_range}/>"Part stay"
      </button>
      <button disabled={@is_closing} aria-busy={suggest.running} on.click={suggest()}>
        <Icon name={icons.sparkles}/>"Suggest again"
      </button>
    </div>
  </header>
  <RoomGrid
    draft={edit @draft}
    list={@list}
    unplaced={@unplaced}
    sheet={sheet}
    is_frozen={@is_closing}
    on.edit_dates={@editing_dates_of = value}
  />
  <Preview list={@list} problem={@problem} stay={sheet.stay}/>
  if @editing_dates_of is some(person) {
    <PartStayDialog
      first={person}
      placed={@placed}
      part_stays={@draft.part_stays}
      sheet={sheet}
      on.set={set_dates(value)}
      on.close={@editing_dates_of = none}
    />
  }
  <SaveBar
    id={id}
    draft={edit @draft}
    sheet={sheet}
    is_closing={@is_closing}
    is_suggesting={suggest.running}
  >
    <Warnings list={@list} problem={@problem} unplaced={@unplaced} sheet={sheet}/>
  </SaveBar>
}
