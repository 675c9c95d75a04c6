// What the rooming screen says about each person, each room and the whole list.
import icons { Icon }
import ../../share/plan { Problem }
import ../../share/rooms { Room, Sleeper }
import ../../share/stay { Stay }
import ../../src/rooming { Sheet }
import ./split_summary { SplitSummary }
import ./words

pub view GuestTag(id: Text, sheet: Sheet, children: view()) {
  live turns = sheet.line.first_where(it => it.id == id)?.turns else 0

  <span class="guest">
    <span>
      <span class="name">{words.name(sheet.names, id)}</span>
      if not sheet.on_tour.has(id) { <small class="off-tour">"Off tour"</small> }
      match sheet.choices.get(id) {
        some(:private_room) => <small>"Asked for privacy"</small>
        some(:no_bed) => <small>"Didn't ask for a bed"</small>
        none => <small>"Joined after the lock"</small>
        some(:sharing) => if sheet.requests.get(id) is some(wanted) {
          <small>"Asked for {wanted}"</small>
        }
      }
      children()
    </span>
    if @turns > 0 {
      <span
        class="turns"
        role="img"
        aria-label={@turns.with_noun("lucky turn", "lucky turns")}
        data-tip="Lucky turns in other cities"
      >
        <Icon name={icons.star}/>"{@turns}"
      </span>
    }
  </span>
}

pub view OwnNights(sleeper: Sleeper, name: Str, stay: Stay, on.edit_dates) {
  if sleeper.dates.has_own_date() {
    dates = words.own_dates(sleeper.dates, stay)
    <button class="link own-dates" aria-label="{name}'s dates: {dates}" on.click={on.edit_dates()}>
      {dates}
    </button>
  }
  if words.nights_alone(sleeper) is some(note) { <small class="alone">{note}</small> }
}

// `list` has all the board's rooms, and `lucky` all those who would have a turn.
pub view RoomLabel(people: List<Text>, list: List<Room>, lucky: List<Text>, sheet: Sheet) {
  match list.first_where(room => people.has(room.guests[0].id)) {
    none => <small class="muted">"Spare room"</small>
    some(room) => if rooms.first_crowded_night([room], sheet.stay) is not none {
      <span class="badge danger">"Too many"</span>
    } else if plan.denied_privacy(people, sheet.choices) is not none {
      <span class="badge danger">"Must be alone"</span>
    } else if room.is_private {
      <span class="badge">"Private"</span>
    } else if people.any(id => lucky.has(id)) {
      <span class="badge gold">"Lucky room"</span>
    }
  }
}

// Shows what everyone would pay if the list were saved.
pub view Preview(list: List<Room>, problem: Problem?, stay: Stay) {
  <section class="preview">
    <h2>"If you save this"</h2>
    if problem is none {
      <SplitSummary stay={stay} list={list}/>
    } else {
      <p class="empty">"The charges will show once the rooms are in order."</p>
    }
  </section>
}
