// What the rooming screen says about each person, each room and the whole list.
import icons { Icon }
import locale
import ../../share/plan { Entry, Problem }
import ../../share/rooms { Room }
import ../../src/rooming { Sheet }
import ./rooming_draft
import ./split_summary { SplitSummary }
import ./words

type Checked<T> = fine(T) | wrong(Problem)

fn check_room(people: [Text], sheet: Sheet) -> Checked<Room> {
  :fine(plan.to_rooms([Entry { people }], Map(), sheet.choices, sheet.stay)[0] catch problem {
    return :wrong(problem)
  })
}

fn check_list(entries: [Entry], sheet: Sheet) -> Checked<List<Room>> {
  :fine(plan.to_rooms(entries, Map(), sheet.choices, sheet.stay) catch problem {
    return :wrong(problem)
  })
}

pub view GuestTag(id: Text, sheet: Sheet) {
  live turns = sheet.line.first_where(it => it.id == id)?.turns else 0

  <span class="guest">
    <span>
      <span class="name">{words.name(sheet.names, id)}</span>
      if not sheet.on_tour.has(id) { <small class="off-tour">"Off tour"</small> }
      match sheet.choices.get(id) {
        some(:private_room) => <small>"Asked for privacy"</small>
        some(:no_bed) => <small>"Didn't ask for a bed"</small>
        none => <small>"Joined after the lock"</small>
        some(:sharing) => if sheet.requests.get(id) is some(wanted) {
          <small>"Asked for {wanted}"</small>
        }
      }
    </span>
    if @turns > 0 {
      <span
        class="turns"
        role="img"
        aria-label={@turns.with_noun("lucky turn", "lucky turns")}
        data-tip="Lucky turns in other cities"
      >
        <Icon name={icons.star}/>"{@turns}"
      </span>
    }
  </span>
}

pub view RoomLabel(people: List<Text>, sheet: Sheet) {
  if people.is_empty() {
    <small class="muted">"Spare room"</small>
    return
  }

  match check_room(people, sheet) {
    :fine(room) if room.is_private => <span class="badge">"Private"</span>
    :fine(room) if room.guests.size == 1 => <span class="badge gold">"Odd bed"</span>
    :fine(_) => {}
    :wrong(:crowded(_)) => <span class="badge danger">"Too many"</span>
    :wrong(_) => <span class="badge danger">"Must be alone"</span>
  }
}

// Shows what everyone would pay if the list were saved.
pub view Preview(entries: List<Entry>, sheet: Sheet) {
  <section class="preview">
    <h2>"If you save this"</h2>
    match check_list(entries, sheet) {
      :fine(list) => <SplitSummary stay={sheet.stay} list={list}/>
      :wrong(_) => <p class="empty">"The charges will show once the rooms are in order."</p>
    }
  </section>
}

// Says why the list can't be saved, or what may be unfair about it.
pub view Warnings(entries: List<Entry>, unplaced: List<Text>, sheet: Sheet) {
  live left_out = unplaced.filter(id => {
    sheet.on_tour.has(id) and sheet.choices.get(id) is some(:sharing | :private_room)
  })

  live their_names = locale.list(@left_out.map(id => words.name(sheet.names, id)))

  match check_list(entries, sheet) {
    :wrong(problem) => <p class="alert danger">{problem.explain(sheet.names)}</p>
    :fine(list) => {
      if rooming_draft.passed_over(list, sheet.stay, sheet.line) is some(next) {
        <p class="alert warning">"{next.name} has had the lucky room less often."</p>
      }
      if rooming_draft.has_several_alone(list, sheet.stay) {
        <p class="alert warning">"More than one sharer is alone, so every sharer pays more."</p>
      }
    }
  }
  if not @left_out.is_empty() {
    <p class="alert warning">"{@their_names} asked for a bed, but won't have one or be charged."</p>
  }
}
