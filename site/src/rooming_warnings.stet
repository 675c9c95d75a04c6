// What the board warns a manager of before they save.
import locale
import ../../share/plan { Problem }
import ../../share/rooms { Room }
import ../../share/stay { Stay }
import ../../src/luck { Standing }
import ../../src/rooming { Sheet }
import ./words

// With more people than this, a warning counts them. "Not at the hotel" has all their names.
const most_named = 3

// Says why the list can't be saved, or what may be unfair about it.
pub view Warnings(list: List<Room>, problem: Problem?, unplaced: List<Text>, sheet: Sheet) {
  live left_out = unplaced.filter(id => {
    sheet.on_tour.has(id) and sheet.choices.get(id) is some(:sharing | :private_room)
  })

  live who: Text = if @left_out.size > most_named {
    "{@left_out.size} people"
  } else {
    locale.list(@left_out.map(id => words.name(sheet.names, id)))
  }

  match problem {
    some(reason) => <p class="alert danger">{reason.explain(sheet.names)}</p>
    none => {
      if sharer_with_fewer_turns(list, sheet.stay, sheet.line) is some(next) {
        <p class="alert warning">"{next.name} has had the lucky room less often."</p>
      }
      if has_several_alone(list, sheet.stay) {
        <p class="alert warning">"More than one sharer is alone, so every sharer pays more."</p>
      }
    }
  }
  if not @left_out.is_empty() {
    <p class="alert warning">"{@who} asked for a bed, but won't have one or be charged."</p>
  }
}

// Returns a sharer who has had the lucky room less than someone who is being given it. This judges
// any board, so it goes by who would really get a turn, with their dates. "Suggest again" only asks
// who would be listed alone, so it can suggest a board that this warns of.
fn sharer_with_fewer_turns(list: [Room], stay: Stay, line: [Standing]) -> Standing? {
  sharers = rooms.everyone(list.filter(room => not room.is_private))
  lucky = rooms.lucky_guests(list, stay)
  next = try line.first_where(it => sharers.has(it.id) and not lucky.has(it.id))
  if line.any(it => lucky.has(it.id) and it.turns > next.turns) { next } else { none }
}

// Whether two sharers are alone on the same night, when one room would have done for both.
fn has_several_alone(list: [Room], stay: Stay) -> Bool {
  wasteful_nights = stay.count_nights(night => {
    list.count(room => not room.is_private and room.headcount(stay, night) == 1) > 1
  })

  wasteful_nights > 0
}
