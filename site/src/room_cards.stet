// A city's rooming list. Each card has a room's guests, and what each pays for a night.
import icons { Icon }
import ../../share/rooms { Room, Sleeper }
import ../../share/split { Charge }
import ../../share/stay { Stay }
import ./layout { PersonName }
import ./words

pub view RoomCards(stay: Stay, list: List<Room>, names: Map<Text, Text>) {
  live charges = split.charges(stay, list)
  live lucky = rooms.lucky_guests(list, stay)

  <ul class="rooms">
    for room in list key room.ids()[0] {
      is_lucky = room.guests.any(guest => @lucky.has(guest.id))
      <li class="room" class.lucky={is_lucky}>
        <div class="door">
          <b>{words.room_name(room.number)}</b>
          if is_lucky { <LuckyBadge/> }
          if room.is_private {
            <span class="badge"><Icon name={icons.key_round}/>"Private"</span>
          }
        </div>
        for guest in room.guests key guest.id {
          charge = @charges.first_where(it => it.sleeper.id == guest.id)
            else panic("every guest is charged")
          <Guest charge={charge} name={words.name(names, guest.id)} stay={stay}/>
        }
        if room.is_private {
          <EmptyBed note="Paid for by its guest"/>
        } else if room.guests.size == 1 {
          <EmptyBed note="Split among the sharers"/>
        }
      </li>
    }
  </ul>
}

view Guest(charge: Charge, name: Str, stay: Stay) {
  live notes = notes_on(charge.sleeper, stay)

  <div class="bed">
    <PersonName name={name}/><span class="number end nightly">{words.nightly(charge.nightly)}</span>
    if not @notes.is_empty() { <small class="own-nights">{@notes.join(" · ")}</small> }
  </div>
}

fn notes_on(sleeper: Sleeper, stay: Stay) -> List<Text> {
  var notes = List<Text>()
  if sleeper.dates.has_own_date() { notes.push(words.own_dates(sleeper.dates, stay)) }
  if words.nights_alone(sleeper) is some(note) { notes.push(note) }
  notes
}

view EmptyBed(note: Str) {
  <div class="bed unused"><Icon name={icons.bed_single} aria-label="Empty bed"/>{note}</div>
}

pub view LuckyBadge() {
  <span class="badge gold"><Icon name={icons.star}/>"Lucky room"</span>
}
