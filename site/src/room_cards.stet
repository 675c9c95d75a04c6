// A city's rooming list. Each card has a room's two beds, and what each guest pays for a night.
import icons { Icon }
import ../../share/rooms { Room }
import ../../share/split { Charge }
import ../../share/stay { Stay }
import ./layout { PersonName }
import ./words

pub view RoomCards(stay: Stay, list: List<Room>, names: Map<Text, Text>) {
  live charges = split.charges(stay.price, list)

  <ul class="rooms">
    for room in list key room.ids()[0] {
      is_lucky = rooms.is_lucky(list, stay, room.guests[0].id)
      <li class="room" class.lucky={is_lucky}>
        <div class="door">
          <b>{words.room_name(room.number)}</b>
          if is_lucky { <LuckyBadge/> }
          if room.is_private {
            <span class="badge"><Icon name={icons.key_round}/>"Private"</span>
          }
        </div>
        for charge in @charges.filter(it => room.ids().has(it.id)) {
          <Guest charge={charge} name={words.name(names, charge.id)}/>
        }
        match room.bed() {
          :shared => {}
          :private_room => <EmptyBed note="Paid for by its guest"/>
          :odd_bed => <EmptyBed note="Split among the sharers"/>
        }
      </li>
    }
  </ul>
}

view Guest(charge: Charge, name: Str) {
  <div class="bed">
    <PersonName name={name}/><span class="number end nightly">{words.dollars(charge.nightly)}</span>
  </div>
}

view EmptyBed(note: Str) {
  <div class="bed unused"><Icon name={icons.bed_single} aria-label="Empty bed"/>{note}</div>
}

pub view LuckyBadge() {
  <span class="badge gold"><Icon name={icons.star}/>"Lucky room"</span>
}
