// Shows the sums behind a city's charges, so that anyone can check them.
import ../../share/rooms { Room }
import ../../share/split { Charge, Nightly }
import ../../share/stay { Stay }
import ./words

pub view SplitSummary(stay: Stay, list: List<Room>) {
  live shares = split.charges(stay, list).filter(it => not it.sleeper.is_private())

  <dl class="stats split-summary">
    <div>
      <dt>"Each sharer, per night"</dt>
      <dd>{span_of(@shares)}</dd>
      <dd>{division(list.filter(room => not room.is_private), stay)}</dd>
    </div>
    <div>
      <dt>"Private, per night"</dt>
      <dd>{words.dollars(stay.price)}</dd>
      <dd>{room_count(list.count(room => room.is_private))}</dd>
    </div>
    <div>
      <dt>"The hotel's bill"</dt>
      <dd>{words.dollars(split.hotel_bill(stay, list))}</dd>
      <dd>{booking(list, stay)}</dd>
    </div>
  </dl>
  if @shares.size == 1 { <LoneSharerWarning/> }
}

// What the sharers in these rooms divide, and among what.
fn division(shared: [Room], stay: Stay) -> Text {
  sharers = rooms.sleepers(shared, stay)
  if sharers.any(it => it.dates.has_own_date()) {
    occupied = rooms.nights_occupied(shared, stay).with_noun("room night", "room nights")
    slept = sharers.sum(it => it.nights).with_noun("guest night", "guest nights")
    return "{occupied} over {slept}"
  }

  empty_beds = shared.count(room => room.guests.size == 1)
  var text = "{room_count(shared.size)} among {sharers.size.with_noun("sharer", "sharers")}"
  if empty_beds > 0 {
    text.add(", with {empty_beds.with_noun("empty bed", "empty beds")}")
  }

  text
}

fn booking(list: [Room], stay: Stay) -> Text {
  occupied = rooms.nights_occupied(list, stay)
  if occupied == list.size * stay.nights {
    "{room_count(list.size)} for {words.nights(stay.nights)}"
  } else {
    "{room_count(list.size)}, occupied for {words.nights(occupied)} in all"
  }
}

pub view LoneSharerWarning() {
  <p class="alert warning">
    "With only one sharer, there's nobody to split the empty bed with. They pay for the whole room, and keep their place in line for the lucky one."
  </p>
}

fn room_count(count: Int) -> Text { count.with_noun("room", "rooms") }

fn span_of(shares: [Charge]) -> Text {
  low = shares.map(it => it.nightly.low).min() else return "–"
  high = shares.map(it => it.nightly.high).max() else return "–"
  words.nightly(Nightly { low, high })
}
