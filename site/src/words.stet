// How the screens write amounts and dates.
import locale
import ../../share/choice { Choice }
import ../../share/dates { Dates }
import ../../share/money { Usd }
import ../../share/rooms { Bed, Sleeper }
import ../../share/split { Nightly }
import ../../share/stay { Stay }
import ../../src/tour { MyBed, Overlap }

pub fn dollars(amount: Usd) -> Text { locale.money(amount, "USD") }

// Nights differ by a cent when the cost doesn't divide evenly.
pub fn nightly(price: Nightly) -> Text {
  if price.low == price.high { dollars(price.low) } else { "{dollars(price.low)}–{price.high}" }
}

pub fn balance(owed: Usd) -> Text {
  if owed == 0 { return "Settled" }
  if owed < 0 { "{dollars(-owed)} in credit" } else { dollars(owed) }
}

pub fn nights(count: Int) -> Text { count.with_noun("night", "nights") }

pub fn nights_alone(sleeper: Sleeper) -> Text? {
  if sleeper.is_private() or sleeper.nights_alone == 0 { return none }
  "{nights(sleeper.nights_alone)} alone"
}

pub fn dates(stay: Stay) -> Text {
  "{locale.date(stay.check_in, :month_and_day)} – {locale.date(stay.check_out())}"
}

pub fn own_dates(own: Dates, stay: Stay) -> Text {
  [own.arrival(stay), own.departure(stay)].map(day => locale.date(day, :month_and_day)).join(" – ")
}

pub fn hotel_and_price(stay: Stay) -> Text {
  price = "{dollars(stay.price)} a room per night"
  if stay.hotel.is_blank() { price } else { "{stay.hotel} · {price}" }
}

pub fn overlap_warning(overlaps: [Overlap]) -> Text? {
  if overlaps.is_empty() { return none }
  others = overlaps.map(it => "{it.city} ({nights(it.nights)})")
  "This stay shares nights with {locale.list(others)}."
}

pub table choice_name(chosen: Choice) -> Str {
  :sharing      => "Share"
  :private_room => "Private"
  :no_bed       => "No bed"
}

pub fn name(names: Map<Text, Text>, id: Str) -> Text { names.get(id) else "Someone" }

pub fn room_name(number: Str) -> Text {
  if number == "" { "Room" } else { "Room {number}" }
}

pub fn bed(mine: MyBed) -> Text {
  if mine.kind == :private_room { return "Private room" }
  if mine.roommates.is_empty() { return "A room to yourself" }
  "Sharing with {locale.list(mine.roommates)}"
}

pub table bed_kind(kind: Bed) -> Str {
  :private_room => "Private"
  :shared       => "Shared"
  :alone        => "Alone"
  :lucky_room   => "Lucky room"
}
