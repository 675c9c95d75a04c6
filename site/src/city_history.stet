// What managers have done to a city, so that no change to a bill goes unexplained.
import locale
import ../../src/tour { Deed, ShownEvent }
import ./words

pub view CityHistory(events: List<ShownEvent>) {
  <section>
    <h2>"History"</h2>
    <ol class="list history">
      for at, entry in events.reversed() key at {
        <li>
          <div>"{entry.by} {describe(entry.deed)}"</div>
          <small class="muted">{locale.date_time(entry.at)}</small>
        </li>
      }
    </ol>
  </section>
}

fn describe(deed: Deed) -> Text {
  match deed {
    :added => "added the city"
    :edited(was) => "edited it. It was {was.city}, {words.dates(was)}, {words.hotel_and_price(was)}"
    :locked => "locked the choices"
    :saved_rooms => "saved the rooms"
    :billed => "billed the cast"
    :reopened => "took it off the bills to correct it"
  }
}
