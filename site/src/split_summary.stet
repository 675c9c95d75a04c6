// Shows the sums behind a city's charges, so that anyone can check them.
import ../../share/money { Price, Usd }
import ../../share/rooms { Room }
import ../../share/split
import ./words

pub view SplitSummary(price: Price, nights: Int, list: List<Room>) {
  live shares = split.charges(price, list).filter(it => it.is_sharer()).map(it => it.nightly)
  live private_count = list.count(room => room.is_private)
  live empty_beds = list.count(room => room.bed() == :odd_bed)
  live shared_count = list.size - @private_count

  <dl class="stats split-summary">
    <div>
      <dt>"Each sharer, per night"</dt>
      <dd>{span_of(@shares)}</dd>
      <dd>
        "{room_count(@shared_count)} among {@shares.size.with_noun("sharer", "sharers")}"
        if @empty_beds > 0 { ", with {@empty_beds.with_noun("empty bed", "empty beds")}" }
      </dd>
    </div>
    <div>
      <dt>"Private, per night"</dt>
      <dd>{words.dollars(price)}</dd>
      <dd>{room_count(@private_count)}</dd>
    </div>
    <div>
      <dt>"The hotel's bill"</dt>
      <dd>{words.dollars(price * (list.size * nights))}</dd>
      <dd>"{room_count(list.size)} for {words.nights(nights)}"</dd>
    </div>
  </dl>
  if @shares.size == 1 { <LoneSharerWarning/> }
}

pub view LoneSharerWarning() {
  <p class="alert warning">
    "With only one sharer, there's nobody to split the empty bed with. They pay for the whole room, and keep their place in line for the lucky one."
  </p>
}

fn room_count(count: Int) -> Text { count.with_noun("room", "rooms") }

// Shares differ by a cent when the cost doesn't divide evenly.
fn span_of(shares: [Usd]) -> Text {
  (some(low), some(high)) = (shares.min(), shares.max()) else return "–"
  if low == high { words.dollars(low) } else { "{words.dollars(low)}–{high}" }
}
