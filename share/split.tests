import ./rooms { private, shared, tulsa }

fn amounts(stay: Stay, list: [Room]) -> List<Text> {
  charges(stay, list).map(charge => "{charge.sleeper.id} {charge.amount}").sorted()
}

fn nightly(price: Price, list: [Room]) -> List<Text> {
  amounts(tulsa(nights: 1, price: price), list)
}

test "with even numbers, a sharer pays half a room" {
  expect nightly(150.00, [shared(["ann", "bo"]), private("cy")])
    == ["ann 75.00", "bo 75.00", "cy 150.00"]
}

test "the empty bed is spread across all the sharers, and not those in private rooms" {
  expect nightly(150.00, [
    shared(["ann", "bo"]),
    shared(["cy"]),
    private("di"),
    shared(["ed", "flo"]),
  ]) == ["ann 90.00", "bo 90.00", "cy 90.00", "di 150.00", "ed 90.00", "flo 90.00"]
}

test "odd cents go to those with roommates, even if the odd bed is listed first" {
  expect nightly(100.00, [shared(["cy"]), shared(["ann", "bo"])])
    == ["ann 66.67", "bo 66.67", "cy 66.66"]
}

test "two empty beds are both spread" {
  expect nightly(100.00, [shared(["cy"]), shared(["ann", "bo"]), shared(["di"])])
    == ["ann 75.00", "bo 75.00", "cy 75.00", "di 75.00"]
}

test "a city may have one sharer, no sharers or nobody at all" {
  expect nightly(99.99, [shared(["ann"]), private("bo")]) == ["ann 99.99", "bo 99.99"]
  expect nightly(99.99, [private("bo")]) == ["bo 99.99"]
  expect nightly(99.99, []).is_empty()
}

test "an estimate is the highest of the sharers' charges" (price: Price) {
  sharer_count = each(1..=7)
  var list = List.filled(sharer_count / 2, shared(["a", "b"]))
  if sharer_count % 2 == 1 { list.push(shared(["c"])) }
  expect charges(tulsa(price: price), list).map(it => it.nightly.high).max()
    == sharing_estimate(price, sharer_count)
}

test "odd cents fill one sharer's nights before the next's, and go last to whoever was most alone" {
  list = [shared(["ann", "bo:-2"]), shared(["cy", "di"])]
  expect amounts(tulsa(), list) == ["ann 246.14", "bo 61.54", "cy 246.16", "di 246.16"]
  expect charges(tulsa(), list).map(it => "{it.sleeper.id} {it.nightly.low} {it.nightly.high}")
    == ["bo 61.54 61.54", "cy 61.54 61.54", "di 61.54 61.54", "ann 61.53 61.54"]
}

test "among those who were equally alone, odd cents go down the rooming list" {
  expect amounts(tulsa(), [shared(["ann", "bo:-3"]), shared(["di", "cy"])])
    == ["ann 228.56", "bo 114.30", "cy 228.56", "di 228.58"]
}

test "nobody pays for a night when a room is empty" {
  list = [shared(["ann:-2", "bo:4-"]), shared(["cy", "di"]), private("ed:2-4")]
  expect hotel_bill(tulsa(), list) == 800.00
  expect amounts(tulsa(), list) == ["ann 60.00", "bo 60.00", "cy 240.00", "di 240.00", "ed 200.00"]
}

type Kind = pair | odd_bed | private_room

test "where everyone stays throughout, bills and turns are as they were before part stays" (
  price: Price,
  nights: stay.Nights,
  kinds: List<Kind>,
) {
  var list = List<Room>(), paired = List<Text>(), alone = List<Text>()
  for at, kind in kinds {
    room = match kind {
      :pair => shared(["a{at}", "b{at}"])
      :odd_bed => shared(["a{at}"])
      :private_room => private("a{at}")
    }

    if kind == :pair { paired.append(room.ids()) }
    if kind == :odd_bed { alone.append(room.ids()) }
    list.push(room)
  }

  // Each night's cents were dealt out in turn, to those with roommates first.
  (city, sharers) = (tulsa(nights: nights, price: price), paired + alone)
  cents = price.units * kinds.count(kind => kind != :private_room)
  charged = charges(city, list)
  for id in rooms.everyone(list) {
    each_night: Usd = if sharers.find(id) is some(place) {
      Usd.units((cents - place).ceil_div(sharers.size))
    } else {
      price
    }

    charge = charged.first_where(it => it.sleeper.id == id) else panic("every guest is charged")
    expect charge.nightly == Nightly { low: each_night, high: each_night }
    expect charge.amount == each_night * nights
  }

  expect rooms.lucky_guests(list, city) == alone.filter(_ => not paired.is_empty())
}
