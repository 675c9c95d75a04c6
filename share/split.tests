import ./rooms { private, shared }

fn nightly(price: Price, list: [Room]) -> List<Text> {
  charges(price, list).map(charge => "{charge.id} {charge.nightly}")
}

test "with even numbers, a sharer pays half a room" {
  expect nightly(150.00, [shared(["ann", "bo"]), private("cy")])
    == ["cy 150.00", "ann 75.00", "bo 75.00"]
}

test "the empty bed is spread across all the sharers, and not those in private rooms" {
  expect nightly(150.00, [
    shared(["ann", "bo"]),
    shared(["cy"]),
    private("di"),
    shared(["ed", "flo"]),
  ]) == ["di 150.00", "ann 90.00", "bo 90.00", "ed 90.00", "flo 90.00", "cy 90.00"]
}

test "odd cents go to those with roommates, even if the odd bed is listed first" {
  expect nightly(100.00, [shared(["cy"]), shared(["ann", "bo"])])
    == ["ann 66.67", "bo 66.67", "cy 66.66"]
}

test "two empty beds are both spread" {
  expect nightly(100.00, [shared(["cy"]), shared(["ann", "bo"]), shared(["di"])])
    == ["ann 75.00", "bo 75.00", "cy 75.00", "di 75.00"]
}

test "a city may have one sharer, no sharers or nobody at all" {
  expect nightly(99.99, [shared(["ann"]), private("bo")]) == ["bo 99.99", "ann 99.99"]
  expect nightly(99.99, [private("bo")]) == ["bo 99.99"]
  expect nightly(99.99, []).is_empty()
}

test "an estimate is the highest of the sharers' charges" (price: Price) {
  sharer_count = each(1..=7)
  var list = List.filled(sharer_count / 2, shared(["a", "b"]))
  if sharer_count % 2 == 1 { list.push(shared(["c"])) }
  expect charges(price, list).map(it => it.nightly).max() == sharing_estimate(price, sharer_count)
}
