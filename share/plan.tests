// The claims say what a good list is. These cases, worked out by hand, check that they say it
// right.
import ./rooms { february, guest_from, private, shared, tulsa }

fn entry(number: RoomNumber, people: [Str]) -> Entry {
  Entry { number, people: people.map(id => Text(id)) }
}

// Di asked for privacy and Cy for no bed. Ed joined after the lock, so has no choice.
fn sample_choices() -> Choices {
  var choices = Choices()
  for id in ["ann", "bo"] { choices[id] = :sharing }
  choices["cy"] = :no_bed
  choices["di"] = :private_room
  choices
}

test "rooms keep their order and their people, and are read back for another edit" {
  entries = [entry(" 7 ", ["ed"]), entry("7", []), entry("", ["cy", "ann"]), entry(" ", ["di"])]
  list = to_rooms(entries, Map(), sample_choices(), tulsa())
  expect list == [shared(["ed"], number: "7"), shared(["cy", "ann"]), private("di")]
  expect to_rooms(entries_of(list), Map(), sample_choices(), tulsa()) == list
}

test "two numbers that differ only by spaces are the same room" {
  entries = [entry("7", ["ann"]), entry("8", ["di"]), entry(" 7", ["bo"])]
  expect to_rooms(entries, Map(), sample_choices(), tulsa()) fails Problem.same_number("7")
}

// Each text has one room's guests, as in "ann bo:-3 ed:3-".
fn rooms_from(texts: [Str]) -> List<Room> fails Problem {
  guests = texts.map(text => text.split(' ').list().map(guest_from))
  part_stays = Map.of(guests.flat_map(it => copy it), guest => (copy guest.id, guest.dates))
  entries = guests.map(room => Entry { people: room.map(guest => copy guest.id) })
  to_rooms(entries, part_stays, sample_choices(), tulsa())
}

test "a bed can be taken over, and a refusal names the first crowded night in any room" {
  expect rooms_from(["ann bo:-3 ed:3-"]) == [shared(["ann", "bo:-3", "ed:3-"])]
  expect rooms_from(["ann bo ed:3-"]) fails e and e == :crowded(february(3))
  expect rooms_from(["ann bo ed:4-", "cy flo gus:2-4"]) fails e and e == :crowded(february(2))
}

test "a private room lists only its guest, even on nights when they're away" {
  expect rooms_from(["di:-3 bo:4-"]) fails Problem.wants_privacy("di")
}

test "a guest's own date is saved as their own, even if it matches the city's" {
  expect rooms_from(["ann:1-5 bo:1-3"]) == [shared(["ann:1-5", "bo:1-3"])]
}
