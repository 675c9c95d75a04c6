// The claims say what a good list is. These cases, worked out by hand, check that they say it
// right.
import ./rooms { private, shared }

fn entry(number: RoomNumber, people: [Str]) -> Entry {
  Entry { number, people: people.map(id => Text(id)) }
}

// Di asked for privacy and Cy for no bed. Ed joined after the lock, so has no choice.
fn sample_choices() -> Choices {
  var choices = Choices()
  for id in ["ann", "bo"] { choices[id] = :sharing }
  choices["cy"] = :no_bed
  choices["di"] = :private_room
  choices
}

test "rooms keep their order and their people, and are read back for another edit" {
  entries = [entry(" 7 ", ["ed"]), entry("7", []), entry("", ["cy", "ann"]), entry(" ", ["di"])]
  list = to_rooms(entries, sample_choices())
  expect list == [shared(["ed"], number: "7"), shared(["cy", "ann"]), private("di")]
  expect to_rooms(entries_of(list), sample_choices()) == list
}

test "two numbers that differ only by spaces are the same room" {
  entries = [entry("7", ["ann"]), entry("8", ["di"]), entry(" 7", ["bo"])]
  expect to_rooms(entries, sample_choices()) fails Problem.same_number("7")
}
