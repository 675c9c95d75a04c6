// Other tests make their rooms with these helpers too.
import time
import ./money { Price }
import ./stay { Day, Nights }

pub fn february(day: Int) -> Day { time.Date.of(2027, 2, day) else panic("that isn't a date") }

pub fn tulsa(nights: Nights = 4, price: Price = 100.00) -> Stay {
  Stay { city: "Tulsa", hotel: "", check_in: february(1), nights, price }
}

// "bo" stays throughout, "bo:2-4" from 2 to 4 February, and "bo:-3" until the 3rd.
pub fn guest_from(text: Str) -> Guest {
  (id, days) = text.cut(':')
  (check_in, check_out) = (days else "").cut('-')
  Guest {
    id,
    dates: Dates {
      check_in: check_in.to_int().map(february),
      check_out: (check_out else "").to_int().map(february),
    },
  }
}

pub fn shared(guests: [Str], number: RoomNumber = "") -> Room {
  Room { number, is_private: false, guests: guests.map(guest_from) }
}

pub fn private(guest: Str) -> Room { Room { ..shared([guest]), is_private: true } }

test "dates fit if they're within the city's, and at least a night apart" {
  expect guest_from(each("bo", "bo:1-5", "bo:-2", "bo:4-", "bo:2-3")).dates.fit(tulsa())
  expect not guest_from(each("bo:-6", "bo:-1", "bo:5-", "bo:3-3", "bo:4-2")).dates.fit(tulsa())
  expect not Dates { check_in: time.Date.of(2027, 1, 31) }.fit(tulsa())
}

// The nights that the room is occupied, and then each guest's nights alone.
fn counts(guests: [Str]) -> (Int, List<Int>) {
  room = shared(guests)
  (room.nights_occupied(tulsa()), room.guests.map(guest => room.nights_alone(tulsa(), guest)))
}

test "a room's nights are counted by who is in it" {
  expect counts(["ann"]) == (4, [4])
  expect counts(["ann", "bo"]) == (4, [0, 0])
  expect counts(["ann", "bo:-2"]) == (4, [3, 0])
  expect counts(["ann", "bo:-3", "ed:3-"]) == (4, [0, 0, 0])
  expect counts(["ann:-2", "bo:4-"]) == (2, [1, 1])
  expect counts(["ann:-3", "bo:2-4"]) == (3, [1, 1])
}

fn luck_of_ann(list: [Room], nights: Nights = 4) -> (Int, Bool) {
  ann = sleepers(list, tulsa(nights: nights))[0]
  (ann.lucky_nights, ann.bed == :lucky_room)
}

test "lucky nights make a turn only when they're more than half of the city's" {
  expect luck_of_ann([shared(["ann", "bo:-2"])]) == (3, true)
  expect luck_of_ann([shared(["ann", "bo:-3"])]) == (2, false)
  expect luck_of_ann([shared(["ann", "bo:-3"])], nights: 5) == (3, true)
  expect luck_of_ann([shared(["ann:-2", "bo:4-"]), shared(["cy", "di"])]) == (1, false)
}

test "no night is lucky in a private room, or where no two people ever share" {
  expect luck_of_ann([private("ann"), shared(["cy", "di"])]) == (0, false)
  expect luck_of_ann([shared(["ann:-4", "bo:4-"]), shared(["cy"])]) == (0, false)
}
