// Each of five people is in one of four rooms, or at 0, which is out of the hotel.
type Door = Int where 0 <= it <= 4
type Doors = (Door, Door, Door, Door, Door)

fn board(doors: Doors) -> List<Entry> {
  (a, b, c, d, e) = doors
  guests: List<(Text, Door)> = [("ann", a), ("bo", b), ("cy", c), ("di", d), ("ed", e)]
  List.filled_by(4, at => Entry {
    number: "10{at + 1}",
    people: guests.filter(it => it.1 == at + 1).map(it => copy it.0),
  })
}

fn groups(entries: [Entry]) -> List<List<Text>> {
  entries.map(entry => entry.people.sorted()).filter(people => not people.is_empty()).sorted()
}

test "a suggestion loses no room's number, and only moves those whose roommates change" (
  before: Doors,
  after: Doors,
) {
  typed = board(before)[..each(1, 4)]
  suggested = groups(board(after)).map(people => Entry { people: people.reversed() })
  dealt = dealt_out(suggested, typed)

  expect groups(dealt) == groups(suggested)
  expect dealt.map(it => it.number).filter(it => it != "") == typed.map(it => it.number)
  for at, entry in typed {
    if groups(suggested).has(entry.people) { expect dealt[at].people.sorted() == entry.people }
  }

  // A room that the manager has emptied is only used once the others are full.
  in_use = typed.filter(it => not it.people.is_empty()).map(it => it.number)
  expect dealt.count(it => in_use.has(it.number) and not it.people.is_empty())
    == min(in_use.size, suggested.size)
}
