expect pair_up(["a", "b", "c", "d", "e", "f"], [("a", "x"), ("b", "e"), ("e", "a")])
  == [["b", "e"], ["a", "c"], ["d", "f"]]

type Seat = Int where 0 <= it <= 9

test "everyone gets one bed, whatever is preferred" (count: Seat, wishes: List<(Seat, Seat)>) {
  people = List.filled_by(count, at => "{at}")
  groups = pair_up(people, wishes.map(((first, second)) => ("{first}", "{second}")))
  expect groups.flat_map(group => copy group).sorted() == people
  expect groups.count(group => group.size == 2) == count / 2
}
