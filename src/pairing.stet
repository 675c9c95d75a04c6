// Pairs up sharers for a suggested rooming list.

// Everyone is in just one group. Each group is a pair, apart from one if the numbers are odd. The
// earlier a pair comes in `preferred`, the more it counts.
pub fn pair_up(people: [Text], preferred: [(Text, Text)]) -> List<List<Text>> {
  var waiting: List<Text> = people, groups = List<List<Text>>()
  for (first, second) in preferred {
    if first != second and waiting.has(first) and waiting.has(second) {
      groups.push([first, second])
      waiting.retain(id => id != first and id != second)
    }
  }

  for rest in waiting.chunks(2) { groups.push(rest) }
  groups
}
