// What the last release before part stays saved is still read as it was.
import bytes
import codec
import ../share/rooms
import ./bills
import ./luck
import ./state { City, State }

// That release wrote this row. Tulsa is billed for 4 nights at $100.00, with Ann alone in 101, Bo
// and Cy in 102, Di and Ed in 103, and Flo paying for privacy in 104.
const old_tulsa = """
  hncSqR+uywXUG9i+6MDpqmxDYW5uwApAQmJvwApAQmN5wApAQmRpwApAQmVkwApAQ2Zsb8C6XWBghVEbUUBuToaMIutJVGhl
  IEdyYW5kGXJRGRAnRVR1bHNhBKQCdmutpkMxMDHBStlDYW5uQzEwMsL1JkJib0JjeUMxMDPC9SZCZGlCZWRDMTA0wbpdQ2Zs
  bw==
  """

test "a city that was saved before part stays keeps its rooms, its bills and its lucky turn" {
  row = codec.from_base64(old_tulsa.replace("\n", "")) else panic("that isn't base64")
  tulsa = bytes.read_row<City>(row) else panic("the row can't be read")
  expect tulsa.rooms.map(room => "{room.number} {room.ids().join(" ")}")
    == ["101 ann", "102 bo cy", "103 di ed", "104 flo"]

  cast = rooms.everyone(tulsa.rooms)
  tour: List<(Text, City)> = [("tulsa", tulsa)]
  splits = bills.splits_of(tour)
  expect cast.map(id => bills.statement(State {}, tour, splits, id, []).totals.balance)
    == [240.00, 240.00, 240.00, 240.00, 240.00, 400.00]
  expect luck.line_up(State {}, cast, [tulsa]).map(it => "{it.id} {it.turns} {it.nights}")
    == ["bo 0 0", "cy 0 0", "di 0 0", "ed 0 0", "flo 0 0", "ann 1 4"]
}
