// Who is on the tour. Only they are offered beds.
import calls
import server/backend { Staff, Tx }
import ./state { State }

export mutation set_touring(
  _manager: Staff,
  edit db: State,
  edit tx: Tx,
  id: Text,
  is_touring: Bool,
) {
  if tx.members.get(id) is none { fail calls.not_found("That person isn't in the company.") }
  db.cast.put(id, is_touring)
}
