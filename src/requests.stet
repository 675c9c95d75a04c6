// Whom a performer would like to room with. Only they and the managers can see it.
import calls
import server/backend { Tx, User }
import server/private_rows { Private }
import ./access
import ./state { State }

// Only those on tour can be picked, so a request for someone who has left isn't shown.
export query mine(user: User, db: State) -> Text? {
  wanted_id = try access.own_request(db, user)
  if db.is_touring(wanted_id) { wanted_id } else { none }
}

export mutation set(edit db: State, edit tx: Tx, wanted_id: Text?) {
  id = wanted_id else {
    db.requests.remove(tx.user_id)
    return
  }

  if id == tx.user_id or not db.is_touring(id) {
    fail calls.invalid("Choose someone else who is on tour.")
  }

  db.requests.put(tx.user_id, Private(tx.user_id, state.Request { wanted_id: id }))
}
