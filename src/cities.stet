// The cities on the tour.
import server/backend { Staff, Tx, User }
import ../share/stay { Stay }
import ./access
import ./state { City, State }

pub data ListedCity { key id: Text, stay: Stay }

export query list(_user: User, db: State) -> List<ListedCity> {
  access.tour(db).map(((id, city)) => ListedCity { id, stay: city.stay })
}

export mutation add(_manager: Staff, edit db: State, edit tx: Tx, stay: Stay) -> Text {
  id = tx.new_id()
  db.cities.insert(id, City { stay })
  id
}
