// Who may see what. Queries and mutations get their rows from these functions, and don't test the
// user themselves. An export that takes `Staff` is only for managers.
import calls
import server/backend { User }
import ./roles { Role }
import ./state { City, State }

pub fn is_manager(user: User) -> Bool { user.role >= Role.manager.rank() }

// Everyone in the company may see every city. This gives them with their ids, in the tour's order.
pub fn tour(db: State) -> List<(Text, City)> {
  db.cities.all().to_list().sorted_by(((_, city)) => city.stay.check_in.day_number())
}

pub fn city(db: State, id: Str) -> City {
  db.cities.get(id) else fail calls.not_found("That city isn't on the tour any more.")
}

pub fn city_to_choose_in(db: State, user_id: Str, id: Str) -> City {
  // The rules would all hold if every choice were refused, so this says just when one is taken.
  claim succeeds == (db.cities.row(id)?.stage == :open and db.cast.row(user_id) == true)

  found = city(db, id)
  if found.stage != :open {
    fail calls.forbidden("{found.stay.city} is locked, so choices there can't be changed.")
  }

  if not db.is_touring(user_id) {
    fail calls.forbidden("You aren't on tour, so you have no bed to choose.")
  }

  found
}

// Rooms are entered once the choices are final.
pub fn city_to_room(db: State, id: Str) -> City {
  found = city(db, id)
  if found.stage == :open {
    fail calls.invalid("Lock {found.stay.city} first, so that nobody's choice can change.")
  }

  found
}
