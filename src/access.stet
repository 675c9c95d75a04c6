// Who may see what. Queries and mutations get their rows from these functions, and don't test the
// user themselves. An export that takes `Staff` is only for managers.
import server/backend { User }
import ./roles { Role }
import ./state { City, State }

pub fn is_manager(user: User) -> Bool { user.role >= Role.manager.rank() }

// Everyone in the company may see every city. This gives them with their ids, in the tour's order.
pub fn tour(db: State) -> List<(Text, City)> {
  db.cities.all().to_list().sorted_by(((_, city)) => city.stay.check_in.day_number())
}
