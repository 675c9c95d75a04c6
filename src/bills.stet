// A performer's running bill. It's worked out from the cities each time, so it can't drift from
// them.
import server/backend { User }
import ../share/money { Usd }
import ../share/rooms { Bed }
import ../share/stay { Stay }
import ./access
import ./account
import ./state { City, State }

// One city in which they had a bed. Until the city is billed, it's only an estimate.
pub data Line {
  key city_id: Text,
  stay: Stay,
  bed: Bed,
  nightly: Usd,
  amount: Usd,
  is_billed: Bool,
}

pub data Statement { id: Text, name: Text, lines: List<Line>, totals: Totals }
pub data Totals { billed: Usd, to_come: Usd }

export query mine(user: User, db: State) -> Statement { statement(db, access.tour(db), user.id) }

pub fn statement(db: State, tour: [(Text, City)], id: Str) -> Statement {
  lines = tour.filter_map(((city_id, city)) => line_for(id, city_id, city))
  totals = Totals { billed: total(lines, is_billed: true), to_come: total(lines, is_billed: false) }
  Statement { id, name: account.name_of(db, id), lines, totals }
}

fn line_for(id: Str, city_id: Str, city: City) -> Line? {
  charge = try city.charges().first_where(it => it.id == id)
  Line {
    city_id,
    stay: city.stay,
    bed: charge.bed,
    nightly: charge.nightly,
    amount: charge.nightly * city.stay.nights,
    is_billed: city.stage == :billed,
  }
}

fn total(lines: [Line], is_billed: Bool) -> Usd {
  lines.filter(line => line.is_billed == is_billed).sum(line => line.amount)
}
