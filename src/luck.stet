// Who has had the lucky room, and whose turn is next. It's all counted from the rooming lists, so
// correcting one corrects the line too.
import time
import server/backend { User }
import ../share/rooms { Sleeper }
import ../share/stay { Stay }
import ./access
import ./account
import ./state { City, State }

pub data Standing {
  key id: Text,
  name: Text,
  turns: Int,
  nights: Int,  // All their lucky nights, including those that made no turn.
  last_turn: time.Date?,
  cities: List<Text>,  // Where they had it.
}

// Everyone on tour, with whoever is next at the front.
export query line(_user: User, db: State) -> List<Standing> {
  claim succeeds and every id: Text { result.any(it => it.id == id) == (db.cast.row(id) == true) }
  claim succeeds and every entry in result {
    entry.turns == db.cities.entries().count(((_, city)) => had_it(entry.id, city))
  }

  claim succeeds and every i in 1..result.size { result[i - 1].turns <= result[i].turns }

  whole_line(db)
}

// This counts from 1, and is none for someone who isn't on tour.
export query my_place(user: User, db: State) -> Int? {
  whole_line(db).find_where(it => it.id == user.id).map(at => at + 1)
}

fn whole_line(db: State) -> List<Standing> {
  line_up(db, db.touring(), access.tour(db).map(((_, city)) => copy city))
}

// The cities whose lucky rooms count toward this one's, which is all the others.
pub fn other_cities(db: State, city_id: Str) -> List<City> {
  claim every id: Text { turns_of(id, result) == turns_elsewhere(db, city_id, id) }

  access.tour(db).filter(((id, _)) => id != city_id).map(((_, city)) => copy city)
}

// They were a sharer who was alone for over half of its nights, and some two people shared a room.
spec fn had_it(id: Text, city: City) -> Bool {
  (any room in city.rooms {
    any night in 0..city.stay.nights { room.headcount(city.stay, night) > 1 }
  })
    and any room in city.rooms {
      any guest in room.guests {
        guest.id == id
          and not room.is_private
          and 2 * room.nights_alone(city.stay, guest) > city.stay.nights
      }
    }
}

pub spec fn turns_of(id: Text, cities: [City]) -> Int { cities.count(city => had_it(id, city)) }

// Their turns in every saved city but this one.
pub spec fn turns_elsewhere(db: State, city_id: Text, id: Text) -> Int {
  db.cities.entries().count(((other_id, city)) => other_id != city_id and had_it(id, city))
}

// Nobody is picked from an even number of sharers. Otherwise it's one who has had it least.
pub spec fn is_fair_pick(pick: Text?, sharers: [Text], db: State, city_id: Text) -> Bool {
  lucky = pick else return sharers.size % 2 == 0
  sharers.size % 2 == 1 and sharers.has(lucky) and every other in sharers {
    turns_elsewhere(db, city_id, lucky) <= turns_elsewhere(db, city_id, other)
  }
}

// Whose turn it is in this city, if these sharers can't all be paired. Its screen and its suggested
// rooms both go by this.
pub fn pick(db: State, city_id: Str, sharers: [Text]) -> Text? {
  claim is_fair_pick(result, sharers, db, city_id)

  if sharers.size % 2 == 0 { return none }
  line_up(db, sharers, other_cities(db, city_id))[0].id
}

// The last tie goes by id, which is the order of joining. Anyone could change their name to Aaron.
pub fn line_up(db: State, ids: [Text], cities: [City]) -> List<Standing> {
  claim result.size == ids.size
  claim every entry in result {
    ids.has(entry.id) and entry.turns == turns_of(entry.id, cities)
  }

  claim every id in ids {
    any entry in result { entry.id == id }
  }

  claim every i in 0..result.size {
    every j in i..result.size { result[i].turns <= result[j].turns }
  }

  tallies = cities.map(tally_of)
  ids
    .map(id => standing(id, account.name_of(db, id), tallies))
    .sorted_by(it => (it.turns, it.nights, it.last_turn?.day_number() else 0, it.id[..]))
}

// Those who had a lucky night in one city.
data Tally { stay: Stay, lucky: List<Sleeper> }

fn tally_of(city: City) -> Tally {
  claim every id: Text { result.is_turn_of(id) == had_it(id, city) }

  lucky = rooms.sleepers(city.rooms, city.stay).filter(it => it.lucky_nights > 0)
  Tally { stay: city.stay, lucky }
}

fn Tally.is_turn_of(self, id: Str) -> Bool {
  @lucky.any(it => it.id == id and it.bed == :lucky_room)
}

fn standing(id: Text, name: Text, tallies: [Tally]) -> Standing {
  claim result.id == id and result.turns == tallies.count(tally => tally.is_turn_of(id))

  turns = tallies.filter(tally => tally.is_turn_of(id))
  Standing {
    id,
    name,
    turns: turns.size,
    nights: tallies.sum(tally => tally.lucky.sum(it => if it.id == id {
      it.lucky_nights
    } else {
      0
    })),
    last_turn: turns.map(turn => turn.stay.check_in).max(),
    cities: turns.map(turn => Text(turn.stay.city)),
  }
}
