// The tour as the whole company sees it.
import server/backend { User }
import ../share/choice { Choice, Choices }
import ../share/dates { Dates }
import ../share/money { Usd }
import ../share/rooms { Guest, Room }
import ../share/split { Nightly }
import ../share/stay { Stay }
import ./access
import ./account
import ./bills
import ./luck
import ./state { City, State }

pub data ListedCity {
  key id: Text,
  stay: Stay,
  stage: state.Stage,
  sharer_count: Int,
  private_count: Int,
  my_choice: Choice?,  // This is none for someone who isn't traveling there.
  have_answered: Bool,
  has_rooms: Bool,
  was_billed: Bool,
  is_canceled: Bool,
  my_bed: MyBed?,
}

pub data MyBed {
  room_number: Text,
  roommates: List<Text>,
  dates: Dates,
  kind: rooms.Bed,
  nightly: Nightly,
  amount: Usd,
}

pub data CityPage {
  city: ListedCity,
  revision: Int,
  choices: Choices,
  unanswered: List<Text>,  // Those who get their usual choice, since they haven't answered.
  lucky_next: Text?,       // The id of whoever is suggested for the lucky room, if there is one.
  rooms: List<Room>,
  names: Map<Text, Text>,  // by id
  history: List<ShownEvent>,
  overlaps: List<Overlap>,  // in check-in order
}

// Another city that shares this many nights with the one that's shown.
pub data Overlap { city: Text, nights: Int }

pub type Deed = state.Deed
pub data ShownEvent { deed: Deed, by: Text, at: Moment }

pub data Castmate { key id: Text, name: Text }

// Everyone else who is on tour.
export query castmates(user: User, db: State) -> List<Castmate> {
  others = db.touring().filter(id => id != user.id)
  others.map(id => Castmate { id, name: account.name_of(db, id) }).sorted_by(it => it.name[..])
}

export query cities(user: User, db: State) -> List<ListedCity> {
  access.tour(db).map(((id, city)) => listed(db, user, id, city))
}

export query city(user: User, db: State, id: Text) -> CityPage {
  claim succeeds == (db.cities.row(id) is not none)
  claim if succeeds {
    luck.is_fair_pick(result.lucky_next, choice.sharers(result.choices), db, id)
  }

  // Nobody who is off tour is listed as asking for a bed, or named for the lucky room.
  claim if succeeds {
    every person: Text {
      if db.cast.row(person) != true {
        not result.choices.has(person) and result.lucky_next != person
      }
    }
  }

  claim if succeeds and db.cities.row(id) is some(saved) {
    result.choices
      == if saved.stage == :open { db.current_choices(id) } else { db.expected_in(saved) }
  }

  found = access.city(db, id)
  choices = db.choices_in(id, found)
  CityPage {
    city: listed(db, user, id, found),
    revision: found.revision(),
    choices,
    unanswered: choices.keys().filter(person => not db.answers.has((id, person))),
    lucky_next: luck.pick(db, id, choice.sharers(choices)),
    rooms: found.rooms,
    names: account.names_of(db, choices.keys() + rooms.everyone(found.rooms)),
    history: found.history.map(event => ShownEvent {
      deed: event.deed,
      by: account.name_of(db, event.by),
      at: event.at,
    }),
    overlaps: overlaps_with(db, id, found),
  }
}

fn overlaps_with(db: State, id: Str, city: City) -> List<Overlap> {
  if city.is_canceled() { return [] }
  access.tour(db).filter_map(((other_id, other)) => {
    nights = city.stay.nights_shared_with(other.stay)
    if other_id != id and nights > 0 and not other.is_canceled() {
      some(Overlap { city: other.stay.city, nights })
    } else {
      none
    }
  })
}

fn listed(db: State, user: User, id: Str, city: City) -> ListedCity {
  choices = db.choices_in(id, city)
  ListedCity {
    id,
    stay: city.stay,
    stage: city.stage,
    sharer_count: choices.count((_, choice) => choice == :sharing),
    private_count: choices.count((_, choice) => choice == :private_room),
    my_choice: choices.get(user.id),
    have_answered: db.answers.has((id, user.id)),
    has_rooms: not city.rooms.is_empty(),
    was_billed: city.was_billed(),
    is_canceled: city.is_canceled(),
    my_bed: bed_of(db, city, user.id),
  }
}

fn bed_of(db: State, city: City, id: Str) -> MyBed? {
  // A city's screen shows the same amount as the bill.
  claim (result?.amount.units else 0) == bills.cents_for(city, id)

  charge = try split.charge_to(split.charges(city.stay, city.rooms), id)
  room = city.rooms.first_where(it => it.ids().has(id)) else panic("only guests are charged")
  dates = charge.sleeper.dates
  roommates = room.roommates(city.stay, Guest { id, dates })
  MyBed {
    room_number: room.number,
    roommates: roommates.map(other => account.name_of(db, other)),
    dates,
    kind: charge.sleeper.bed,
    nightly: charge.nightly,
    amount: charge.amount,
  }
}
