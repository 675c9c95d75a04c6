// Helpers that set up a company and its tour for the scenes.
import calls { Seen }
import time
import server/scenarios { TestClient }
import ../share/choice { Choice, Choices }
import ../share/money { Price, Usd }
import ../share/plan { Entry, PartStays }
import ../share/rooms { guest_from }
import ../share/stay { CityName, Day, Nights, Stay }
import ./account { signed_in }
import ./bills
import ./cast
import ./choices
import ./cities
import ./people { invited }
import ./rooming
import ./tour { ListedCity }

// A scene starts on 2027-03-01.
pub fn day(text: Str) -> Day { time.Date.parse(text) else panic("that isn't a date") }

pub fn stay_in(
  city: CityName,
  check_in: Str = "2027-03-09",
  nights: Nights = 3,
  price: Price = 100.00,
) -> Stay {
  Stay { city, hotel: "The Grand", check_in: day(check_in), nights, price }
}

// The admin manages the company, and isn't in the cast.
pub type Company { pub manager: TestClient, performers: Map<Text, (TestClient, Text)> }

pub fn company_of(names: [Str]) -> Company {
  Company {
    manager: signed_in("admin"),
    performers: Map.of(names, name => (Text(name), invited(name))),
  }
}

pub fn Company.as(self, name: Str) -> TestClient { copy @find(name).0 }
pub fn Company.id(self, name: Str) -> Text { copy @find(name).1 }

fn Company.find(self, name: Str) -> (TestClient, Text) {
  @performers.get(name) else panic("they aren't in the cast")
}

pub fn Company.add(self, stay: Stay) -> Text { @manager.send(Server.cities.add(stay)) }

pub fn Company.choose(self, name: Str, city_id: Str, choice: Choice) {
  stay = listing(@as(name), city_id).stay
  @as(name).send(Server.choices.choose(city_id, Seen.of(stay), choice))
}

pub fn Company.set_touring(self, name: Str, is_touring: Bool) {
  @manager.send(Server.cast.set_touring(@id(name), is_touring))
}

pub fn Company.choices(self, city_id: Str) -> Choices {
  @manager.send(Server.tour.city(city_id)).choices
}

pub fn Company.lock(self, city_id: Str) {
  @manager.send(Server.cities.lock(city_id, Seen.of(@choices(city_id))))
}

// Each text has the names of those in one room, as in "ann bo". Rooms are numbered from 101. A name
// may have days in February, as in "bo:2-4".
pub fn Company.room(self, city_id: Str, list: [Str]) {
  var entries = List<Entry>(), part_stays = PartStays()
  for at, names in list {
    guests = names.split(' ').list().map(guest_from)
    entries.push(Entry { number: "{101 + at}", people: guests.map(guest => @id(guest.id)) })
    for guest in guests {
      if guest.dates.is_part_stay() { part_stays[@id(guest.id)] = guest.dates }
    }
  }

  saved = @manager.send(Server.tour.city(city_id)).rooms
  @manager.send(Server.rooming.save(city_id, Seen.of(saved), entries, part_stays))
}

pub fn Company.revision(self, city_id: Str) -> Seen<Int> {
  Seen.of(@manager.send(Server.tour.city(city_id)).revision)
}

pub fn Company.bill(self, city_id: Str) {
  @manager.send(Server.cities.bill(city_id, @revision(city_id)))
}

// Everyone's balance, in the order that they joined.
pub fn Company.balances(self) -> List<Usd> {
  @performers.values().map(((client, _)) => client.send(Server.bills.mine()).totals.balance)
}

// Five sharers, and the id of a city that's still open: 3 nights at $100.00 a room.
pub fn five_in_tulsa() -> (Company, Text) {
  company = company_of(["Ann", "Bo", "Cy", "Di", "Ed"])
  tulsa = company.add(stay_in("Tulsa", "2027-02-01"))
  (company, tulsa)
}

pub fn listing(viewer: TestClient, city_id: Str) -> ListedCity {
  viewer.send(Server.tour.cities()).first_where(it => it.id == city_id) else panic("not listed")
}
