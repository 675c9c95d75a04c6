// Helpers that set up a company and its tour for the scenes.
import calls { CallError, Edit, ExportCall, Seen }
import time
import server/scenarios { TestClient }
import ../../share/choice { Choice, Choices }
import ../../share/money { Amount, Price, Usd }
import ../../share/plan { Entry, PartStays }
import ../../share/rooms { guest_from }
import ../../share/stay { CityName, Day, Nights, Stay }
import ../../share/transfer { Kind, Transfer }
import ../account { signed_in }
import ../bills
import ../cast
import ../choices
import ../cities
import ../ledger
import ../people { invited }
import ../rooming
import ../tour { ListedCity }

// A scene starts on 2027-03-01.
pub fn day(text: Str) -> Day { time.Date.parse(text) else panic("that isn't a date") }

pub fn stay_in(
  city: CityName,
  check_in: Str = "2027-03-09",
  nights: Nights = 3,
  price: Price = 100.00,
) -> Stay {
  Stay { city, hotel: "The Grand", check_in: day(check_in), nights, price }
}

// The admin manages the company, and isn't in the cast.
pub type Company { pub manager: TestClient, performers: Map<Text, (TestClient, Text)> }

pub fn company_of(names: [Str]) -> Company {
  Company {
    manager: signed_in("admin"),
    performers: Map.of(names, name => (Text(name), invited(name))),
  }
}

pub fn Company.as(self, name: Str) -> TestClient { copy @find(name).0 }
pub fn Company.id(self, name: Str) -> Text { copy @find(name).1 }

fn Company.find(self, name: Str) -> (TestClient, Text) {
  @performers.get(name) else panic("they aren't in the cast")
}

pub fn Company.add(self, stay: Stay) -> Text { @manager.send(Server.cities.add(stay)) }

pub fn Company.choose(self, name: Str, city_id: Str, choice: Choice) {
  stay = listing(@as(name), city_id).stay
  @as(name).send(Server.choices.choose(city_id, Seen.of(stay), choice))
}

pub fn Company.set_touring(self, name: Str, is_touring: Bool) {
  @manager.send(Server.cast.set_touring(@id(name), is_touring))
}

pub fn Company.choices(self, city_id: Str) -> Choices {
  @manager.send(Server.tour.city(city_id)).choices
}

pub fn Company.lock(self, city_id: Str) {
  @manager.send(Server.cities.lock(city_id, Seen.of(@choices(city_id))))
}

// Each text has the names of those in one room, as in "ann bo". Rooms are numbered from 101. A name
// may have days in February, as in "bo:2-4".
pub fn Company.room(self, city_id: Str, list: [Str]) {
  var entries = List<Entry>(), part_stays = PartStays()
  for at, names in list {
    guests = names.split(' ').list().map(guest_from)
    entries.push(Entry { number: "{101 + at}", people: guests.map(guest => @id(guest.id)) })
    for guest in guests {
      if guest.dates.has_own_date() { part_stays[@id(guest.id)] = guest.dates }
    }
  }

  saved = @manager.send(Server.tour.city(city_id)).rooms
  @manager.send(Server.rooming.save(city_id, Seen.of(saved), entries, part_stays))
}

// Adds a city, locks it and saves these rooms.
pub fn Company.play_city(self, stay: Stay, list: [Str]) {
  id = @add(stay)
  @lock(id)
  @room(id, list)
}

pub fn Company.correct(self, city_id: Str, check_in: Str, nights: Nights) {
  was = @manager.send(Server.tour.city(city_id)).city.stay
  change = Edit.of(was, Stay { ..was, check_in: day(check_in), nights })
  _ = @manager.send(Server.cities.update(city_id, change))
}

pub fn Company.revision(self, city_id: Str) -> Seen<Int> {
  Seen.of(@manager.send(Server.tour.city(city_id)).revision)
}

pub fn Company.bill(self, city_id: Str) {
  @manager.send(Server.cities.bill(city_id, @revision(city_id)))
}

// Everyone's balance, in the order that they joined.
pub fn Company.balances(self) -> List<Usd> {
  @performers.values().map(((client, _)) => client.send(Server.bills.mine()).totals.balance)
}

// Their dates in the first city on their bill.
pub fn Company.dates_on_bill(self, name: Str) -> Text {
  line = @as(name).send(Server.bills.mine()).lines[0]
  "{line.dates.arrival(line.stay)} to {line.dates.departure(line.stay)}"
}

pub fn listing(viewer: TestClient, city_id: Str) -> ListedCity {
  viewer.send(Server.tour.cities()).first_where(it => it.id == city_id) else panic("not listed")
}

// Ann shares in Reno and pays for privacy in Tulsa, which are both billed. She has the lucky room
// in Omaha, which isn't. This returns Reno's id.
pub fn play_three_cities(company: Company) -> Text {
  reno = company.add(stay_in("Reno", "2027-01-05", nights: 3, price: 100.00))
  tulsa = company.add(stay_in("Tulsa", "2027-01-12", nights: 2, price: 149.99))
  omaha = company.add(stay_in("Omaha", "2027-03-09", nights: 5, price: 90.00))
  company.choose("ann", tulsa, :private_room)
  for id in [copy reno, copy tulsa, copy omaha] { company.lock(id) }
  company.room(reno, ["ann bo", "cy"])
  company.room(tulsa, ["ann", "bo cy"])
  company.room(omaha, ["ann", "bo cy"])
  for id in [copy reno, copy tulsa] { company.bill(id) }
  reno
}

// Ann has had the lucky room in Reno, and Di wants privacy in Denver, whose id this returns.
pub fn set_up_denver(company: Company) -> Text {
  (reno, denver) = (company.add(stay_in("Reno", "2027-02-01")), company.add(stay_in("Denver")))
  company.choose("di", denver, :private_room)
  for id in [copy reno, copy denver] { company.lock(id) }
  company.room(reno, ["ann", "bo cy"])
  denver
}

pub fn paying(
  id: Str,
  amount: Amount,
  seen_count: Int = 0,
  kind: Kind = :payment,
) -> ExportCall<()> {
  Server.ledger.record(id, Seen.of(seen_count), Transfer {
    kind,
    amount,
    date: day("2027-02-20"),
    note: "",
  })
}

// A refusal has to be a deliberate one, and not a broken rule or a panic.
pub fn is_accepted(call: fn() fails CallError) -> Bool {
  call() catch refusal {
    expect refusal.kind is :invalid | :forbidden | :not_found
    return false
  }

  true
}
