// Plays generated tours on the real server, and on a plain model that's written from NOTES.md and
// calls none of the app's sums. This covers what the proofs leave out, such as who gets an odd cent
// and how a tie in the line is broken.
import calls { Edit }
import server/scenarios { kill, start }
import ../share/choice { Choice }
import ../share/money { Amount, Price }
import ../share/stay { Stay }
import ../share/transfer { Kind }
import ./helpers/company { Company, company_of, is_accepted, paying, stay_in }
import ./ledger
import ./main { play }
import ./state { Stage }
import ./choices
import ./cast
import ./rooming
import ./cities
import ./tour
import ./luck

// They join in this order, which isn't the alphabet's.
type Person = ed | bo | di | ann | cy
type Slot = first | second | third

// With few values, dates and nights often tie.
type Small = Int where 1 <= it <= 3
data Terms { day: Small, nights: Small, price: Price }
type Door = away | one | two | three

// Days of February, some of which are outside any stay.
type OwnDay = Int where 1 <= it <= 6
data Days { check_in: Int, check_out: Int }

// A day is none if it was the city's when it was set.
data OwnDays { check_in: Int? = none, check_out: Int? = none }

type Step =
  | choose(Person, Slot, Choice)
  | set_usual(Person, Choice)
  | set_touring(Person, Bool)
  | lock(Slot)
  | take_offer(Slot)
  | arrange(Slot, (Door, Door, Door, Door, Door))
  | set_dates(Slot, Person, OwnDay, OwnDay)
  | cut_short(Slot, Person, is_late: Bool)
  | take_over(Slot, leaver: Person, replacement: Person)
  | bill(Slot)
  | reopen(Slot)
  | correct(Slot, Terms)
  | mistype(Slot, nights: Small)
  | replace(Slot, Terms)
  | pay(Person, Kind, Amount)
  | void(Person, Small)
  | crash

type Steps = List<Step> where it.size <= 24

data Stop {
  id: Text,
  terms: Terms,
  stage: Stage = :open,
  was_billed: Bool = false,
  answers: Map<Person, Choice> = Map(),
  held_to: Map<Person, Choice> = Map(),  // Those who were on tour at the lock.
  private: List<Person> = [],            // All who had asked for privacy by then, on tour or not.
  rooms: List<List<Person>> = [],
  days: Map<Person, OwnDays> = Map(),  // Anyone who isn't here stays throughout.
}

data Model {
  stops: List<Stop>,
  away: List<Person> = [],
  usual: Map<Person, Choice> = Map(),
  credits: Map<Person, List<Int>> = Map(),  // In cents. Voiding one makes it 0.
}

fn Model.choice(self, stop: Stop, person: Person) -> Choice? {
  if @away.has(person) { return none }
  if stop.stage == :open { @wish(stop, person) } else { stop.held_to.get(person) }
}

fn Model.wish(self, stop: Stop, person: Person) -> Choice {
  stop.answers.get(person) else @usual.get(person) else Choice.sharing
}

fn Stop.is_private(self, person: Person) -> Bool { @private.has(person) }

fn Terms.days(self) -> Days { Days { check_in: @day, check_out: @day + @nights } }

fn Stop.days_of(self, person: Person) -> Days {
  (own, whole) = (@days.get(person) else OwnDays {}, @terms.days())
  Days { check_in: own.check_in else whole.check_in, check_out: own.check_out else whole.check_out }
}

fn Stop.set_days(edit self, person: Person, days: Days) {
  whole = @terms.days()
  @days[person] = OwnDays {
    check_in: if days.check_in == whole.check_in { none } else { days.check_in },
    check_out: if days.check_out == whole.check_out { none } else { days.check_out },
  }
}

fn Stop.days_fit(self) -> Bool {
  whole = @terms.days()
  Person.all
    .map(person => @days_of(person))
    .all(own => whole.check_in <= own.check_in < own.check_out <= whole.check_out)
}

// Who is there, for each night of each room that has someone in it.
fn Stop.room_nights(self) -> List<List<Person>> {
  var found = List<List<Person>>()
  for room in @rooms {
    for day in 1..=28 {
      there = room.filter(person => @days_of(person).check_in <= day < @days_of(person).check_out)
      if not there.is_empty() { found.push(there) }
    }
  }

  found
}

// Deals out the shared rooms' cost to the sharers' nights in turn, least alone first.
fn Stop.cents(self, person: Person) -> Int {
  slept = @room_nights()
  if @is_private(person) {
    return @terms.price.units * slept.count(there => there.has(person))
  }

  shared = slept.filter(there => not @is_private(there[0]))
  in_turn = @rooms
    .flat_map(room => copy room)
    .sorted_by(guest => shared.count(there => there == [guest]))
    .flat_map(guest => List.filled(shared.count(there => there.has(guest)), guest))

  var cents = 0
  for place, guest in in_turn {
    if guest == person {
      cents += (@terms.price.units * shared.size - place).ceil_div(in_turn.size)
    }
  }

  cents
}

fn Stop.lucky_nights(self, person: Person) -> Int {
  slept = @room_nights()
  if @is_private(person) or slept.all(there => there.size == 1) { return 0 }
  slept.count(there => there == [person])
}

fn Stop.was_lucky(self, person: Person) -> Bool { @lucky_nights(person) > @terms.nights / 2 }

fn in_line(people: [Person], stops: [Stop]) -> List<Person> {
  people.sorted_by(person => {
    turns = stops.filter(stop => stop.was_lucky(person)).map(stop => copy stop.terms)
    (
      turns.size,
      stops.sum(stop => stop.lucky_nights(person)),
      turns.map(it => Int(it.day)).max() else 0,
      Int(person),
    )
  })
}

fn Model.lucky(self, stop: Stop) -> Person? {
  sharers = Person.all.filter(person => @choice(stop, person) == :sharing)
  if sharers.size % 2 == 0 { return none }
  in_line(sharers, @stops.filter(other => other.id != stop.id))[0]
}

fn Terms.stay(self) -> Stay {
  stay_in("Reno", "2027-02-0{@day}", nights: @nights, price: @price)
}

fn Model.arrange(edit self, company: Company, slot: Slot, take wanted: Stop) {
  wanted.rooms.retain(room => not room.is_empty())
  rooms = copy wanted.rooms
  wanted.days.retain((person, _) => rooms.any(room => room.has(person)))
  stop = copy @stops[Int(slot)]
  may_stay = Person.all.filter(person => {
    stop.held_to.has(person) or not @away.has(person) or stop.rooms.any(room => room.has(person))
  })

  is_good = rooms.all(room => {
    room.all(person => may_stay.has(person))
      and (room.size == 1 or not room.any(person => stop.is_private(person)))
  })

  nights_are_good = wanted.days_fit() and wanted.room_nights().all(there => there.size <= 2)
  names = rooms.map(room => room.map(person => wanted.as_typed(person)).join(" "))
  is_saved = is_accepted(() => company.room(stop.id, names.map(it => it[..])))
  expect is_saved == (stop.stage == :locked and is_good and nights_are_good)
  if is_saved { @stops[Int(slot)] = wanted }
}

fn Stop.as_typed(self, person: Person) -> Text {
  own = @days.get(person) else return person.name
  days = [own.check_in, own.check_out].map(day => day.map(it => "{it}") else "")
  "{person.name}:{days.join("-")}"
}

fn Model.play_step(edit self, company: Company, step: Step) {
  manager = company.manager
  match step {
    :choose(person, slot, choice) => {
      stop = copy @stops[Int(slot)]
      may = stop.stage == :open and not @away.has(person)
      expect is_accepted(() => company.choose(person.name, stop.id, choice)) == may
      if may { @stops[Int(slot)].answers[person] = choice }
    }
    :set_usual(person, choice) => {
      company.as(person.name).send(Server.choices.set_usual(choice))
      @usual[person] = choice
    }
    :set_touring(person, is_touring) => {
      manager.send(Server.cast.set_touring(company.id(person.name), is_touring))
      @away.retain(other => other != person)
      if not is_touring { @away.push(person) }
    }
    :lock(slot) => {
      var stop = copy @stops[Int(slot)]
      expect is_accepted(() => company.lock(stop.id)) == (stop.stage == :open)
      if stop.stage != :open { return }
      for person in Person.all {
        if @choice(stop, person) is some(choice) { stop.held_to[person] = choice }
      }

      private = Person.all.filter(person => @wish(stop, person) == :private_room)
      @stops[Int(slot)] = Stop { ..stop, stage: :locked, private }
    }
    :take_offer(slot) => {
      if @stops[Int(slot)].stage == :open { @play_step(company, :lock(slot)) }
      stop = copy @stops[Int(slot)]
      if stop.stage == :billed { return }
      offer = manager.send(Server.rooming.sheet(stop.id)).suggested
      rooms = offer.map(entry => entry.people.map(id => person_with(company, id)))
      expect rooms.first_where(room => room.size == 1 and not stop.is_private(room[0]))?.first()
        == @lucky(stop)
      expect Person.all.filter(person => rooms.any(room => room.has(person)))
        == Person.all.filter(person => @choice(stop, person) is some(:sharing | :private_room))
      @arrange(company, slot, Stop { ..stop, rooms, days: Map() })
    }
    :arrange(slot, (a, b, c, d, e)) => {
      doors = [a, b, c, d, e]
      rooms = [Door.one, :two, :three].map(door => Person.all.filter(it => doors[Int(it)] == door))
      @arrange(company, slot, Stop { ..@stops[Int(slot)], rooms })
    }
    :set_dates(slot, person, check_in, check_out) => {
      var stop = copy @stops[Int(slot)]
      stop.set_days(person, Days { check_in, check_out })
      @arrange(company, slot, stop)
    }
    :cut_short(slot, person, is_late) => {
      var stop = copy @stops[Int(slot)]
      var days = stop.days_of(person)
      if is_late { days.check_in += 1 } else { days.check_out -= 1 }
      stop.set_days(person, days)
      @arrange(company, slot, stop)
    }
    :take_over(slot, leaver, replacement) => {
      var stop = copy @stops[Int(slot)]
      for edit room in stop.rooms {
        room.retain(person => person != replacement)
        if room.has(leaver) { room.push(replacement) }
      }

      whole = stop.terms.days()
      stop.set_days(leaver, Days { ..whole, check_out: whole.check_in + 1 })
      stop.set_days(replacement, Days { ..whole, check_in: whole.check_out - 1 })
      @arrange(company, slot, stop)
    }
    :bill(slot) => {
      edit stop = @stops[Int(slot)]
      may = stop.stage == :locked and not stop.rooms.is_empty()
      expect is_accepted(() => company.bill(stop.id)) == may
      if may { (stop.stage, stop.was_billed) = (:billed, true) }
    }
    :reopen(slot) => {
      edit stop = @stops[Int(slot)]
      reopening = Server.cities.reopen(stop.id, company.revision(stop.id))
      expect is_accepted(() => manager.send(reopening)) == (stop.stage == :billed)
      if stop.stage == :billed { stop.stage = :locked }
    }
    :correct(slot, terms) => {
      edit stop = @stops[Int(slot)]
      correcting = Server.cities.update(stop.id, Edit.of(stop.terms.stay(), terms.stay()))
      corrected = Stop { ..stop, terms }
      may = stop.stage != :billed and corrected.days_fit()
      expect is_accepted(() => _ = manager.send(correcting)) == may
      if may { stop = corrected }
    }
    :mistype(slot, nights) => {
      (was, books) = (copy @stops[Int(slot)], manager.send(Server.ledger.accounts()))
      @play_step(company, :correct(slot, Terms { ..was.terms, nights }))
      @arrange(company, slot, copy @stops[Int(slot)])
      @play_step(company, :correct(slot, was.terms))
      expect manager.send(Server.ledger.accounts()) == books
    }
    :replace(slot, terms) => {
      edit stop = @stops[Int(slot)]
      deleting = Server.cities.delete(stop.id, company.revision(stop.id))
      expect is_accepted(() => manager.send(deleting)) != stop.was_billed
      if not stop.was_billed { stop = Stop { id: company.add(terms.stay()), terms } }
    }
    :pay(person, kind, amount) => {
      edit credits = @credits.get_or_insert(person, [])
      manager.send(paying(company.id(person.name), amount, seen_count: credits.size, kind: kind))
      credits.push(if kind == :payment { amount.units } else { -amount.units })
    }
    :void(person, place) => {
      edit credits = @credits.get_or_insert(person, [])
      voiding = Server.ledger.void(company.id(person.name), place - 1)
      expect is_accepted(() => manager.send(voiding)) == (place <= credits.size)
      if place <= credits.size { credits[place - 1] = 0 }
    }
    :crash => {
      kill()
      start([])
    }
  }
}

fn person_with(company: Company, id: Str) -> Person {
  Person.all.first_where(person => company.id(person.name) == id) else panic("not in the cast")
}

fn Model.compare(self, company: Company) {
  for stop in @stops {
    page = company.manager.send(Server.tour.city(stop.id))
    expect page.city.stage == stop.stage and page.city.stay == stop.terms.stay()
    expect Person.all.map(it => page.choices.get(company.id(it.name)))
      == Person.all.map(it => @choice(stop, it))
    expect (page.city.sharer_count, page.city.private_count)
      == (
        Person.all.count(it => @choice(stop, it) == :sharing),
        Person.all.count(it => @choice(stop, it) == :private_room),
      )
    expect page.lucky_next.map(id => person_with(company, id)) == @lucky(stop)
  }

  expect company.manager.send(Server.luck.line()).map(it => person_with(company, it.id))
    == in_line(Person.all.filter(person => not @away.has(person)), @stops)

  for standing in company.manager.send(Server.luck.line()) {
    person = person_with(company, standing.id)
    expect standing.turns == @stops.count(stop => stop.was_lucky(person))
    expect standing.nights == @stops.sum(stop => stop.lucky_nights(person))
  }

  books = company.manager.send(Server.ledger.accounts())
  for person in Person.all {
    billed = @stops.filter(stop => stop.stage == :billed).sum(stop => stop.cents(person))
    totals = books.first_where(it => it.id == company.id(person.name))?.totals
    expect (totals?.balance.units else 0) == billed - (@credits.get(person)?.sum() else 0)
    expect (totals?.to_come.units else 0) == @stops.sum(stop => stop.cents(person)) - billed
  }
}

test "the server agrees with a plain model of a tour" (terms: (Terms, Terms, Terms), steps: Steps)
    with scenarios {
  set_time_limit(2m)
  play(() => {
    company = company_of(Person.all.map(person => person.name))
    var model = Model {
      stops: [terms.0, terms.1, terms.2].map(it => Stop { id: company.add(it.stay()), terms: it }),
    }

    // Few runs would get this far by chance: a billed city, one with part stays, and one that's
    // open.
    opening: List<Step> = [
      :take_offer(:first), :bill(:first), :take_offer(:second), :take_over(:second, :bo, :cy),
      :pay(:ed, :payment, 80.00),
    ]
    for step in opening + steps {
      model.play_step(company, step)
      model.compare(company)
    }
  })
}
