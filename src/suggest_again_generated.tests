// "Suggest again" on generated boards, checked against a plain model of its rules.
import random
import server/scenarios
import ../share/plan { Entry }
import ../share/rooms { guest_from }
import ./dealing { dealt_out }
import ./entry_lists { has_bed }
import ./helpers/company { Company, company_of, stay_in }
import ./helpers/tulsa { tulsa_stay }
import ./main { play }
import ./rooming

// One of four rooms, or 0, which is out of the hotel.
type Door = Int where 0 <= it <= 4

// A guest's room, and the days in February on which they check in and out.
type Lodging = (Door, Days)

table Days    | from: Int | to: Int {
  throughout  | 1         | 5
  first_night | 1         | 2
  first_half  | 1         | 3
  middle      | 2         | 4
  second_half | 3         | 5
  last_night  | 4         | 5
}

// They join in this order. Gus asks for privacy.
const cast: List<Text> = ["ann", "bo", "cy", "di", "ed", "flo", "gus", "hal", "ivy", "jo"]

// How many lucky turns each of them has had.
type Turns = Int where 0 <= it <= 2
type History = [Turns; 10]

fn turns_of(name: Text, history: History) -> Int {
  history[cast.find(name) else panic("they aren't in the cast")]
}

// Tulsa is locked, and is 4 nights from 1 February. Two who have since left shared a room before
// it, so that the others' nights alone were lucky.
fn cast_in_tulsa(history: History) -> (Company, Text) {
  company = company_of(cast.map(name => name[..]) + ["yan", "zed"])
  for turn in 1..=2 {
    alone = cast.filter(name => turns_of(name, history) >= turn)
    company.play_city(stay_in("Reno", "2027-01-{turn}0"), alone.map(name => name[..]) + ["yan zed"])
  }

  for name in ["yan", "zed"] { company.set_touring(name, false) }
  tulsa = company.add(tulsa_stay())
  company.choose("gus", tulsa, :private_room)
  company.lock(tulsa)
  (company, tulsa)
}

// Takes and returns a board that has names in place of ids.
fn suggest_again(
  company: Company,
  city_id: Str,
  typed: [Entry],
  days: Map<Text, Days>,
) -> List<Entry> {
  part_stays = Map.of(
    days.keys(),
    name => (company.id(name), guest_from(":{days[name].from}-{days[name].to}").dates),
  )
  sent = typed.map(entry => Entry { ..entry, people: entry.people.map(name => company.id(name)) })
  names = Map.of(cast, name => (company.id(name), copy name))
  company.manager.send(Server.rooming.suggest(city_id, sent, part_stays))
    .map(entry => Entry { ..entry, people: entry.people.map(id => copy names[id]) })
}

test "a suggestion keeps just the hand-overs, crowds no room, and leaves everyone one bed" (
  boards: [[Lodging; 7]; 10],
) with scenarios {
  play(() => {
    (company, tulsa) = cast_in_tulsa([0; 10])
    for lodgings in boards {
      guests = List.filled_by(7, at => (copy cast[at], lodgings[at].0, lodgings[at].1))
      days = Map.of(
        cast,
        name => (copy name, guests.first_where(it => it.0 == name)?.2 else Days.throughout),
      )
      typed = List.filled_by(4, at => Entry {
        number: "10{at + 1}",
        people: guests.filter(it => it.1 == at + 1).map(it => copy it.0).reversed(),
      })

      placed = typed.flat_map(entry => copy entry.people)
      kept = typed.filter(it => {
        it.people.size >= 3 and not it.people.has("gus") and not is_crowded(it.people, days)
      })

      dealt = suggest_again(company, tulsa, typed, days)
      expect dealt.flat_map(entry => copy entry.people).sorted()
        == if placed.is_empty() { cast } else { placed.sorted() }
      expect not dealt.any(entry => is_crowded(entry.people, days))
      expect dealt.filter(entry => entry.people.size > 2) == kept

      // With no hand-over, they're paired in the order that they joined, after any lucky one.
      if kept.is_empty() and not placed.is_empty() {
        sharers = placed.filter(name => name != "gus").sorted()
        odd = sharers.size % 2
        suggested = [sharers[..odd]]
          + sharers[odd..].chunks(2).map(pair => pair)
          + [placed.filter(name => name == "gus")]
        expect dealt == dealt_out(
          suggested.filter(it => not it.is_empty()).map(people => Entry { people }),
          typed,
        )
      }
    }
  })
}

fn is_crowded(people: [Text], days: Map<Text, Days>) -> Bool {
  [1, 2, 3, 4].any(day => people.count(id => days[id].from <= day < days[id].to) > 2)
}

// A hand-over's guests, in their order.
type Shape = steady_first | steady_last | nobody_steady | two_relays

table days_in(shape: Shape) -> List<Days> {
  :steady_first  => [:throughout, :first_half, :second_half]
  :steady_last   => [:first_night, :middle, :last_night, :throughout]
  :nobody_steady => [:first_half, :middle, :second_half]
  :two_relays    => [:first_half, :second_half, :first_half, :second_half]
}

// The sharers fill two hand-overs, or one, in an order that `seed` picks. Some of the rest then
// have a room each, as Gus does.
data Layout { first: Shape, second: Shape?, others: Door, their_days: Days, seed: u8 }

fn Layout.board(self) -> (List<Entry>, Map<Text, Days>) {
  var waiting = cast.filter(name => name != "gus"), dice = random.new(@seed)
  dice.shuffle(edit waiting)

  var stays: List<List<Days>> = [days_in(@first)]
  if @second is some(shape) { stays.push(days_in(shape)) }
  stays.grow_by(min(@others + 1, waiting.size - stays.sum(room => room.size)), [@their_days])

  var typed: List<Entry> = [Entry { number: "100", people: ["gus"] }], days = Map<Text, Days>()
  days["gus"] = :throughout
  for at, room in stays {
    people = room.map(_ => waiting.pop() else panic("there's a sharer for each bed"))
    for place, name in people { days[name] = room[place] }
    typed.push(Entry { number: "10{at + 1}", people })
  }

  (typed, days)
}

test "no sharer gets a room of their own while another in the rooms has had fewer turns" (
  history: History,
  layouts: [Layout; 10],
) with scenarios {
  play(() => {
    (company, tulsa) = cast_in_tulsa(history)
    for layout in layouts {
      (typed, days) = layout.board()
      dealt = suggest_again(company, tulsa, typed, days)
      sharers = days.keys().filter(name => name != "gus")
      for name in sharers {
        if dealt.any(entry => entry.people == [name]) {
          expect sharers.all(other => turns_of(name, history) <= turns_of(other, history))
        }
      }
    }
  })
}

// The rooms that should list more than two afterwards, going by README.md, and who should have
// swapped into a room alone.
fn hand_overs_after(
  typed: [Entry],
  days: Map<Text, Days>,
  history: History,
) -> (List<Entry>, Text?) {
  var kept = typed.filter(it => it.people.size > 2)
  guests = kept.flat_map(it => copy it.people).sorted()
  others = days.keys().filter(name => name != "gus" and not guests.has(name)).sorted()
  if others.size % 2 == 0 { return (kept, none) }

  lucky = others.sorted_by(name => turns_of(name, history))[0]
  fewest =
    guests.filter(name => guests.all(other => turns_of(name, history) <= turns_of(other, history)))
  if turns_of(fewest[0], history) >= turns_of(lucky, history) { return (kept, none) }

  steady = fewest.first_where(name => days[name] == :throughout)
    else return (kept.filter(it => not it.people.has(fewest[0])), none)
  for edit room in kept {
    if room.people.find(steady) is some(place) { room.people[place] = lucky }
  }

  (kept, steady)
}

test "a hand-over only makes way for its own guest's turn, by a swap if that can be" (
  history: History,
  layouts: [Layout; 10],
) with scenarios {
  play(() => {
    (company, tulsa) = cast_in_tulsa(history)
    for layout in layouts {
      (typed, days) = layout.board()
      dealt = suggest_again(company, tulsa, typed, days)
      (kept, swapped_out) = hand_overs_after(typed, days, history)
      expect dealt.filter(it => it.people.size > 2) == kept

      // They get the very room of the one who took their bed.
      if swapped_out is some(name) {
        vacated = typed.first_where(it => it.people.size == 1 and has_bed(kept, it.people[0]))
        expect dealt.first_where(it => it.people == [name])?.number == vacated?.number
      }

      expect dealt.flat_map(entry => copy entry.people).sorted() == days.keys().sorted()
      expect not dealt.any(entry => is_crowded(entry.people, days))
      expect suggest_again(company, tulsa, dealt, days) == dealt
    }
  })
}
