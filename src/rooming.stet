// A manager enters who slept where.
part proofs/rooming

import calls { Seen }
import server/backend { Staff, Tx, User }
import server/members { Members }
import server/saved_state { Database }
import ../share/choice { Choices }
import ../share/counting
import ../share/plan { Entry, PartStays }
import ../share/rooms { Room }
import ../share/stay { Stay }
import ./access
import ./account
import ./entry_lists { is_alone }
import ./luck { Standing }
import ./state { database, City, State }
import ./suggest_again
import ./suggestion
import ./tour

pub data Sheet {
  stay: Stay,
  choices: Choices,  // This includes those who were off tour at the lock.
  saved: List<Room>,
  on_tour: List<Text>,  // Those who are on tour now.
  suggested: List<Entry>,  // This has everyone who is expected, and asked for a bed.
  line: List<Standing>,  // Everyone who could be given a bed, by their luck in the other cities.
  names: Map<Text, Text>,  // by id
  requests: Map<Text, Text>,  // The name of the roommate that each has asked for, by id.
}

// A query that takes `db` can't read the accounts, so these two fetch both. Their claims are about
// the reply and the data that was fetched for it.
export query sheet(manager: Staff, id: Text) -> Sheet {
  claim last Database<State>.state(_) returned db
    and succeeds == (db.cities.row(id)?.stage == :locked)
    and if succeeds { is_fair_offer(result, db, id) }

  sheet_for(manager, database.state(), database.members(), id)
}

// Returns the board as "Suggest again" leaves it.
export query suggest(
  manager: Staff,
  id: Text,
  board: List<Entry>,
  part_stays: PartStays = Map(),
) -> List<Entry> {
  claim last Database<State>.state(_) returned db
    and last Database<State>.members(_) returned accounts
    and succeeds == (db.cities.row(id)?.stage == :locked)
    and if succeeds {
      suggest_again.is_fair_suggestion(result, db, accounts, id, board, part_stays)
    }

  suggest_again.new_board(manager, database.state(), database.members(), id, board, part_stays)
}

spec fn is_fair_offer(offer: Sheet, db: State, id: Text) -> Bool {
  saved = db.cities.row(id) else return false
  expected = db.expected_in(saved)

  has_nobody_off_tour = every person: Text {
    if db.cast.row(person) != true { plan.times_listed(offer.suggested, person) == 0 }
  }

  has_a_bed_for_each_who_asked = every person: Text {
    plan.times_listed(offer.suggested, person)
      == Int(expected.get(person) is some(:sharing | :private_room))
  }

  // The only sharer who is left alone is the one whose turn it is.
  leaves_just_the_pick_alone = every person: Text {
    is_alone(offer.suggested, person)
      == (expected.get(person) == :private_room
        or luck.pick(db, id, choice.sharers(expected)) == person)
  }

  identical(offer.choices, saved.choices)
    and plan.is_always_good(offer.suggested, offer.choices)
    and has_nobody_off_tour
    and has_a_bed_for_each_who_asked
    and leaves_just_the_pick_alone
}

fn sheet_for(manager: Staff, db: State, accounts: Members, id: Text) -> Sheet {
  claim succeeds == (db.cities.row(id)?.stage == :locked)
  claim if succeeds { is_fair_offer(result, db, id) }

  city = access.city_to_room(db, id)
  guests = db.possible_guests(accounts, city)
  expected = db.expected_in(city)
  staying = expected.keys().filter(person => expected.get(person) != :no_bed)
  proof staying_by_choice(staying, expected, city)
  var requests = Map<Text, Text>()
  for person in guests {
    wanted_id = access.request_of(db, manager, person) else continue
    if guests.has(wanted_id) { requests[person] = account.name_of(db, wanted_id) }
  }

  Sheet {
    stay: city.stay,
    choices: city.choices,
    saved: city.rooms,
    on_tour: db.touring(),
    suggested: suggestion.rooms_for(db, manager, id, city, staying),
    line: luck.line_up(db, guests, luck.other_cities(db, id)),
    names: account.names_of(db, guests),
    requests,
  }
}

// `seen` is the rooming list that they began from, so two managers can't overwrite each other.
export mutation save(
  _manager: Staff,
  edit db: State,
  edit tx: Tx,
  id: Text,
  seen: Seen<List<Room>>,
  entries: List<Entry>,
  part_stays: PartStays = Map(),
) {
  // A good list of people who may have a bed is always saved, and no other list is.
  claim succeeds
    == (old db.cities.row(id) is some(was)
      and was.stage == :locked
      and was.rooms == seen.value
      and plan.is_good(entries, part_stays, was.choices, was.stay)
      and every entry in entries {
        every person in entry.people {
          (old db).may_have_bed(old tx.members, was, person)
            and (old db).names.row(person) is not none
        }
      })

  // Nobody is given a new bed once their invitation has been withdrawn.
  claim if succeeds and old db.cities.row(id) is some(was) {
    every entry in entries {
      every person in entry.people {
        (old tx.members).get(person) is not none or rooms.beds_of(was.rooms, person) > 0
      }
    }
  }

  // The rooms that are saved are the ones that were entered, and no other city is touched.
  claim if succeeds {
    db.cities.row(id) is some(now)
      and plan.are_rooms_of(now.rooms, entries, part_stays)
      and (every room in now.rooms { plan.honors(room, now.choices) })
      and now.stage == :locked
      and now.stay == (old db).cities.row(id)?.stay
  }

  claim db.cities.differs_only_at(old db.cities, id)

  city = access.city_to_room(db, id)
  seen.check_unchanged(city.rooms, "Another manager has just saved different rooms.")
  names = account.names_of(db, db.possible_guests(tx.members, city))
  if not entries.all(
    entry => entry.people.all(person => names.has(person) and db.names.has(person))
  ) {
    fail calls.invalid("Someone in those rooms isn't on tour.")
  }

  list = plan.to_rooms(entries, part_stays, city.choices, city.stay) catch problem {
    fail calls.invalid(problem.explain(names))
  }

  spec guests = rooms.everyone(list)
  prove every person in guests { rooms.beds_of(list, person) > 0 }
  prove every person in guests { db.names.row(person) is not none }
  if list != city.rooms {
    db.cities.put(id, City { ..city, rooms: list }.noting(:saved_rooms, tx))
  }
}
