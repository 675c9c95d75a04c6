// What "Suggest again" makes of a board. It decides who keeps a bed and which hand-overs are kept,
// and deals everyone else out around those. The claims' words are in proofs/suggest_again.stet.
part proofs/suggest_again

import server/backend { Staff }
import server/members { Members }
import ../share/choice { Choices }
import ../share/counting
import ../share/plan { Entry, PartStays }
import ./access
import ./dealing
import ./entry_lists { are_fit, guests_of, has_bed, is_alone, swapped, without_room_of }
import ./hand_overs { hand_overs_on, is_hand_over, still_hand_overs }
import ./luck
import ./state { City, State }
import ./suggestion { sharers_among }

pub fn new_board(
  manager: Staff,
  db: State,
  accounts: Members,
  city_id: Text,
  board: [Entry],
  part_stays: PartStays,
) -> List<Entry> {
  claim succeeds == (db.cities.row(city_id)?.stage == :locked)
  claim if succeeds {
    is_fair_suggestion(result, db, accounts, city_id, board, part_stays)
  }

  city = access.city_to_room(db, city_id)
  staying = who_keeps_a_bed(db, accounts, city, board, part_stays)
  press = Press { db, city_id, city, board, part_stays, staying }
  start = press.make_way()
  entries = press.deal_out(start, manager)
  prove if every person: Text { plan.times_listed(board, person) <= 1 } {
    every person: Text {
      plan.times_listed(entries, person) == staying.count(it => it == person)
    }
  }

  entries
}

// One press of the button. `staying` is everyone who is to have a bed, in a hand-over or not.
data Press {
  db: read State,
  city_id: Str,
  city: read City,
  board: [Entry],
  part_stays: read PartStays,
  staying: [Text],
}

fn Press.stays_throughout(self, id: Str) -> Bool {
  plan.dates_of(id, @part_stays).is_throughout(@city.stay)
}

// Those who are staying, and have no bed in the rooms that are kept.
fn Press.people_to_deal(self, kept: [Entry]) -> List<Text> {
  claim every person: Text {
    result.count(it => it == person)
      == if has_bed(kept, person) { 0 } else { @staying.count(it => it == person) }
  }

  @staying.filter(id => not has_bed(kept, id))
}

// ## 1. Who keeps a bed

// Those in a room whose bed can be saved, and a hand-over's guests even if theirs can't. An empty
// board goes back to those who asked for one.
fn who_keeps_a_bed(
  db: State,
  accounts: Members,
  city: City,
  board: [Entry],
  part_stays: PartStays,
) -> List<Text> {
  claim every person: Text {
    result.count(it => it == person) == Int(
      has_bed(hand_overs_on(board, part_stays, city), person)
        or (wants_bed(person, board, db.expected_in(city))
          and db.may_have_bed(accounts, city, person))
    )
  }

  expected = db.expected_in(city)
  is_empty = board.all(entry => entry.people.is_empty())
  welcome = db.possible_guests(accounts, city).filter(person => {
    if is_empty { (expected.get(person) else :no_bed) != :no_bed } else { has_bed(board, person) }
  })

  counting.each_once(welcome + guests_of(hand_overs_on(board, part_stays, city)))
}

// ## 2. Which hand-overs are kept

// The board just before the deal, and the hand-overs on it that the deal must leave alone.
data BeforeDeal { board: List<Entry>, kept: List<Entry> }

// Keeps every hand-over, unless one of their guests is owed a turn. That guest is then freed to
// have it, by a swap or else by giving up their room.
fn Press.make_way(self) -> BeforeDeal {
  spec on_board = hand_overs_on(@board, @part_stays, @city)
  proved require every person: Text {
    if has_bed(on_board, person) { @staying.has(person) }
  }

  claim every room in result.kept { is_hand_over(room, @part_stays, @city) }
  claim every person: Text {
    if has_bed(result.kept, person) { @staying.has(person) }
  }

  claim if every person: Text { plan.times_listed(@board, person) <= 1 } {
    every person: Text {
      plan.times_listed(result.board, person) <= 1 and plan.times_listed(result.kept, person) <= 1
    }
  }

  claim @owes_no_turn(result.kept)
  claim any guest: Text {
    every at, entry in @board {
      not is_hand_over(entry, @part_stays, @city)
        or (result.board.get(at) == entry and result.kept.has(entry))
        or (entry.people.has(guest) and @is_due(guest, on_board))
    }
  }

  hand_overs = hand_overs_on(@board, @part_stays, @city)
  TurnOwed { guest, odd_sharer } = @turn_owed(hand_overs)
    else return BeforeDeal { board: @board, kept: hand_overs }

  // Only a bed that's taken on every night is sure to suit the other's dates.
  if not @stays_throughout(guest) {
    kept = without_room_of(hand_overs, guest)
    prove @sharers_to_deal(kept).has(guest)
    return BeforeDeal { board: @board, kept }
  }

  proof still_hand_overs(hand_overs, odd_sharer, guest, @part_stays, @city)
  kept = swapped(hand_overs, odd_sharer, guest)
  prove @sharers_to_deal(kept).has(guest)
  BeforeDeal { board: swapped(@board, odd_sharer, guest), kept }
}

// The deal would leave `odd_sharer` alone, though `guest`, in a hand-over, has had fewer turns.
data TurnOwed { guest: Text, odd_sharer: Text }

fn Press.turn_owed(self, kept: [Entry]) -> TurnOwed? {
  claim match result {
    none => @owes_no_turn(kept)
    some(owed) => @sharers_to_deal(kept).has(owed.odd_sharer)
      and has_bed(kept, owed.guest)
      and @is_due(owed.guest, kept)
  }

  if kept.is_empty() { return none }
  sharers = @people_to_deal(kept).filter(id => @city.choices.get(id) != :private_room)
  odd_sharer = try luck.pick(@db, @city_id, sharers)
  line = luck.line_up(@db, guests_of(kept) + [odd_sharer], luck.other_cities(@db, @city_id))
  to_beat = line.first_where(it => it.id == odd_sharer) else panic("they were lined up")

  // Equal turns leave a hand-over alone, whoever is ahead in the line.
  with_fewer_turns = line.filter(it => it.turns < to_beat.turns)

  // Among those with the fewest, one who stays throughout comes first, and then the line decides.
  guest = with_fewer_turns.min_by(it => (it.turns, not @stays_throughout(it.id))) else {
    prove @has_had_no_more_turns(odd_sharer, kept)
    return none
  }

  TurnOwed { guest: guest.id, odd_sharer }
}

// ## 3. The deal

// Returns the board with everyone who is staying in a room, and the kept rooms where they were.
fn Press.deal_out(self, start: BeforeDeal, manager: Staff) -> List<Entry> {
  proved require every person: Text { @staying.count(it => it == person) <= 1 }
  proved require every room in start.kept { is_hand_over(room, @part_stays, @city) }
  claim are_fit(result, @part_stays, @city)
  claim every at, entry in start.board {
    if start.kept.has(entry) { result.get(at) == entry }
  }

  claim if every person: Text {
    plan.times_listed(start.board, person) <= 1 and plan.times_listed(start.kept, person) <= 1
  } {
    every person: Text {
      plan.times_listed(result, person) == Int(@staying.has(person) or has_bed(start.kept, person))
    }
  }

  claim if @owes_no_turn(start.kept) { @leaves_nobody_alone_out_of_turn(result) }

  kept = start.kept
  groups = kept + suggestion.rooms_for(@db, manager, @city_id, @city, @people_to_deal(kept))
  prove every person: Text {
    plan.times_listed(groups, person)
      == plan.times_listed(kept, person) + Int(@staying.has(person) and not has_bed(kept, person))
  }

  dealt = dealing.dealt_out(groups, start.board)
  proof dealing.no_new_guests(dealt, groups)
  proof dealing.fit_in_any_order(dealt, groups, @part_stays, @city)
  prove every person: Text {
    if has_bed(dealt, person) and @city.choices.get(person) != :private_room {
      @sharers_to_deal(kept).has(person) or has_bed(kept, person)
    }
  }

  prove every person: Text {
    if is_alone(dealt, person) and @city.choices.get(person) != :private_room {
      luck.pick(@db, @city_id, @sharers_to_deal(kept)) == person
    }
  }

  dealt
}
