// What "Suggest again" makes of a board. A hand-over is kept, unless it's the turn of a guest
// there.
import server/backend { Staff }
import ../share/plan { Entry, PartStays }
import ../share/stay { Stay }
import ./dealing
import ./entry_lists { are_fit, guests_of, has_bed, is_alone, swapped, without_room_of }
import ./hand_overs { hand_overs_on, is_hand_over, still_hand_overs }
import ./luck
import ./state { City, State }
import ./suggestion { sharers_among }

// `staying` is everyone who is to have a bed, in a hand-over or not.
pub fn new_board(
  db: State,
  manager: Staff,
  city_id: Str,
  city: City,
  board: [Entry],
  part_stays: PartStays,
  staying: [Text],
) -> List<Entry> {
  spec hand_overs = hand_overs_on(board, part_stays, city)
  proved require every person: Text { staying.count(it => it == person) <= 1 }
  proved require every person: Text {
    if has_bed(hand_overs, person) { staying.has(person) }
  }

  claim are_fit(result, part_stays, city)
  claim if every person: Text { plan.times_listed(board, person) <= 1 } {
    every person: Text {
      plan.times_listed(result, person) == Int(staying.has(person))
    }
  }

  claim is_nobody_alone_out_of_turn(result, db, city_id, city)
  claim keeps_hand_overs(result, db, city_id, city, board, part_stays, staying)

  (kept, places) = making_way(db, city_id, city, board, part_stays, staying)
  around(kept, db, manager, city_id, city, places, part_stays, staying)
}

// No sharer has a room of their own while another in any of the rooms has had fewer turns.
pub spec fn is_nobody_alone_out_of_turn(
  entries: [Entry],
  db: State,
  city_id: Text,
  city: City,
) -> Bool {
  every lucky: Text {
    every other: Text {
      if is_alone(entries, lucky)
          and city.choices.get(lucky) != :private_room
          and has_bed(entries, other)
          and city.choices.get(other) != :private_room {
        luck.turns_elsewhere(db, city_id, lucky) <= luck.turns_elsewhere(db, city_id, other)
      }
    }
  }
}

// Each hand-over is where it was and as it was, apart from the room of one guest who is due a turn.
pub spec fn keeps_hand_overs(
  entries: [Entry],
  db: State,
  city_id: Text,
  city: City,
  board: [Entry],
  part_stays: PartStays,
  staying: [Text],
) -> Bool {
  hand_overs = hand_overs_on(board, part_stays, city)
  any guest: Text {
    every at, entry in board {
      not is_hand_over(entry, part_stays, city)
        or entries.get(at) == entry
        or (entry.people.has(guest)
          and is_due(
            guest,
            db,
            city_id,
            hand_overs,
            sharers_among(outside(hand_overs, staying), city),
          ))
    }
  }
}

// One of the sharers who are dealt out would be left alone. This guest has had fewer turns than all
// of them, and no more than anyone in a hand-over.
spec fn is_due(guest: Text, db: State, city_id: Text, hand_overs: [Entry], dealt: [Text]) -> Bool {
  turns = luck.turns_elsewhere(db, city_id, guest)
  dealt.size % 2 == 1
    and (every other in dealt { turns < luck.turns_elsewhere(db, city_id, other) })
    and every other: Text {
      if has_bed(hand_overs, other) { turns <= luck.turns_elsewhere(db, city_id, other) }
    }
}

// Returns the hand-overs to keep and the board, once a guest who is due a turn is free to have it.
fn making_way(
  db: State,
  city_id: Str,
  city: City,
  board: [Entry],
  part_stays: PartStays,
  staying: [Text],
) -> (List<Entry>, List<Entry>) {
  spec kept = result.0
  spec places = result.1
  spec before = hand_overs_on(board, part_stays, city)
  proved require every person: Text {
    if has_bed(before, person) { staying.has(person) }
  }

  claim every room in kept { is_hand_over(room, part_stays, city) }
  claim every person: Text {
    if has_bed(kept, person) { staying.has(person) }
  }

  claim if every person: Text { plan.times_listed(board, person) <= 1 } {
    every person: Text {
      plan.times_listed(places, person) <= 1 and plan.times_listed(kept, person) <= 1
    }
  }

  claim is_no_turn_owed(kept, db, city_id, sharers_among(outside(kept, staying), city))
  claim any guest: Text {
    every at, entry in board {
      not is_hand_over(entry, part_stays, city)
        or (places.get(at) == entry and kept.has(entry))
        or (entry.people.has(guest)
          and is_due(guest, db, city_id, before, sharers_among(outside(before, staying), city)))
    }
  }

  hand_overs = hand_overs_on(board, part_stays, city)
  dealt = outside(hand_overs, staying).filter(id => city.choices.get(id) != :private_room)
  (lucky, guest) =
    turn_owed(db, city_id, hand_overs, dealt, part_stays, city.stay) else return (hand_overs, board)

  prove not has_bed(hand_overs, lucky)
    and staying.has(lucky)
    and city.choices.get(lucky) != :private_room
  prove staying.has(guest) and city.choices.get(guest) != :private_room

  // Only a bed that's taken on every night is sure to suit the other's dates.
  if not plan.dates_of(guest, part_stays).is_throughout(city.stay) {
    others = without_room_of(hand_overs, guest)
    prove sharers_among(outside(others, staying), city).has(guest)
    return (others, board)
  }

  proof still_hand_overs(hand_overs, lucky, guest, part_stays, city)
  changed = swapped(hand_overs, lucky, guest)
  prove every person: Text {
    has_bed(changed, person)
      == (person == lucky or (person != guest and has_bed(hand_overs, person)))
  }

  prove sharers_among(outside(changed, staying), city).has(guest)
  (changed, swapped(board, lucky, guest))
}

// If a sharer who is dealt out will be left alone, one of them has had no more turns than anyone in
// these rooms.
spec fn is_no_turn_owed(kept: [Entry], db: State, city_id: Text, dealt: [Text]) -> Bool {
  dealt.size % 2 == 0 or any sharer in dealt {
    every other: Text {
      if has_bed(kept, other) {
        luck.turns_elsewhere(db, city_id, sharer) <= luck.turns_elsewhere(db, city_id, other)
      }
    }
  }
}

// Returns the sharer who would be left alone, and the guest of a hand-over whose turn it is
// instead.
fn turn_owed(
  db: State,
  city_id: Str,
  hand_overs: [Entry],
  dealt: [Text],
  part_stays: PartStays,
  stay: Stay,
) -> (Text, Text)? {
  claim match result {
    none => is_no_turn_owed(hand_overs, db, city_id, dealt)
    some((sharer, guest)) => dealt.has(sharer)
      and has_bed(hand_overs, guest)
      and is_due(guest, db, city_id, hand_overs, dealt)
  }

  if hand_overs.is_empty() { return none }
  lucky = try luck.pick(db, city_id, dealt)
  guests = guests_of(hand_overs)
  line = luck.line_up(db, guests + [lucky], luck.other_cities(db, city_id))

  // A tie goes to whoever disturbs a hand-over least, and then by the line.
  first = try line.min_by(
    it => (it.turns, it.id != lucky, not plan.dates_of(it.id, part_stays).is_throughout(stay))
  )

  prove every other in guests_of(hand_overs) {
    luck.turns_elsewhere(db, city_id, first.id) <= luck.turns_elsewhere(db, city_id, other)
  }

  if first.id == lucky { none } else { some((lucky, copy first.id)) }
}

// The board once everyone who is staying has been dealt out, apart from those in the `kept` rooms.
fn around(
  kept: [Entry],
  db: State,
  manager: Staff,
  city_id: Str,
  city: City,
  board: [Entry],
  part_stays: PartStays,
  staying: [Text],
) -> List<Entry> {
  proved require every person: Text { staying.count(it => it == person) <= 1 }
  proved require every room in kept { is_hand_over(room, part_stays, city) }
  claim are_fit(result, part_stays, city)
  claim every at, entry in board {
    if kept.has(entry) { result.get(at) == entry }
  }

  claim if every person: Text {
    plan.times_listed(board, person) <= 1 and plan.times_listed(kept, person) <= 1
  } {
    every person: Text {
      plan.times_listed(result, person) == Int(staying.has(person) or has_bed(kept, person))
    }
  }

  claim if is_no_turn_owed(kept, db, city_id, sharers_among(outside(kept, staying), city)) {
    is_nobody_alone_out_of_turn(result, db, city_id, city)
  }

  groups = kept + suggestion.rooms_for(db, manager, city_id, city, outside(kept, staying))
  prove every person: Text {
    plan.times_listed(groups, person)
      == plan.times_listed(kept, person) + Int(staying.has(person) and not has_bed(kept, person))
  }

  dealt = dealing.dealt_out(groups, board)
  proof dealing.no_new_guests(dealt, groups)
  proof dealing.fit_in_any_order(dealt, groups, part_stays, city)
  spec sharers = sharers_among(outside(kept, staying), city)
  prove every person: Text {
    if has_bed(dealt, person) and city.choices.get(person) != :private_room {
      sharers.has(person) or has_bed(kept, person)
    }
  }

  prove every person: Text {
    if is_alone(dealt, person) and city.choices.get(person) != :private_room {
      luck.pick(db, city_id, sharers) == person
    }
  }

  dealt
}

fn outside(kept: [Entry], staying: [Text]) -> List<Text> {
  claim every person: Text {
    result.count(it => it == person)
      == if has_bed(kept, person) { 0 } else { staying.count(it => it == person) }
  }

  staying.filter(id => not has_bed(kept, id))
}
