// The rules of "Suggest again", which its claims refer to. Only proofs use these.
part of suggest_again

// All that's proved of the board that the server sends back.
pub spec fn is_fair_suggestion(
  entries: [Entry],
  db: State,
  accounts: Members,
  city_id: Text,
  board: [Entry],
  part_stays: PartStays,
) -> Bool {
  city = db.cities.row(city_id) else return false
  has_a_bed_for_each_who_stays = if every person: Text { plan.times_listed(board, person) <= 1 } {
    every person: Text {
      plan.times_listed(entries, person) == Int(
        has_bed(hand_overs_on(board, part_stays, city), person)
          or (wants_bed(person, board, db.expected_in(city))
            and db.may_have_bed(accounts, city, person))
      )
    }
  }

  staying = who_keeps_a_bed(db, accounts, city, board, part_stays)
  press = Press { db, city_id, city, board, part_stays, staying }
  are_fit(entries, part_stays, city)
    and has_a_bed_for_each_who_stays
    and press.leaves_nobody_alone_out_of_turn(entries)
    and press.keeps_hand_overs(entries)
}

// They're in a room, or else the board is empty and they'd be in the first offer.
spec fn wants_bed(person: Text, board: [Entry], expected: Choices) -> Bool {
  if any entry in board { entry.people.size > 0 } { return plan.times_listed(board, person) > 0 }
  expected.get(person) is some(:sharing | :private_room)
}

// No sharer has a room of their own while another in any of the rooms has had fewer turns.
spec fn Press.leaves_nobody_alone_out_of_turn(self, entries: [Entry]) -> Bool {
  every lucky: Text {
    every other: Text {
      if is_alone(entries, lucky)
          and @city.choices.get(lucky) != :private_room
          and has_bed(entries, other)
          and @city.choices.get(other) != :private_room {
        @turns(lucky) <= @turns(other)
      }
    }
  }
}

// Each hand-over is where it was and as it was, apart from the room of one guest who is due a turn.
spec fn Press.keeps_hand_overs(self, entries: [Entry]) -> Bool {
  any guest: Text {
    every at, entry in @board {
      not is_hand_over(entry, @part_stays, @city)
        or entries.get(at) == entry
        or (entry.people.has(guest) and @is_due(guest, hand_overs_on(@board, @part_stays, @city)))
    }
  }
}

// If these rooms were kept, a sharer would be left alone. This guest has had fewer turns than all
// the sharers who would be dealt out, and no more than anyone in the rooms.
spec fn Press.is_due(self, guest: Text, kept: [Entry]) -> Bool {
  dealt = @sharers_to_deal(kept)
  dealt.size % 2 == 1
    and (every other in dealt { @turns(guest) < @turns(other) })
    and @has_had_no_more_turns(guest, kept)
}

// If these rooms are kept and a sharer is left alone, that can be one who has had no more turns
// than anyone in them.
spec fn Press.owes_no_turn(self, kept: [Entry]) -> Bool {
  dealt = @sharers_to_deal(kept)
  dealt.size % 2 == 0 or any sharer in dealt { @has_had_no_more_turns(sharer, kept) }
}

spec fn Press.has_had_no_more_turns(self, person: Text, rooms: [Entry]) -> Bool {
  every other: Text {
    if has_bed(rooms, other) { @turns(person) <= @turns(other) }
  }
}

spec fn Press.sharers_to_deal(self, kept: [Entry]) -> [Text] {
  claim every person: Text {
    result.has(person)
      == (@staying.has(person)
        and not has_bed(kept, person)
        and @city.choices.get(person) != :private_room)
  }

  sharers_among(@people_to_deal(kept), @city)
}

spec fn Press.turns(self, person: Text) -> Int { luck.turns_elsewhere(@db, @city_id, person) }
