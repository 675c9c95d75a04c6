// Lemmas about dealing a suggestion into the board.
part of dealing

// As many of someone's beds stay put on the board as in the suggestion.
proof fn stays_in_both(board: [Entry], suggested: [Entry], id: Text) {
  spec moved_out = plan.times_listed(board.filter(entry => not has_room_of(suggested, entry)), id)
  spec moved_in = plan.times_listed(suggested.filter(group => not has_room_of(board, group)), id)
  claim if plan.times_listed(board, id) <= 1 and plan.times_listed(suggested, id) <= 1 {
    plan.times_listed(board, id) - moved_out == plan.times_listed(suggested, id) - moved_in
  }

  beds_that_stay(board, suggested, id)
  beds_that_stay(suggested, board, id)
}

proof fn beds_that_stay(these: [Entry], those: [Entry], id: Text) {
  spec moving = plan.times_listed(these.filter(entry => not has_room_of(those, entry)), id)
  claim 0 <= moving <= plan.times_listed(these, id)
  claim (moving < plan.times_listed(these, id)) == any entry in these {
    any group in those {
      entry.people.has(id) and group.people.has(id) and is_permutation(entry.people, group.people)
    }
  }

  spec staying = these.filter(entry => has_room_of(those, entry))
  prove plan.times_listed(staying, id) + moving == plan.times_listed(these, id)
  prove (plan.times_listed(staying, id) > 0) == any entry in staying { entry.people.has(id) }
}

// Listing a room's people in another order makes it no less fit.
pub proof fn fit_in_any_order(dealt: [Entry], groups: [Entry], part_stays: PartStays, city: City) {
  require every entry in dealt {
    entry.people.size == 0 or any group in groups { is_permutation(entry.people, group.people) }
  }

  claim if are_fit(groups, part_stays, city) { are_fit(dealt, part_stays, city) }

  prove every entry in dealt {
    every group in groups {
      if is_permutation(entry.people, group.people) {
        is_never_crowded(entry.people, part_stays, city.stay)
          == is_never_crowded(group.people, part_stays, city.stay)
      }
    }
  } by {
    crowded_in_any_order(entry.people, group.people, part_stays, city.stay)
  }
}

pub proof fn no_new_guests(dealt: [Entry], groups: [Entry]) {
  require every entry in dealt {
    entry.people.size == 0 or any group in groups { is_permutation(entry.people, group.people) }
  }

  claim every id: Text {
    if has_bed(dealt, id) { has_bed(groups, id) }
  }
}

proof fn crowded_in_any_order(these: [Text], those: [Text], part_stays: PartStays, stay: Stay) {
  claim if is_permutation(these, those) {
    every night in 0..stay.nights {
      these.count(id => plan.dates_of(id, part_stays).has_night(stay, night))
        == those.count(id => plan.dates_of(id, part_stays).has_night(stay, night))
    }
  }
}

// Adding up rooms by their positions is the same as adding up the rooms.
proof fn by_position(board: [Entry], places: [Int], is_free: fn(Entry) -> Bool, id: Text) {
  require identical(places, range_list(0, board.size).filter(at => is_free(board[at])))
  claim places.sum(at => board[at].people.count(it => it == id))
    == plan.times_listed(board.filter(is_free), id)
}
