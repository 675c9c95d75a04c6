// Questions about any list of rooms that a manager is filling in, and small changes to one.
import ../share/plan { Entry, PartStays }
import ../share/stay { Stay }
import ./state { City }

pub fn has_bed(entries: [Entry], id: Text) -> Bool {
  claim result == (plan.times_listed(entries, id) > 0)
  claim result == any entry in entries { entry.people.has(id) }

  entries.any(entry => entry.people.has(id))
}

pub fn guests_of(entries: [Entry]) -> List<Text> {
  claim every id: Text { result.has(id) == has_bed(entries, id) }

  entries.flat_map(entry => copy entry.people)
}

// Whether one of the rooms has just these people, in any order.
pub fn has_room_of(entries: [Entry], group: Entry) -> Bool {
  claim result == any entry in entries { is_permutation(entry.people, group.people) }

  entries.any(entry => entry.people.sorted() == group.people.sorted())
}

pub fn without_room_of(entries: [Entry], guest: Text) -> List<Entry> {
  claim not has_bed(result, guest) and every entry in result { entries.has(entry) }
  claim every entry in entries { entry.people.has(guest) or result.has(entry) }
  claim every id: Text {
    0 <= plan.times_listed(result, id) <= plan.times_listed(entries, id)
  }

  entries.filter(entry => not entry.people.has(guest))
}

// The same rooms, with these two in each other's places.
pub fn swapped(entries: [Entry], one: Text, other: Text) -> List<Entry> {
  claim result.size == entries.size
    and every at, entry in entries { result[at] == swapped_in(entry, one, other) }
  claim every id: Text {
    plan.times_listed(result, id) == plan.times_listed(entries, in_place_of(id, one, other))
  }

  entries.map(entry => swapped_in(entry, one, other))
}

pub fn swapped_in(entry: Entry, one: Text, other: Text) -> Entry {
  claim every id: Text {
    result.people.count(it => it == id)
      == entry.people.count(it => it == in_place_of(id, one, other))
  }

  claim if not entry.people.has(one) and not entry.people.has(other) { result == entry }

  Entry { ..entry, people: entry.people.map(id => in_place_of(id, one, other)) }
}

fn in_place_of(id: Text, one: Text, other: Text) -> Text {
  if id == one { other } else if id == other { one } else { id }
}

// ## Words for claims

// Their room lists nobody else, whatever the dates.
pub spec fn is_alone(entries: [Entry], person: Text) -> Bool {
  any entry in entries { entry.people == [person] }
}

// No room has more than two people on one night, or a roommate for someone who asked for privacy.
pub spec fn are_fit(entries: [Entry], part_stays: PartStays, city: City) -> Bool {
  every entry in entries {
    is_never_crowded(entry.people, part_stays, city.stay)
      and plan.keeps_privacy(entry.people, city.choices)
  }
}

pub spec fn is_never_crowded(people: [Text], part_stays: PartStays, stay: Stay) -> Bool {
  every night in 0..stay.nights {
    people.count(id => plan.dates_of(id, part_stays).has_night(stay, night)) <= 2
  }
}
