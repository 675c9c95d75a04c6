// A guest's own check-in and check-out. A city's nights are numbered from 0.
import time
import ./stay { Stay }

// A date that's none is the city's, and moves with it. So by default a guest stays throughout. Any
// other is their own and stays put, even while it happens to match the city's.
pub data Dates { check_in: time.Date? = none, check_out: time.Date? = none }

// Whether either date is their own. After a correction, they may stay throughout even so.
pub fn Dates.has_own_date(self) -> Bool { self != Dates {} }

pub fn Dates.arrival(self, stay: Stay) -> time.Date { @check_in else stay.check_in }
pub fn Dates.departure(self, stay: Stay) -> time.Date { @check_out else stay.check_out() }

// The number of their first night.
pub fn Dates.start(self, stay: Stay) -> Int {
  if @check_in is some(day) { time.days_between(stay.check_in, day) } else { 0 }
}

// The number of the night after their last.
pub fn Dates.end(self, stay: Stay) -> Int {
  if @check_out is some(day) { time.days_between(stay.check_in, day) } else { stay.nights }
}

pub fn Dates.has_night(self, stay: Stay, night: Int) -> Bool { @start(stay) <= night < @end(stay) }

pub fn Dates.overlap(self, other: Dates, stay: Stay) -> Bool {
  @start(stay) < other.end(stay) and other.start(stay) < @end(stay)
}

// Whether they're within the city's, and at least a night apart.
pub fn Dates.fit(self, stay: Stay) -> Bool { 0 <= @start(stay) < @end(stay) <= stay.nights }

pub fn Dates.is_throughout(self, stay: Stay) -> Bool {
  @start(stay) == 0 and @end(stay) == stay.nights
}

// How many of the city's nights are theirs.
pub fn Dates.nights(self, stay: Stay) -> Int {
  claim result == range_list(0, stay.nights).count(night => @has_night(stay, night))

  proof nights_up_to(self, stay, stay.nights)
  max(0, min(@end(stay), stay.nights) - max(@start(stay), 0))
}

// The same nights, with each date that matches the city's left to move with it. This is only for
// the moment when a manager sets them, since a later match may be a mistyped correction.
pub fn Dates.tied_to(self, stay: Stay) -> Dates {
  claim result.start(stay) == @start(stay) and result.end(stay) == @end(stay)

  Dates {
    check_in: if @start(stay) == 0 { none } else { @check_in },
    check_out: if @end(stay) == stay.nights { none } else { @check_out },
  }
}

proof fn nights_up_to(dates: Dates, stay: Stay, last: Int) {
  claim range_list(0, last).count(night => dates.has_night(stay, night))
    == max(0, min(dates.end(stay), last) - max(dates.start(stay), 0))

  if last > 0 { nights_up_to(dates, stay, last - 1) }
}
