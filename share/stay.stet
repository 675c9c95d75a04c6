// Where and when the company stays, and what a room costs there.
import time
import ./money { Price }

pub type CityName = Text
  where not it.is_blank() and it.char_count() <= 60, "Enter a city of up to 60 characters."

pub type HotelName = Text where it.char_count() <= 100, "Keep the hotel to 100 characters."
pub type Nights = Int where 1 <= it <= 365, "Enter from 1 to 365 nights."
pub type Day = time.Date where 2000 <= it.year <= 2999, "Check the year of that date."

// `price` is for one room for one night, however many sleep in it.
pub data Stay { city: CityName, hotel: HotelName, check_in: Day, nights: Nights, price: Price }

pub fn Stay.check_out(self) -> time.Date { @day(@nights) }

// The date after this many nights.
pub fn Stay.day(self, number: Int) -> time.Date {
  @check_in.plus_days(number) else panic("a stay ends long before the year 9999")
}

// The day of check-out isn't a night.
pub fn Stay.nights_shared_with(self, other: Stay) -> Int {
  (ours, theirs) = (Int(@check_in.day_number()), Int(other.check_in.day_number()))
  max(0, min(ours + @nights, theirs + other.nights) - max(ours, theirs))
}

// How many of its nights pass the test, which is given each one's number from 0.
pub fn Stay.count_nights(self, counts: fn(Int) -> Bool) -> Int {
  claim result == range_list(0, @nights).count(counts) and 0 <= result <= @nights

  var count = 0
  for night in 0..@nights {
    if counts(night) { count += 1 }
  }

  count
}
