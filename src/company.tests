// Helpers that set up a company and its tour for the scenes.
import time
import ../share/money { Price }
import ../share/stay { CityName, Day, Nights, Stay }

// A scene starts on 2027-03-01.
pub fn day(text: Str) -> Day { time.Date.parse(text) else panic("that isn't a date") }

pub fn stay_in(
  city: CityName,
  check_in: Str = "2027-03-09",
  nights: Nights = 3,
  price: Price = 100.00,
) -> Stay {
  Stay { city, hotel: "The Grand", check_in: day(check_in), nights, price }
}
