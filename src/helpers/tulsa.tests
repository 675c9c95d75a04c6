// The city that most scenes are set in, and the one before it. A room is $100.00 in both.
import ../../share/stay { Stay }
import ./company { Company, company_of, stay_in }

pub fn tulsa_stay() -> Stay { stay_in("Tulsa", "2027-02-01", nights: 4) }
pub fn reno_stay() -> Stay { stay_in("Reno", "2027-01-20", nights: 3) }

// Ann, Bo, Cy, Di and Ed joined in that order, and then those in `more_cast`. They all share. This
// returns them, and Tulsa's id.
pub fn open_tulsa(more_cast: [Str] = []) -> (Company, Text) {
  company = company_of(["Ann", "Bo", "Cy", "Di", "Ed"] + more_cast)
  tulsa = company.add(tulsa_stay())
  (company, tulsa)
}

// The same once it's locked, with any `rooms` saved. Those are written as for `Company.room`, and
// so is `in_reno`, which gives the cast their earlier turns and roommates.
pub fn locked_tulsa(
  rooms: [Str] = [],
  in_reno: [Str] = [],
  more_cast: [Str] = [],
  private: Str? = none,
) -> (Company, Text) {
  (company, tulsa) = open_tulsa(more_cast: more_cast)
  if not in_reno.is_empty() { company.play_city(reno_stay(), in_reno) }
  if private is some(name) { company.choose(name, tulsa, :private_room) }
  company.lock(tulsa)
  if not rooms.is_empty() { company.room(tulsa, rooms) }
  (company, tulsa)
}
