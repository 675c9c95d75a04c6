// Guests who join late or leave early. A name's days are in February, as in "Bo:-2".
import calls { Edit, Seen }
import server/scenarios
import ../share/dates { Dates }
import ../share/plan { PartStays }
import ./cities
import ./helpers/company { Company, day, stay_in }
import ./helpers/tulsa { locked_tulsa }
import ./luck
import ./main { play }
import ./rooming
import ./tour

with scenarios

// The turns and the lucky nights of those who have had any, in the line's order.
fn luck_of(company: Company) -> List<Text> {
  line = company.manager.send(Server.luck.line())
  line.filter(it => it.turns + it.nights > 0).map(it => "{it.name} {it.turns} {it.nights}")
}

test "someone who leaves after a night pays for one, and gives their roommate a lucky turn" {
  play(() => {
    (company, tulsa) = locked_tulsa(rooms: ["Ann Bo:-2", "Cy Di"])
    company.bill(tulsa)
    expect company.balances() == [246.14, 61.54, 246.16, 246.16, 0.00]
    expect luck_of(company) == ["Ann 1 3"]
  })
}

test "half a stay alone is no turn, but it breaks a tie in the next city" {
  play(() => {
    (company, tulsa) = locked_tulsa(rooms: ["Ann Bo:-3", "Cy Di"])
    company.bill(tulsa)
    expect company.balances() == [228.56, 114.30, 228.58, 228.56, 0.00]
    expect luck_of(company) == ["Ann 0 2"]
    omaha = company.add(stay_in("Omaha", "2027-02-10"))
    expect company.manager.send(Server.tour.city(omaha)).lucky_next == company.id("Bo")
  })
}

test "a replacement takes over a bed, but not before it's free" {
  play(() => {
    (company, tulsa) = locked_tulsa()
    expect company.room(tulsa, ["Ann Bo:-3 Ed:2-", "Cy Di"]) fails e
      and e.message
        == "A room holds at most two people, but one has more on the night of 2 February."
    company.room(tulsa, ["Ann Bo:-3 Ed:3-", "Cy Di"])
    company.bill(tulsa)
    expect company.balances() == [200.00, 100.00, 200.00, 200.00, 100.00]
    expect luck_of(company).is_empty()
  })
}

test "nobody pays for an empty room, and a private guest pays for their own nights" {
  play(() => {
    (company, tulsa) = locked_tulsa(private: "Ed")
    expect company.room(tulsa, ["Ann:-2", "Cy Di", "Ed:2-4 Bo:4-"]) fails e
      and e.message == "Ed asked for privacy, so can't have a roommate."
    company.room(tulsa, ["Ann:-2 Bo:4-", "Cy Di", "Ed:2-4"])
    company.bill(tulsa)
    expect company.balances() == [60.00, 60.00, 240.00, 240.00, 200.00]
    expect luck_of(company) == ["Ann 0 1", "Bo 0 1"]
  })
}

// Saves the same rooms again by a direct call, with these dates for Bo.
fn give_bo(company: Company, caller: scenarios.TestClient, city_id: Str, dates: Dates) {
  saved = caller.send(Server.tour.city(city_id)).rooms
  var part_stays = PartStays()
  part_stays[company.id("Bo")] = dates
  caller.send(Server.rooming.save(city_id, Seen.of(saved), plan.entries_of(saved), part_stays))
}

test "dates outside the city's, or with no night, are refused and save nothing" {
  play(() => {
    (company, tulsa) = locked_tulsa(rooms: ["Ann Bo", "Cy Di"])
    before = company.manager.send(Server.tour.city(tulsa))
    for dates in [
      Dates { check_in: day("2027-01-31") },
      Dates { check_out: day("2027-02-06") },
      Dates { check_in: day("2027-02-03"), check_out: day("2027-02-03") },
      Dates { check_in: day("2999-12-31"), check_out: day("2000-01-01") },
    ] {
      expect give_bo(company, company.manager, tulsa, dates) fails e
        and e.message == "Bo must stay at least one night, within the city's dates."
    }

    expect company.manager.send(Server.tour.city(tulsa)) == before
  })
}

test "only a manager sets dates, which go in the history, and not while the city is billed" {
  play(() => {
    (company, tulsa) = locked_tulsa(rooms: ["Ann Bo", "Cy Di"])
    (manager, early) = (company.manager, Dates { check_out: day("2027-02-02") })
    expect give_bo(company, company.as("Bo"), tulsa, early) fails e and e.kind is :forbidden
    company.bill(tulsa)
    expect give_bo(company, manager, tulsa, early) fails e and e.message.contains("Reopen it")

    manager.send(Server.cities.reopen(tulsa, company.revision(tulsa)))
    give_bo(company, manager, tulsa, early)
    expect manager.send(Server.tour.city(tulsa)).history.map(it => copy it.deed)
      == [:added, :locked, :saved_rooms, :billed, :reopened, :saved_rooms]
  })
}

test "a correction moves the dates that match the city's, and leaves the others" {
  play(() => {
    (company, tulsa) = locked_tulsa(rooms: ["Ann Bo:-2", "Cy Di"])
    before = company.manager.send(Server.tour.city(tulsa))
    expect company.correct(tulsa, "2027-02-02", 3) fails e
      and e.message.starts_with("That would leave Bo with no night")
    expect company.manager.send(Server.tour.city(tulsa)) == before

    company.correct(tulsa, "2027-01-31", 5)
    expect company.dates_on_bill("Bo") == "2027-01-31 to 2027-02-02"
    company.bill(tulsa)
    expect company.balances() == [294.10, 117.66, 294.14, 294.10, 0.00]
  })
}

test "a refused correction names everyone, even one whose own date has come to match" {
  play(() => {
    (company, tulsa) = locked_tulsa(rooms: ["Ann Bo:-4", "Cy Di:3-"])
    expect company.correct(tulsa, "2027-02-01", 2) fails e
      and e.message.starts_with("That would leave Bo and Di with")

    company.correct(tulsa, "2027-02-03", 1)
    expect company.correct(tulsa, "2027-04-01", 2) fails e
      and e.message.starts_with("That would leave Bo and Di with")
    company.correct(tulsa, "2027-02-02", 4)
    expect company.dates_on_bill("Bo") == "2027-02-02 to 2027-02-04"
    expect company.dates_on_bill("Di") == "2027-02-03 to 2027-02-06"
  })
}
