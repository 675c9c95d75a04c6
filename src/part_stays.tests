// Guests who join late or leave early. A name's days are in February, as in "Bo:-2".
import calls { Seen }
import test_tabs { css }
import server/scenarios
import ../share/dates { Dates }
import ../share/plan { PartStays }
import ./cities
import ./helpers/company { Company, day, stay_in }
import ./helpers/tulsa { locked_tulsa }
import ./luck
import ./main { play }
import ./rooming
import ./tour

with scenarios, test_tabs

// The turns and the lucky nights of those who have had any, in the line's order.
fn luck_of(company: Company) -> List<Text> {
  line = company.manager.send(Server.luck.line())
  line.filter(it => it.turns + it.nights > 0).map(it => "{it.name} {it.turns} {it.nights}")
}

test "someone who leaves after a night pays for one, and gives their roommate a lucky turn" {
  play(() => {
    (company, tulsa) = locked_tulsa(rooms: ["Ann Bo:-2", "Cy Di"])
    company.bill(tulsa)
    expect company.balances() == [246.14, 61.54, 246.16, 246.16, 0.00]
    expect luck_of(company) == ["Ann 1 3"]
  })
}

test "half a stay alone is no turn, but it breaks a tie in the next city" {
  play(() => {
    (company, tulsa) = locked_tulsa(rooms: ["Ann Bo:-3", "Cy Di"])
    company.bill(tulsa)
    expect company.balances() == [228.56, 114.30, 228.58, 228.56, 0.00]
    expect luck_of(company) == ["Ann 0 2"]
    omaha = company.add(stay_in("Omaha", "2027-02-10"))
    expect company.manager.send(Server.tour.city(omaha)).lucky_next == company.id("Bo")
  })
}

test "a replacement takes over a bed, but not before it's free" {
  play(() => {
    (company, tulsa) = locked_tulsa()
    expect company.room(tulsa, ["Ann Bo:-3 Ed:2-", "Cy Di"]) fails e
      and e.message
        == "A room holds at most two people, but one has more on the night of 2 February."
    company.room(tulsa, ["Ann Bo:-3 Ed:3-", "Cy Di"])
    company.bill(tulsa)
    expect company.balances() == [200.00, 100.00, 200.00, 200.00, 100.00]
    expect luck_of(company).is_empty()
  })
}

test "nobody pays for an empty room, and a private guest pays for their own nights" {
  play(() => {
    (company, tulsa) = locked_tulsa(private: "Ed")
    expect company.room(tulsa, ["Ann:-2", "Cy Di", "Ed:2-4 Bo:4-"]) fails e
      and e.message == "Ed asked for privacy, so can't have a roommate."
    company.room(tulsa, ["Ann:-2 Bo:4-", "Cy Di", "Ed:2-4"])
    company.bill(tulsa)
    expect company.balances() == [60.00, 60.00, 240.00, 240.00, 200.00]
    expect luck_of(company) == ["Ann 0 1", "Bo 0 1"]
  })
}

// Saves the same rooms again by a direct call, with these dates for Bo.
fn give_bo(company: Company, caller: scenarios.TestClient, city_id: Str, dates: Dates) {
  saved = caller.send(Server.tour.city(city_id)).rooms
  var part_stays = PartStays()
  part_stays[company.id("Bo")] = dates
  caller.send(Server.rooming.save(city_id, Seen.of(saved), plan.entries_of(saved), part_stays))
}

test "dates outside the city's, or with no night, are refused and save nothing" {
  play(() => {
    (company, tulsa) = locked_tulsa(rooms: ["Ann Bo", "Cy Di"])
    before = company.manager.send(Server.tour.city(tulsa))
    for dates in [
      Dates { check_in: day("2027-01-31") },
      Dates { check_out: day("2027-02-06") },
      Dates { check_in: day("2027-02-03"), check_out: day("2027-02-03") },
      Dates { check_in: day("2999-12-31"), check_out: day("2000-01-01") },
    ] {
      expect give_bo(company, company.manager, tulsa, dates) fails e
        and e.message == "Bo must stay at least one night, within the city's dates."
    }

    expect company.manager.send(Server.tour.city(tulsa)) == before
  })
}

test "only a manager sets dates, which go in the history, and not while the city is billed" {
  play(() => {
    (company, tulsa) = locked_tulsa(rooms: ["Ann Bo", "Cy Di"])
    (manager, early) = (company.manager, Dates { check_out: day("2027-02-02") })
    expect give_bo(company, company.as("Bo"), tulsa, early) fails e and e.kind is :forbidden
    company.bill(tulsa)
    expect give_bo(company, manager, tulsa, early) fails e and e.message.contains("Reopen it")

    manager.send(Server.cities.reopen(tulsa, company.revision(tulsa)))
    give_bo(company, manager, tulsa, early)
    expect manager.send(Server.tour.city(tulsa)).history.map(it => copy it.deed)
      == [:added, :locked, :saved_rooms, :billed, :reopened, :saved_rooms]
  })
}

// ## What the cast and the hotel see

fn bill_line(company: Company, name: Str) -> Text {
  company.as(name).open_tab("/my-bill").texts(css(".charges td")).join(" | ")
}

test "the rooming list shows dates and nights alone, and marks only a turn as lucky" {
  play(() => {
    (company, tulsa) = locked_tulsa(rooms: ["Ann Bo:-2", "Cy Di"])
    tab = company.as("Bo").open_tab("/cities/{tulsa}")
    expect tab.texts(css(".own-nights")) == ["3 nights alone", "Feb 1 – Feb 2"]
    expect tab.texts(css(".lucky .door > *")) == ["Room 101", "Lucky room"]
    tab.visit("/lucky")
    expect tab.texts(css(".record .badge")) == ["1 turn, 3 nights"]

    company.room(tulsa, ["Ann Bo:-3", "Cy Di"])
    tab.reload()
    expect tab.texts(css(".record"))[3..] == ["Not yet", "No turn yet, 2 lucky nights"]
    tab.visit("/cities/{tulsa}")
    expect tab.texts(css(".room .nightly")) == ["$57.14", "$57.15", "$57.14–57.15", "$57.14"]
    expect tab.count(css(".room .badge")) == 0
  })
}

test "a bill's line has its guest's own check-in, nights and amount" {
  set_time_limit(2m)
  play(() => {
    (company, tulsa) = locked_tulsa(rooms: ["Ann Bo:-2", "Cy Di"])
    expect bill_line(company, "Ann")
      == "Tulsa | Feb 1, 2027 | Lucky room | Not yet | 4 | $61.53–61.54 | $246.14"
    expect bill_line(company, "Bo")
      == "Tulsa | Feb 1, 2027 | Shared | Not yet | 1 | $61.54 | $61.54"
    company.room(tulsa, ["Ann:-2 Bo:4-", "Cy Di"])
    company.bill(tulsa)
    expect bill_line(company, "Bo") == "Tulsa | Feb 4, 2027 | Alone | Billed | 1 | $60.00 | $60.00"
  })
}

test "a performer's own bed gives their dates, their amount and just those whom they share with" {
  play(() => {
    (company, tulsa) = locked_tulsa(rooms: ["Ann Bo:-3 Ed:3-", "Cy Di"])
    expect company.as("Ann").open_tab("/cities/{tulsa}").texts(css(".my-bed")) == [
      "Sharing with Bo and Ed. Your dates are Feb 1 – Feb 5. You pay $50.00 a night, which is $200.00 for the stay.",
    ]
    expect company.as("Ed").open_tab("/").texts(css(".outcome > *"))
      == ["Sharing with Ann · Room 101", "Feb 3 – Feb 5", "$50.00 a night, $100.00 in all"]
  })
}

test "the hotel's download has a row for each guest" {
  play(() => {
    (company, tulsa) = locked_tulsa(rooms: ["Ann Bo:-3 Ed:3-", "Cy Di"])
    tab = company.manager.open_tab("/cities/{tulsa}")
    tab.click("Download for the hotel")
    expect tab.downloads()[0].text().replace("\u{feff}", "").lines() == [
      "Room,Guest,Check-in,Check-out",
      "101,Ann,2027-02-01,2027-02-05",
      "101,Bo,2027-02-01,2027-02-03",
      "101,Ed,2027-02-03,2027-02-05",
      "102,Cy,2027-02-01,2027-02-05",
      "102,Di,2027-02-01,2027-02-05",
    ]
  })
}

test "the question before billing counts only occupied nights" {
  play(() => {
    (company, tulsa) = locked_tulsa(rooms: ["Ann:-2 Bo:4-", "Cy Di", "Ed:2-4"], private: "Ed")
    tab = company.manager.open_tab("/cities/{tulsa}")
    expect tab.texts(css(".own-nights"))
      == ["Feb 1 – Feb 2 · 1 night alone", "Feb 4 – Feb 5 · 1 night alone", "Feb 2 – Feb 4"]
    expect tab.texts(css(".split-summary dd"))[4] == "$800.00"
    tab.click("Bill the cast")
    expect tab.has_text(css("dialog"), "$800.00 will be added to the bills of 5 people.")
  })
}
