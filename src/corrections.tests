// A manager corrects a city's price or dates. A name's days are in February.
import calls { Edit }
import test_tabs { css, wait }
import server/scenarios
import ../share/stay { Stay }
import ./cities
import ./helpers/board { open_board, set_dates, warnings }
import ./helpers/company { Company, company_of, stay_in }
import ./helpers/tulsa { locked_tulsa }
import ./ledger
import ./main { play }
import ./tour

with scenarios, test_tabs

test "a corrected price shows in the history, and a city can be deleted" {
  play(() => {
    company = company_of(["ann"])
    denver = company.add(stay_in("Denver"))
    company.choose("ann", denver, :private_room)
    (tab, anns_tab) =
      (company.manager.open_tab("/cities/{denver}"), company.as("ann").open_tab("/cities/{denver}"))
    expect not anns_tab.is_visible("More for Denver") and not anns_tab.is_visible("Lock choices")

    tab.click("More for Denver")
    tab.click("Edit price or dates")
    tab.type("Room price per night ($)", "120")
    tab.click("Save")
    wait(15s)
    expect anns_tab.has_text(css("hgroup"), "$120.00 a room per night")
    expect anns_tab.texts(css(".history div"))[0]
      == "Admin edited it. It was Denver, Mar 9 – Mar 12, 2027, The Grand · $100.00 a room per night"

    tab.click("More for Denver")
    tab.click("Delete this city")
    tab.click("Delete")
    wait(15s)
    expect tab.address() == "/" and tab.count(css(".ticket")) == 0
    expect anns_tab.is_visible("That city isn't on the tour any more.")
  })
}

test "one manager's edit doesn't overwrite another's" {
  play(() => {
    company = company_of([])
    stay = stay_in("Denver")
    denver = company.add(stay)
    _ = company.manager.send(Server.cities.update(denver, Edit.of(stay, Stay {
      ..stay,
      nights: 4,
    })))

    stale = Server.cities.update(denver, Edit.of(stay, Stay { ..stay, nights: 5 }))
    expect company.manager.send(stale) fails e and e.code == "changed_elsewhere"
  })
}

// ## Guests' dates

test "a correction moves the dates that match the city's, and leaves the others" {
  play(() => {
    (company, tulsa) = locked_tulsa(rooms: ["Ann Bo:-2", "Cy Di"])
    before = company.manager.send(Server.tour.city(tulsa))
    expect company.correct(tulsa, "2027-02-02", 3) fails e
      and e.message.starts_with("That would leave Bo with no night")
    expect company.manager.send(Server.tour.city(tulsa)) == before

    company.correct(tulsa, "2027-01-31", 5)
    expect company.dates_on_bill("Bo") == "2027-01-31 to 2027-02-02"
    company.bill(tulsa)
    expect company.balances() == [294.10, 117.66, 294.14, 294.10, 0.00]
  })
}

test "a refused correction names everyone, even one whose own date has come to match" {
  play(() => {
    (company, tulsa) = locked_tulsa(rooms: ["Ann Bo:-4", "Cy Di:3-"])
    expect company.correct(tulsa, "2027-02-01", 2) fails e
      and e.message.starts_with("That would leave Bo and Di with")

    company.correct(tulsa, "2027-02-03", 1)
    expect company.correct(tulsa, "2027-04-01", 2) fails e
      and e.message.starts_with("That would leave Bo and Di with")
    company.correct(tulsa, "2027-02-02", 4)
    expect company.dates_on_bill("Bo") == "2027-02-02 to 2027-02-04"
    expect company.dates_on_bill("Di") == "2027-02-03 to 2027-02-06"
  })
}

test "dates on an open board stay put when the city's are corrected" {
  play(() => {
    (company, tulsa) = locked_tulsa()
    tab = open_board(company, tulsa)
    set_dates(tab, "Bo", check_out: "2027-02-02")
    set_dates(tab, "Di", check_out: "2027-02-04")
    company.correct(tulsa, "2027-02-02", 3)
    wait(15s)
    expect tab.is_visible("Di's dates: Feb 2 – Feb 4")
    expect warnings(tab) == ["Bo must stay at least one night, within the city's dates."]
  })
}

// ## A mistyped correction that is undone

// Bo checks out after two of Tulsa's four nights, and Tulsa has been cut to two.
fn mistyped_tulsa() -> (Company, Text) {
  (company, tulsa) = locked_tulsa(rooms: ["Ann Bo:-3", "Cy Di"])
  company.correct(tulsa, "2027-02-01", 2)
  (company, tulsa)
}

fn expect_early_check_out(company: Company, tulsa: Str) {
  company.correct(tulsa, "2027-02-01", 4)
  expect company.dates_on_bill("Bo") == "2027-02-01 to 2027-02-03"
  company.bill(tulsa)
  expect company.balances() == [228.56, 114.30, 228.58, 228.56, 0.00]
}

test "a guest's own date is still shown as theirs while it matches the city's" {
  play(() => {
    (company, tulsa) = mistyped_tulsa()
    tab = company.as("Bo").open_tab("/")
    expect tab.texts(css(".outcome > *"))[1] == "Feb 1 – Feb 3"
    tab.click("Tulsa")
    expect tab.texts(css(".bed:has(.own-nights) .name, .own-nights")) == ["Bo", "Feb 1 – Feb 3"]
    expect tab.texts(css(".split-summary dd"))[..2]
      == ["$50.00", "4 room nights over 8 guest nights"]
    company.bill(tulsa)
    expect company.balances() == [100.00, 100.00, 100.00, 100.00, 0.00]
  })
}

test "an early check-out outlasts a mistyped correction" {
  play(() => {
    (company, tulsa) = mistyped_tulsa()
    expect_early_check_out(company, tulsa)
  })
}

test "an early check-out outlasts a save while it matches the city's" {
  play(() => {
    (company, tulsa) = mistyped_tulsa()
    tab = open_board(company, tulsa)
    expect tab.is_visible("Bo's dates: Feb 1 – Feb 3")
    tab.type("Number of room 1", "314")
    tab.click("Save rooms")
    expect tab.is_visible("Room 314")
    expect_early_check_out(company, tulsa)
  })
}

test "an early check-out is kept if the city comes to match it before it's saved" {
  play(() => {
    (company, tulsa) = locked_tulsa(rooms: ["Ann Bo", "Cy Di"])
    tab = open_board(company, tulsa)
    set_dates(tab, "Bo", check_out: "2027-02-03")
    company.correct(tulsa, "2027-02-01", 2)
    wait(15s)
    tab.click("Save rooms")
    expect_early_check_out(company, tulsa)
  })
}

test "a check-out that's set again while it matches the city's moves with it" {
  play(() => {
    (company, tulsa) = mistyped_tulsa()
    tab = open_board(company, tulsa)
    set_dates(tab, "Bo", check_out: "2027-02-03")
    tab.click("Save rooms")
    company.correct(tulsa, "2027-02-01", 4)
    company.bill(tulsa)
    expect company.balances() == [200.00, 200.00, 200.00, 200.00, 0.00]
  })
}

test "a date that's the city's when it's set moves with it" {
  play(() => {
    (company, tulsa) = locked_tulsa(rooms: ["Ann Bo", "Cy Di"])
    (tab, revision) = (open_board(company, tulsa), company.revision(tulsa))

    // So it's no change to spell out both of the city's.
    set_dates(tab, "Bo", check_in: "2027-02-01", check_out: "2027-02-05")
    tab.click("Save rooms")
    expect company.revision(tulsa).value == revision.value

    tab.click("Edit rooms")
    set_dates(tab, "Bo", check_in: "2027-02-01", check_out: "2027-02-03")
    set_dates(tab, "Di", check_in: "2027-02-02", check_out: "2027-02-05")
    tab.click("Save rooms")
    company.correct(tulsa, "2027-01-31", 7)
    expect company.dates_on_bill("Bo") == "2027-01-31 to 2027-02-03"
    expect company.dates_on_bill("Di") == "2027-02-02 to 2027-02-07"
  })
}

test "correcting a city and correcting it back leaves every guest's dates and charge as they were" {
  play(() => {
    (company, tulsa) = locked_tulsa()
    first_room = each("Ann Bo:-2", "Ann Bo:3-", "Ann Bo:2-4", "Ann:-4 Bo:2-", "Ann Bo:-3 Ed:3-")
    company.room(tulsa, [first_room, "Cy Di"])
    (manager, books) = (company.manager, company.manager.send(Server.ledger.accounts()))
    list = manager.send(Server.tour.city(tulsa)).rooms

    for check_in in ["2027-01-31", "2027-02-01", "2027-02-02", "2027-02-03", "2027-02-04"] {
      for nights in 1..=6 {
        company.correct(tulsa, check_in, nights) catch refusal {
          expect refusal.message.starts_with("That would leave")
          continue
        }

        company.correct(tulsa, "2027-02-01", 4)
        expect manager.send(Server.tour.city(tulsa)).rooms == list
        expect manager.send(Server.ledger.accounts()) == books
      }
    }
  })
}
