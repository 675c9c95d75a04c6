// A manager mistypes a city's dates, and corrects them back. A name's days are in February.
import test_tabs { wait }
import server/scenarios
import ./helpers/board { open_board, set_dates }
import ./helpers/company { Company }
import ./helpers/tulsa { locked_tulsa }
import ./ledger
import ./main { play }
import ./tour

with scenarios, test_tabs

// Bo checks out after two of Tulsa's four nights, and Tulsa has been cut to two.
fn mistyped_tulsa() -> (Company, Text) {
  (company, tulsa) = locked_tulsa(rooms: ["Ann Bo:-3", "Cy Di"])
  company.correct(tulsa, "2027-02-01", 2)
  (company, tulsa)
}

fn expect_early_check_out(company: Company, tulsa: Str) {
  company.correct(tulsa, "2027-02-01", 4)
  expect company.dates_on_bill("Bo") == "2027-02-01 to 2027-02-03"
  company.bill(tulsa)
  expect company.balances() == [228.56, 114.30, 228.58, 228.56, 0.00]
}

test "an early check-out outlasts a mistyped correction" {
  play(() => {
    (company, tulsa) = mistyped_tulsa()
    expect_early_check_out(company, tulsa)
  })
}

test "an early check-out outlasts a save while it matches the city's" {
  play(() => {
    (company, tulsa) = mistyped_tulsa()
    tab = open_board(company, tulsa)
    expect tab.is_visible("Bo's dates: Feb 1 – Feb 3")
    tab.type("Number of room 1", "314")
    tab.click("Save rooms")
    expect tab.is_visible("Room 314")
    expect_early_check_out(company, tulsa)
  })
}

test "an early check-out is kept if the city comes to match it before it's saved" {
  play(() => {
    (company, tulsa) = locked_tulsa(rooms: ["Ann Bo", "Cy Di"])
    tab = open_board(company, tulsa)
    set_dates(tab, "Bo", check_out: "2027-02-03")
    company.correct(tulsa, "2027-02-01", 2)
    wait(15s)
    tab.click("Save rooms")
    expect_early_check_out(company, tulsa)
  })
}

test "a check-out that's set again while it matches the city's moves with it" {
  play(() => {
    (company, tulsa) = mistyped_tulsa()
    tab = open_board(company, tulsa)
    set_dates(tab, "Bo", check_out: "2027-02-03")
    tab.click("Save rooms")
    company.correct(tulsa, "2027-02-01", 4)
    company.bill(tulsa)
    expect company.balances() == [200.00, 200.00, 200.00, 200.00, 0.00]
  })
}

test "a date that's the city's when it's set moves with it" {
  play(() => {
    (company, tulsa) = locked_tulsa(rooms: ["Ann Bo", "Cy Di"])
    (tab, revision) = (open_board(company, tulsa), company.revision(tulsa))

    // So it's no change to spell out both of the city's.
    set_dates(tab, "Bo", check_in: "2027-02-01", check_out: "2027-02-05")
    tab.click("Save rooms")
    expect company.revision(tulsa).value == revision.value

    tab.click("Edit rooms")
    set_dates(tab, "Bo", check_in: "2027-02-01", check_out: "2027-02-03")
    set_dates(tab, "Di", check_in: "2027-02-02", check_out: "2027-02-05")
    tab.click("Save rooms")
    company.correct(tulsa, "2027-01-31", 7)
    expect company.dates_on_bill("Bo") == "2027-01-31 to 2027-02-03"
    expect company.dates_on_bill("Di") == "2027-02-02 to 2027-02-07"
  })
}

test "correcting a city and correcting it back leaves every guest's dates and charge as they were" {
  play(() => {
    (company, tulsa) = locked_tulsa()
    first_room = each("Ann Bo:-2", "Ann Bo:3-", "Ann Bo:2-4", "Ann:-4 Bo:2-", "Ann Bo:-3 Ed:3-")
    company.room(tulsa, [first_room, "Cy Di"])
    (manager, books) = (company.manager, company.manager.send(Server.ledger.accounts()))
    list = manager.send(Server.tour.city(tulsa)).rooms

    for check_in in ["2027-01-31", "2027-02-01", "2027-02-02", "2027-02-03", "2027-02-04"] {
      for nights in 1..=6 {
        company.correct(tulsa, check_in, nights) catch refusal {
          expect refusal.message.starts_with("That would leave")
          continue
        }

        company.correct(tulsa, "2027-02-01", 4)
        expect manager.send(Server.tour.city(tulsa)).rooms == list
        expect manager.send(Server.ledger.accounts()) == books
      }
    }
  })
}
