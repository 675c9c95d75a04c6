// Whose turn "Suggest again" takes it to be, on a board with a hand-over.
import test_tabs { BrowserTab, css }
import server/scenarios
import ./company { Company, company_of, stay_in }
import ./hand_overs { expect_no_change, numbers }
import ./leavers { board }
import ./main { play }
import ./part_stays_board { hotel_bill, open_board }

with scenarios, test_tabs

const hand_over: Str = "Ann Bo:-3 Ed:3-"

// Returns Tulsa's id and its board. It's 4 nights from 1 February at $100.00, and follows Reno.
fn after_reno(
  in_reno: [Str],
  in_tulsa: [Str] = [hand_over, "Cy Di", "Flo"],
) -> (Company, Text, BrowserTab) {
  company = company_of(["Ann", "Bo", "Cy", "Di", "Ed", "Flo"])
  reno = company.add(stay_in("Reno", "2027-01-20"))
  tulsa = company.add(stay_in("Tulsa", "2027-02-01", nights: 4))
  for id in [copy reno, copy tulsa] { company.lock(id) }
  company.room(reno, in_reno)
  company.room(tulsa, in_tulsa)
  tab = open_board(company, tulsa)
  (company, tulsa, tab)
}

test "a hand-over's steady guest swaps with a sharer who has had more turns" {
  play(() => {
    (company, tulsa, tab) = after_reno(["Cy", "Di", "Flo", "Ann Bo"])
    tab.click("Suggest again")
    expect board(tab) == ["Cy Bo Ed", "Ann", "Di Flo"] and numbers(tab)[0] == "101"
    expect tab.count(css(".alert")) == 0
    expect_no_change(tab)
    tab.click("Save rooms")
    company.bill(tulsa)
    expect company.balances() == [240.00, 120.00, 240.00, 240.00, 120.00, 240.00]
  })
}

test "a hand-over is dealt out if it's the turn of a guest with a part stay" {
  play(() => {
    (_, _, tab) = after_reno(["Ann", "Cy", "Di", "Flo", "Bo Ed"])
    tab.click("Suggest again")
    expect board(tab) == ["Bo Ed", "Ann Cy", "Di Flo"]
    expect tab.texts(css(".own-dates")) == ["Feb 1 – Feb 3", "Feb 3 – Feb 5"]
    expect tab.count(css(".alert")) == 0 and hotel_bill(tab) == "$1,200.00"
  })
}

test "with equal turns, a hand-over stays as it is" {
  play(() => {
    (_, _, tab) = after_reno(["Di", "Flo", "Ann Bo"])
    tab.click("Suggest again")
    expect board(tab) == ["Ann Bo Ed", "Cy", "Di Flo"]
  })
}

test "with nobody left alone, a hand-over stays as it is" {
  play(() => {
    (_, _, tab) = after_reno(["Cy", "Di", "Flo", "Ann Bo"], in_tulsa: [hand_over, "Cy Di"])
    expect_no_change(tab)
  })
}
