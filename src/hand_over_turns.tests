// Whose turn "Suggest again" takes it to be, on a board with a hand-over.
import test_tabs { BrowserTab, css }
import server/scenarios
import ./hand_overs { expect_no_change }
import ./helpers/board { board, drag, hotel_bill, numbers, open_board }
import ./helpers/tulsa { locked_tulsa }
import ./main { play }
import ./people { id_of }

with scenarios, test_tabs

const hand_over: Str = "Ann Bo:-3 Ed:3-"

test "a hand-over's steady guest swaps with a sharer who has had more turns" {
  play(() => {
    (company, tulsa) = locked_tulsa(
      rooms: [hand_over, "Cy Di", "Flo"],
      more_cast: ["Flo"],
      in_reno: ["Cy", "Di", "Flo", "Ann Bo"],
    )
    tab = open_board(company, tulsa)
    tab.click("Suggest again")
    expect board(tab) == ["Cy Bo Ed", "Ann", "Di Flo"] and numbers(tab)[0] == "101"
    expect tab.count(css(".alert")) == 0
    expect_no_change(tab)
    tab.click("Save rooms")
    company.bill(tulsa)
    expect company.balances() == [240.00, 120.00, 240.00, 240.00, 120.00, 240.00]
  })
}

test "a guest stays throughout if a correction has made their own dates the city's" {
  play(() => {
    (company, tulsa) = locked_tulsa(
      rooms: ["Ann:-4 Bo:-3 Ed:3-", "Cy Di", "Flo"],
      more_cast: ["Flo"],
      in_reno: ["Cy", "Di", "Flo", "Ann Bo"],
    )
    tab = open_board(company, tulsa)
    company.correct(tulsa, "2027-02-01", 3)
    test_tabs.wait(15s)
    tab.click("Suggest again")
    expect board(tab) == ["Cy Bo Ed", "Ann", "Di Flo"]
  })
}

test "a hand-over is dealt out if it's the turn of a guest with a part stay" {
  play(() => {
    (company, tulsa) = locked_tulsa(
      rooms: [hand_over, "Cy Di", "Flo"],
      more_cast: ["Flo"],
      in_reno: ["Ann", "Cy", "Di", "Flo", "Bo Ed"],
    )
    tab = open_board(company, tulsa)
    tab.click("Suggest again")
    expect board(tab) == ["Bo Ed", "Ann Cy", "Di Flo"]
    expect tab.texts(css(".own-dates")) == ["Feb 1 – Feb 3", "Feb 3 – Feb 5"]
    expect tab.count(css(".alert")) == 0 and hotel_bill(tab) == "$1,200.00"
  })
}

test "with equal turns, a hand-over stays as it is" {
  play(() => {
    (company, tulsa) = locked_tulsa(
      rooms: [hand_over, "Cy Di", "Flo"],
      more_cast: ["Flo"],
      in_reno: ["Di", "Flo", "Ann Bo"],
    )
    tab = open_board(company, tulsa)
    tab.click("Suggest again")
    expect board(tab) == ["Ann Bo Ed", "Cy", "Di Flo"]
  })
}

test "with nobody left alone, a hand-over stays as it is" {
  play(() => {
    (company, tulsa) = locked_tulsa(rooms: [hand_over, "Cy Di"], more_cast: ["Flo"], in_reno: [
      "Cy", "Di", "Flo", "Ann Bo",
    ])
    tab = open_board(company, tulsa)
    expect_no_change(tab)
  })
}

test "a guest whose bed can no longer be saved isn't taken out when their turn comes" {
  play(() => {
    (company, tulsa) = locked_tulsa(
      rooms: ["Bo:-3 Ed:3-", "Cy Di", "Flo"],
      more_cast: ["Flo"],
      in_reno: ["Cy", "Di", "Flo", "Ann Bo"],
    )
    tab = open_board(company, tulsa)
    company.manager.send(Server.people.invite("Hal", "hal@example.com", :performer))
    tab.resize(1400, 1000)
    test_tabs.wait(15s)
    drag(tab, "Hal", "Room 1")
    company.manager.send(Server.people.withdraw(id_of(company.manager, "hal")))
    test_tabs.wait(15s)

    tab.click("Suggest again")
    expect board(tab).map(names => names.split(' ').list().sorted().join(" "))
      == ["Bo Cy Ed", "Someone", "Di Flo"]
    tab.click("Save rooms")
    expect tab.screen().contains("Someone in those rooms isn't on tour.")
  })
}
