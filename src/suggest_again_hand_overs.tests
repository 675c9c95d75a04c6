// "Suggest again" on a board where someone takes over a bed. A name's days are in February.
import test_tabs { BrowserTab, css }
import server/scenarios
import ./helpers/board {
  board, drag, hotel_bill, in_room, marked_off_tour, numbers, open_board, set_dates, warnings,
}
import ./helpers/tulsa { locked_tulsa }
import ./main { play }
import ./people { id_of }
import ./requests

with scenarios, test_tabs

// In each of these hand-overs, Ed takes over from Bo.
const beside_cy: Str = "Cy Bo:-3 Ed:3-"
const beside_ann: Str = "Ann Bo:-3 Ed:3-"

const flo_and_gus: [Str] = ["Flo", "Gus"]

fn expect_no_change(tab: BrowserTab) {
  before = (tab.screen(), numbers(tab))
  tab.click("Suggest again")
  expect (tab.screen(), numbers(tab)) == before
}

fn expect_hand_over_in_101(tab: BrowserTab) {
  expect numbers(tab)[0] == "101" and in_room(tab, "Room 1") == ["Cy", "Bo", "Ed"]
  expect tab.texts(css("[aria-label='Room 1'] .own-dates")) == ["Feb 1 – Feb 3", "Feb 3 – Feb 5"]
}

// ## Which rooms are kept

test "a hand-over and a pair are left as they are" {
  play(() => {
    (company, tulsa) = locked_tulsa(rooms: [beside_cy, "Ann Di"], more_cast: flo_and_gus)
    tab = open_board(company, tulsa)
    expect_no_change(tab)
    expect hotel_bill(tab) == "$800.00"
    tab.click("Save rooms")
    company.bill(tulsa)
    expect company.balances() == [200.00, 100.00, 200.00, 200.00, 100.00, 0.00, 0.00]
  })
}

test "two who are alone beside a hand-over are paired" {
  play(() => {
    (company, tulsa) = locked_tulsa(rooms: [beside_cy, "Ann", "Di"], more_cast: flo_and_gus)
    tab = open_board(company, tulsa)
    expect hotel_bill(tab) == "$1,200.00"
    tab.click("Suggest again")
    expect_hand_over_in_101(tab)
    expect board(tab) == ["Cy Bo Ed", "Ann Di"] and hotel_bill(tab) == "$800.00"
  })
}

test "an odd number beside a hand-over have a lucky room among them" {
  play(() => {
    (company, tulsa) = locked_tulsa(rooms: [beside_cy, "Ann Di", "Flo"], more_cast: flo_and_gus)
    tab = open_board(company, tulsa)
    tab.click("Suggest again")
    expect_hand_over_in_101(tab)
    expect board(tab) == ["Cy Bo Ed", "Ann", "Di Flo"]
    tab.click("Save rooms")
    company.bill(tulsa)
    expect company.balances() == [240.00, 120.00, 240.00, 240.00, 120.00, 240.00, 0.00]
  })
}

test "neither a request nor leaving the tour takes anyone out of a hand-over" {
  play(() => {
    (company, tulsa) =
      locked_tulsa(rooms: [beside_cy, "Ann Di", "Flo"], more_cast: flo_and_gus, private: "Flo")
    company.as("Cy").send(Server.requests.set(company.id("Di")))
    company.as("Di").send(Server.requests.set(company.id("Cy")))
    company.set_touring("Bo", false)
    tab = open_board(company, tulsa)
    expect_no_change(tab)
    expect_hand_over_in_101(tab)
    expect marked_off_tour(tab) == ["Bo"] and hotel_bill(tab) == "$1,200.00"
  })
}

test "a board that has only hand-overs isn't taken for an empty one" {
  play(() => {
    (company, tulsa) = locked_tulsa(rooms: [beside_cy, "Di Flo:-2 Gus:2-"], more_cast: flo_and_gus)
    tab = open_board(company, tulsa)
    expect_no_change(tab)
    expect in_room(tab, "Not at the hotel") == ["Ann"]
    tab.click("Save rooms")
    company.bill(tulsa)
    expect company.balances() == [0.00, 100.00, 200.00, 200.00, 100.00, 50.00, 150.00]
  })
}

test "a hand-over that isn't saved is kept, until it's crowded" {
  play(() => {
    (company, tulsa) = locked_tulsa(rooms: ["Cy Bo", "Ann Di"], more_cast: flo_and_gus)
    tab = open_board(company, tulsa)
    tab.resize(1400, 1000)
    set_dates(tab, "Bo", check_out: "2027-02-03")
    drag(tab, "Ed", "Room 1")
    set_dates(tab, "Ed", check_in: "2027-02-03")
    expect in_room(tab, "Room 1").sorted() == ["Bo", "Cy", "Ed"]
    expect_no_change(tab)

    set_dates(tab, "Ed", check_in: "2027-02-02")
    tab.click("Suggest again")
    expect board(tab) == ["Ann", "Bo Cy", "Di Ed"]
    expect tab.is_visible("Bo's dates: Feb 1 – Feb 3")
      and tab.is_visible("Ed's dates: Feb 2 – Feb 5")
  })
}

test "a room that lists only two is dealt out, though one takes over from the other" {
  play(() => {
    (company, tulsa) = locked_tulsa(rooms: ["Bo:-3 Ed:3-", "Ann Cy"], more_cast: flo_and_gus)
    tab = open_board(company, tulsa)
    tab.click("Suggest again")
    expect board(tab) == ["Ann Bo", "Cy Ed"]
  })
}

test "a room of three is dealt out if one of them asked for privacy" {
  play(() => {
    (company, tulsa) =
      locked_tulsa(rooms: ["Cy Bo:-3", "Ed:3-"], more_cast: flo_and_gus, private: "Ed")
    tab = open_board(company, tulsa)
    tab.resize(1400, 1000)
    drag(tab, "Ed", "Room 1")
    expect tab.is_visible("Must be alone")
    tab.click("Suggest again")
    expect board(tab) == ["Bo Cy", "Ed"]
  })
}

test "the last city's roommates aren't brought together out of a hand-over" {
  play(() => {
    (company, tulsa) = locked_tulsa(
      rooms: ["Ann Di", beside_cy],
      in_reno: ["Ann Cy", "Bo Di"],
      more_cast: flo_and_gus,
    )
    expect_no_change(open_board(company, tulsa))
  })
}

test "a hand-over that's crowded while the suggestion is on its way is dealt out" {
  play(() => {
    (company, tulsa) = locked_tulsa(rooms: [beside_cy, "Ann Di"], more_cast: flo_and_gus)
    tab = open_board(company, tulsa)
    tab.set_network(:late_request(5s), only: "rooming/suggest")
    tab.click("Suggest again")
    set_dates(tab, "Ed", check_in: "2027-02-02")
    expect tab.is_visible("Too many")
    test_tabs.wait(15s)
    expect board(tab) == ["Ann", "Bo Cy", "Di Ed"]
  })
}

test "a hand-over that's made while the suggestion is on its way is kept" {
  play(() => {
    (company, tulsa) = locked_tulsa(rooms: [beside_cy, "Ann", "Di"], more_cast: flo_and_gus)
    tab = open_board(company, tulsa)
    set_dates(tab, "Ed", check_in: "2027-02-02")
    tab.set_network(:late_request(5s), only: "rooming/suggest")
    tab.click("Suggest again")
    set_dates(tab, "Ed", check_in: "2027-02-03")
    expect board(tab) == ["Cy Bo Ed", "Ann", "Di"]
    test_tabs.wait(15s)
    expect board(tab) == ["Cy Bo Ed", "Ann Di"]
  })
}

// ## Whose turn it is

test "a hand-over's steady guest swaps with a sharer who has had more turns" {
  play(() => {
    (company, tulsa) = locked_tulsa(
      rooms: [beside_ann, "Cy Di", "Flo"],
      in_reno: ["Cy", "Di", "Flo", "Ann Bo"],
      more_cast: ["Flo"],
    )
    tab = open_board(company, tulsa)
    tab.click("Suggest again")
    expect board(tab) == ["Cy Bo Ed", "Ann", "Di Flo"] and numbers(tab)[0] == "101"
    expect tab.count(css(".alert")) == 0
    expect_no_change(tab)
    tab.click("Save rooms")
    company.bill(tulsa)
    expect company.balances() == [240.00, 120.00, 240.00, 240.00, 120.00, 240.00]
  })
}

test "a sharer with a part stay keeps their dates when they swap into a hand-over" {
  play(() => {
    (company, tulsa) = locked_tulsa(
      rooms: [beside_ann, "Cy:2- Di", "Flo"],
      in_reno: ["Cy", "Di", "Flo", "Ann Bo"],
      more_cast: ["Flo"],
    )
    tab = open_board(company, tulsa)
    tab.click("Suggest again")
    expect board(tab) == ["Cy Bo Ed", "Ann", "Di Flo"]
      and numbers(tab)[..3] == ["101", "102", "103"]
    expect tab.texts(css(".own-dates")) == ["Feb 2 – Feb 5", "Feb 1 – Feb 3", "Feb 3 – Feb 5"]
    expect warnings(tab) == ["More than one sharer is alone, so every sharer pays more."]
    tab.click("Save rooms")
    company.bill(tulsa)
    expect company.balances() == [252.60, 126.32, 189.48, 252.64, 126.32, 252.64]
  })
}

test "of two hand-overs, only the one whose guest is due a turn is dealt out" {
  play(() => {
    (company, tulsa) = locked_tulsa(
      rooms: [beside_ann, "Cy Di:-2 Flo:2-", "Gus Hal", "Ivy"],
      in_reno: ["Di Flo", "Ann", "Bo", "Cy", "Ed", "Gus", "Hal", "Ivy"],
      more_cast: ["Flo", "Gus", "Hal", "Ivy"],
    )
    tab = open_board(company, tulsa)
    tab.click("Suggest again")
    expect board(tab) == ["Ann Bo Ed", "Di Flo", "Cy Gus", "Hal Ivy"]
    expect numbers(tab)[..4] == ["101", "102", "103", "104"] and warnings(tab).is_empty()
    tab.click("Save rooms")
    company.bill(tulsa)
    expect company.balances()
      == [228.60, 114.30, 228.56, 57.14, 114.30, 171.42, 228.56, 228.56, 228.56]
  })
}

test "a guest stays throughout if a correction has made their own dates the city's" {
  play(() => {
    (company, tulsa) = locked_tulsa(
      rooms: ["Ann:-4 Bo:-3 Ed:3-", "Cy Di", "Flo"],
      in_reno: ["Cy", "Di", "Flo", "Ann Bo"],
      more_cast: ["Flo"],
    )
    tab = open_board(company, tulsa)
    company.correct(tulsa, "2027-02-01", 3)
    test_tabs.wait(15s)
    tab.click("Suggest again")
    expect board(tab) == ["Cy Bo Ed", "Ann", "Di Flo"]
  })
}

test "a hand-over is dealt out if it's the turn of a guest with a part stay" {
  play(() => {
    (company, tulsa) = locked_tulsa(
      rooms: [beside_ann, "Cy Di", "Flo"],
      in_reno: ["Ann", "Cy", "Di", "Flo", "Bo Ed"],
      more_cast: ["Flo"],
    )
    tab = open_board(company, tulsa)
    tab.click("Suggest again")
    expect board(tab) == ["Bo Ed", "Ann Cy", "Di Flo"]
    expect tab.texts(css(".own-dates")) == ["Feb 1 – Feb 3", "Feb 3 – Feb 5"]
    expect tab.count(css(".alert")) == 0 and hotel_bill(tab) == "$1,200.00"
  })
}

test "with equal turns, a hand-over stays as it is" {
  play(() => {
    (company, tulsa) = locked_tulsa(
      rooms: [beside_ann, "Cy Di", "Flo"],
      in_reno: ["Di", "Flo", "Ann Bo"],
      more_cast: ["Flo"],
    )
    tab = open_board(company, tulsa)
    tab.click("Suggest again")
    expect board(tab) == ["Ann Bo Ed", "Cy", "Di Flo"]
  })
}

test "with nobody left alone, a hand-over stays as it is" {
  play(() => {
    (company, tulsa) = locked_tulsa(
      rooms: [beside_ann, "Cy Di"],
      in_reno: ["Cy", "Di", "Flo", "Ann Bo"],
      more_cast: ["Flo"],
    )
    tab = open_board(company, tulsa)
    expect_no_change(tab)
  })
}

test "the board warns of a hand-over's guest who is passed over, until \"Suggest again\" is pressed" {
  play(() => {
    (company, tulsa) = locked_tulsa(
      rooms: [beside_cy, "Ann Di", "Flo"],
      in_reno: ["Ann", "Di", "Flo", "Bo Cy"],
      more_cast: flo_and_gus,
    )
    tab = open_board(company, tulsa)
    expect tab.texts(css(".save-bar .alert.warning"))[0] == "Bo has had the lucky room less often."

    // Bo is ahead in the line, but Cy stays throughout.
    tab.click("Suggest again")
    expect board(tab) == ["Ann Bo Ed", "Cy", "Di Flo"]
    expect not tab.screen().contains("less often")
  })
}

// ## Beds that can't be saved

test "a guest whose bed can no longer be saved only stays if they're in a hand-over" {
  play(() => {
    (company, tulsa) = locked_tulsa(rooms: ["Cy Bo:-3", "Ann Di"], more_cast: flo_and_gus)
    company.manager.send(Server.people.invite("Hal", "hal@example.com", :performer))
    tab = open_board(company, tulsa)
    tab.resize(1400, 1000)
    room = each("Room 1", "Room 3")
    drag(tab, "Hal", room)
    set_dates(tab, "Hal", check_in: "2027-02-03")
    company.manager.send(Server.people.withdraw(id_of(company.manager, "hal")))
    test_tabs.wait(15s)

    tab.click("Suggest again")
    expect tab.count(css(".own-dates")) == if room == "Room 1" { 2 } else { 1 }
    tab.click("Save rooms")
    expect tab.screen().contains("Someone in those rooms isn't on tour.") == (room == "Room 1")
  })
}

test "a guest whose bed can no longer be saved isn't taken out when their turn comes" {
  play(() => {
    (company, tulsa) = locked_tulsa(
      rooms: ["Bo:-3 Ed:3-", "Cy Di", "Flo"],
      in_reno: ["Cy", "Di", "Flo", "Ann Bo"],
      more_cast: ["Flo"],
    )
    tab = open_board(company, tulsa)
    company.manager.send(Server.people.invite("Hal", "hal@example.com", :performer))
    tab.resize(1400, 1000)
    test_tabs.wait(15s)
    drag(tab, "Hal", "Room 1")
    company.manager.send(Server.people.withdraw(id_of(company.manager, "hal")))
    test_tabs.wait(15s)

    tab.click("Suggest again")
    expect board(tab).map(names => names.split(' ').list().sorted().join(" "))
      == ["Bo Cy Ed", "Someone", "Di Flo"]
    tab.click("Save rooms")
    expect tab.screen().contains("Someone in those rooms isn't on tour.")
  })
}
