// A manager gives guests their own dates on the board.
import test_tabs { css }
import server/scenarios
import ./helpers/board { hotel_bill, in_room, open_board, set_dates }
import ./helpers/tulsa { locked_tulsa }
import ./main { play }
import ./people { invited }

with scenarios, test_tabs

test "a manager gives a guest an early check-out, and takes it back" {
  play(() => {
    (company, tulsa) = locked_tulsa(rooms: ["Ann Bo", "Cy Di"])
    tab = open_board(company, tulsa)
    set_dates(tab, "Bo", check_out: "2027-02-03")
    expect tab.texts(css(".alone")) == ["2 nights alone"] and tab.count(css(".room .badge")) == 0

    tab.click("Bo's dates: Feb 1 – Feb 3")
    expect (tab.value("Check-in"), tab.value("Check-out")) == ("2027-02-01", "2027-02-03")
    tab.type("Check-out", "2027-02-02")
    tab.click("Set dates")
    expect tab.texts(css(".alone, .own-dates")) == ["3 nights alone", "Feb 1 – Feb 2"]
    expect tab.texts(css(".room:first-child .badge")) == ["Lucky room"]
    expect hotel_bill(tab) == "$800.00"
    tab.click("Save rooms")
    expect tab.texts(css(".room .nightly")) == ["$61.53–61.54", "$61.54", "$61.54", "$61.54"]

    tab.click("Edit rooms")
    tab.click("Bo's dates: Feb 1 – Feb 2")
    tab.click("Whole stay")
    tab.click("Save rooms")
    expect tab.texts(css(".room .nightly")) == ["$50.00", "$50.00", "$50.00", "$50.00"]
  })
}

test "where everyone stays throughout, the board only marks a lucky turn" {
  play(() => {
    (company, tulsa) = locked_tulsa()
    tab = open_board(company, tulsa)
    expect tab.texts(css(".room .badge, .guest small, .guest button")) == ["Lucky room"]
    company.room(tulsa, ["Ann", "Bo"])
    tab.reload()
    expect tab.count(css(".room .badge, .guest small, .guest button")) == 0
  })
}

test "the board refuses dates outside the city's, or with no night" {
  play(() => {
    (company, tulsa) = locked_tulsa(rooms: ["Ann Bo", "Cy Di"])
    (tab, revision) = (open_board(company, tulsa), company.revision(tulsa))
    (check_in, check_out) =
      each(("2027-01-31", "2027-02-05"), ("2027-02-01", "2027-02-06"), ("2027-02-03", "2027-02-03"))
    set_dates(tab, "Bo", check_in: check_in, check_out: check_out)
    expect tab.has_text(css("dialog"), "Bo must stay at least one night, within the city's dates.")

    // What was typed for Bo isn't offered for someone else.
    tab.type("Guest", "Cy")
    expect (tab.value("Check-in"), tab.value("Check-out")) == ("2027-02-01", "2027-02-05")
    tab.click(css("dialog button", text: "Cancel"))
    tab.click("Save rooms")
    expect company.revision(tulsa).value == revision.value
  })
}

test "a manager whose board is open is told when another saves only a date" {
  play(() => {
    (company, tulsa) = locked_tulsa(rooms: ["Ann Bo", "Cy Di"])
    tab = invited("Max", :manager).0.open_tab("/cities/{tulsa}/rooms")
    set_dates(tab, "Di", check_in: "2027-02-04")
    company.room(tulsa, ["Ann Bo:-2", "Cy Di"])
    tab.click("Save rooms")
    test_tabs.wait(15s)
    expect tab.has_text(css(".save-bar"), "Another manager has saved different rooms")

    (button, dates) = each(("Use theirs", "Feb 1 – Feb 2"), ("Keep mine", "Feb 4 – Feb 5"))
    tab.click(button)
    tab.click("Save rooms")
    tab.click("Edit rooms")
    expect tab.texts(css(".own-dates")) == [dates]
  })
}

test "the preview counts only occupied nights, and lone sharers on different nights get no warning" {
  play(() => {
    (company, tulsa) = locked_tulsa(rooms: ["Ann:-2 Bo:4-", "Cy Di", "Ed:2-4"], private: "Ed")
    tab = open_board(company, tulsa)
    expect tab.texts(css(".split-summary dd")) == [
      "$60.00",
      "6 room nights over 10 guest nights",
      "$100.00",
      "1 room",
      "$800.00",
      "3 rooms, occupied for 8 nights in all",
    ]
    expect tab.texts(css(".alone")) == ["1 night alone", "1 night alone"]
    expect tab.count(css(".alert")) == 0
  })
}

test "dates that aren't saved are asked about, and keep a leaver in their room" {
  play(() => {
    (company, tulsa) = locked_tulsa()
    tab = open_board(company, tulsa)
    set_dates(tab, "Bo", check_out: "2027-02-02")
    tab.click("My bill")
    expect tab.address() == "/cities/{tulsa}/rooms"

    company.set_touring("Bo", false)
    test_tabs.wait(15s)
    expect tab.is_visible("Off tour") and in_room(tab, "Room 2") == ["Bo", "Cy"]
  })
}

test "a reload only puts a typed room number back if no dates were lost with it" {
  play(() => {
    (company, tulsa) = locked_tulsa(rooms: ["Ann Bo", "Cy Di"])
    tab = open_board(company, tulsa)
    (check_out, number) = each(("2027-02-03", "101"), ("2027-02-05", "314"))
    is_typed_first = each(true, false)
    if is_typed_first { tab.type("Number of room 1", "314") }
    set_dates(tab, "Bo", check_out: check_out)
    if not is_typed_first { tab.type("Number of room 1", "314") }
    tab.reload()
    test_tabs.wait(15s)
    expect tab.value("Number of room 1") == number and tab.count(css(".own-dates")) == 0
  })
}
