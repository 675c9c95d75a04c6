// A manager moves people between rooms on the board, and saves it.
import test_tabs { css }
import server/scenarios
import ./helpers/board { board, drag, in_room, open_board, warnings }
import ./helpers/company { company_of, listing, set_up_denver }
import ./helpers/tulsa { open_tulsa }
import ./main { play }
import ./people { invited }

with scenarios, test_tabs

test "a manager starts from the suggested rooms, numbers one, and saves" {
  play(() => {
    company = company_of(["ann", "bo", "cy", "di"])
    denver = set_up_denver(company)
    tab = company.manager.open_tab("/cities/{denver}")
    tab.click("Assign rooms")
    expect in_room(tab, "Room 1") == ["bo"] and in_room(tab, "Room 2") == ["ann", "cy"]
    expect in_room(tab, "Room 3") == ["di"] and tab.texts(css(".turns")) == ["1"]
    expect tab.has_text(css(".preview"), "$66.66–66.67") and tab.count(css(".alert")) == 0

    tab.type("Number of room 1", " 12B ")
    tab.click("Save rooms")
    expect tab.address() == "/cities/{denver}"
    expect tab.texts(css(".lucky .door b")) == ["Room 12B"]
      and tab.texts(css(".lucky .name")) == ["bo"]
  })
}

test "a manager who moves people about is told what's wrong or unfair" {
  play(() => {
    company = company_of(["ann", "bo", "cy", "di"])
    denver = set_up_denver(company)
    tab = open_board(company, denver)
    tab.resize(1400, 1000)
    drag(tab, "bo", "Room 2")
    expect warnings(tab)
      == ["A room holds at most two people, but one has more on the night of 9 March."]
    tab.click("Save rooms")
    expect not listing(company.manager, denver).has_rooms

    drag(tab, "ann", "Room 1")
    expect warnings(tab) == ["bo has had the lucky room less often."]

    drag(tab, "cy", "Not at the hotel")
    expect warnings(tab) == [
      "More than one sharer is alone, so every sharer pays more.",
      "cy asked for a bed, but won't have one or be charged.",
    ]
  })
}

test "the board says who asked for privacy or no bed, and who joined after the lock" {
  play(() => {
    (company, tulsa) = open_tulsa()
    company.choose("Ann", tulsa, :private_room)
    company.choose("Bo", tulsa, :no_bed)
    company.lock(tulsa)
    _ = invited("Flo")
    tab = open_board(company, tulsa)
    tab.resize(1400, 1000)
    expect board(tab) == ["Cy", "Di Ed", "Ann"] and warnings(tab).is_empty()
    expect tab.texts(css("[aria-label='Room 3'] small")) == ["Asked for privacy"]
    expect tab.texts(css(".away .name, .away .guest small"))
      == ["Bo", "Didn't ask for a bed", "Flo", "Joined after the lock"]

    drag(tab, "Flo", "Room 1")
    tab.click("Save rooms")
    company.bill(tulsa)
    expect company.balances() == [400.00, 0.00, 200.00, 200.00, 200.00]
  })
}

test "a manager chooses whose rooms to keep when another saves first" {
  play(() => {
    company = company_of(["ann", "bo", "cy", "di"])
    denver = set_up_denver(company)
    tab = open_board(company, denver)
    company.room(denver, ["cy", "ann bo", "di"])
    tab.click("Save rooms")
    test_tabs.wait(15s)
    expect listing(company.as("cy"), denver).my_bed?.kind == :lucky_room

    (button, lucky) = each(("Use theirs", "cy"), ("Keep mine", "bo"))
    tab.click(button)
    tab.click("Save rooms")
    expect tab.texts(css(".lucky .name")) == [lucky]
  })
}

test "a performer can't open the rooming screen" {
  play(() => {
    company = company_of(["ann", "bo", "cy", "di"])
    denver = set_up_denver(company)
    tab = company.as("ann").open_tab("/cities/{denver}/rooms")
    expect tab.is_visible("Go to the tour") and not tab.is_visible("Save rooms")
  })
}

test "a manager is asked before rooms that aren't saved are lost" {
  set_time_limit(2m)
  play(() => {
    company = company_of(["ann", "bo", "cy", "di"])
    denver = set_up_denver(company)
    company.room(denver, ["ann", "bo cy", "di"])
    tab = company.manager.open_tab("/cities/{denver}")
    tab.resize(1400, 1000)
    tab.click("Edit rooms")
    match each("drag", "suggest", "number") {
      "drag" => drag(tab, "bo", "Room 1")
      "suggest" => tab.click("Suggest again")
      else => tab.type("Number of room 2", "314")
    }

    // A test's tab answers that it wants to stay.
    shown = (in_room(tab, "Room 1"), tab.value("Number of room 2"))
    tab.click("Lucky room")
    expect tab.address() == "/cities/{denver}/rooms"
    tab.back()
    expect tab.address() == "/cities/{denver}/rooms"
    expect (in_room(tab, "Room 1"), tab.value("Number of room 2")) == shown

    // Nothing is asked at Cancel, or when there's nothing to lose.
    tab.click("Cancel")
    tab.click("Edit rooms")
    tab.click("Lucky room")
    expect tab.address() == "/lucky"
  })
}
