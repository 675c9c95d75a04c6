// What happens in a locked city when someone leaves the tour.
import calls { Seen }
import test_tabs { css }
import server/scenarios
import ../share/plan { Entry }
import ./helpers/board { board, drag, in_room, marked_off_tour, open_board, warnings }
import ./helpers/company { stay_in }
import ./helpers/tulsa { locked_tulsa, open_tulsa }
import ./ledger
import ./main { play }
import ./people { id_of }
import ./rooming

with scenarios, test_tabs

test "someone who leaves after the lock isn't counted, offered a room or billed" {
  play(() => {
    (company, tulsa) = locked_tulsa()
    company.set_touring("Ann", false)
    tab = company.manager.open_tab("/")
    expect tab.texts(css(".outcome")) == ["4 sharing, 0 private"]
    tab.click("Tulsa")
    expect tab.texts(css(".forecast")) == ["4 sharers, so everyone has a roommate."]
    expect tab.texts(css("[aria-label=Share] .name")) == ["Bo", "Cy", "Di", "Ed"]

    tab.click("Assign rooms")
    expect board(tab) == ["Bo Cy", "Di Ed"] and in_room(tab, "Not at the hotel") == ["Ann"]
    expect marked_off_tour(tab) == ["Ann"] and tab.count(css(".alert")) == 0
    expect tab.has_text(css(".preview"), "2 rooms among 4 sharers")
    tab.click("Save rooms")
    company.bill(tulsa)
    expect company.balances() == [0.00, 200.00, 200.00, 200.00, 200.00]
  })
}

test "the lucky room goes to the first in line who is still on tour" {
  play(() => {
    (company, tulsa) = locked_tulsa()
    for name in ["Ann", "Bo"] { company.set_touring(name, false) }
    tab = company.manager.open_tab("/cities/{tulsa}")
    expect tab.texts(css(".forecast b")) == ["Cy"]
    tab.click("Assign rooms")
    expect board(tab) == ["Cy", "Di Ed"]
    tab.click("Save rooms")
    company.bill(tulsa)
    expect company.balances() == [0.00, 0.00, 266.64, 266.68, 266.68]
  })
}

test "a leaver's locked choice stands if they come back, or are put in a room by hand" {
  play(() => {
    (company, tulsa) = locked_tulsa(private: "Ann")
    company.set_touring("Ann", false)
    tab = open_board(company, tulsa)
    tab.resize(1400, 1000)
    expect board(tab) == ["Bo Cy", "Di Ed"]

    company.set_touring("Ann", true)
    tab.reload()
    expect board(tab) == ["Bo Cy", "Di Ed", "Ann"] and marked_off_tour(tab).is_empty()
    expect tab.texts(css(".door .badge")) == ["Private"]

    company.set_touring("Ann", false)
    tab.reload()
    drag(tab, "Ann", "Room 3")
    tab.click("Save rooms")
    company.bill(tulsa)
    expect company.balances() == [400.00, 200.00, 200.00, 200.00, 200.00]
  })
}

test "a leaver keeps a room that's saved, and is marked on the board" {
  play(() => {
    (company, tulsa) = locked_tulsa()
    tab = open_board(company, tulsa)
    tab.click("Save rooms")
    company.set_touring("Ann", false)
    tab.click("Edit rooms")
    expect board(tab) == ["Ann", "Bo Cy", "Di Ed"] and marked_off_tour(tab) == ["Ann"]
    company.bill(tulsa)
    expect company.balances() == [240.00, 240.00, 240.00, 240.00, 240.00]
  })
}

test "an offer that's on the screen follows the cast" {
  play(() => {
    (company, tulsa) = locked_tulsa()
    tab = open_board(company, tulsa)
    company.set_touring("Bo", false)
    test_tabs.wait(15s)
    expect board(tab) == ["Ann Cy", "Di Ed"] and marked_off_tour(tab) == ["Bo"]
    company.set_touring("Bo", true)
    test_tabs.wait(15s)
    expect board(tab) == ["Ann", "Bo Cy", "Di Ed"]
  })
}

test "on a board that's being changed, a leaver only keeps a bed that a manager gave them" {
  play(() => {
    (company, tulsa) = locked_tulsa()
    was_saved = each(false, true)
    if was_saved { company.room(tulsa, ["Ann", "Bo Cy", "Di Ed"]) }
    tab = open_board(company, tulsa)
    tab.resize(1400, 1000)
    tab.type("Number of room 3", "314")
    drag(tab, "Bo", "Room 4")
    for name in ["Ann", "Bo"] { company.set_touring(name, false) }
    test_tabs.wait(15s)
    expect in_room(tab, "Room 1") == if was_saved { ["Ann"] } else { [] }
    expect in_room(tab, "Room 4") == ["Bo"] and tab.value("Number of room 3") == "314"
  })
}

test "someone who was placed by hand still keeps a bed when they leave after \"Use theirs\"" {
  play(() => {
    (company, tulsa) = locked_tulsa(rooms: ["Ann Bo"])
    tab = open_board(company, tulsa)
    tab.resize(1400, 1000)
    drag(tab, "Cy", "Room 2")
    company.room(tulsa, [])
    test_tabs.wait(15s)
    tab.click("Use theirs")
    expect board(tab) == ["Ann", "Bo Cy", "Di Ed"]

    tab.type("Number of room 1", "314")
    for name in ["Cy", "Di"] { company.set_touring(name, false) }
    test_tabs.wait(15s)
    expect board(tab) == ["Ann", "Bo Cy", "Ed"]
  })
}

test "someone whose invitation is withdrawn keeps a bed that's saved, but gets no new one" {
  play(() => {
    (company, tulsa) = open_tulsa()
    (manager, omaha) = (company.manager, company.add(stay_in("Omaha")))
    manager.send(Server.people.invite("Gus", "wrong@example.com", :performer))
    gus = id_of(manager, "wrong")
    for id in [copy tulsa, copy omaha] { company.lock(id) }
    manager.send(Server.rooming.save(omaha, Seen.of([]), [Entry { people: [gus] }]))
    manager.send(Server.people.withdraw(gus))

    expect manager.send(Server.rooming.save(tulsa, Seen.of([]), [Entry { people: [gus] }])) fails e
      and e.message == "Someone in those rooms isn't on tour."
    tab = open_board(company, tulsa)
    expect board(tab) == ["Ann", "Bo Cy", "Di Ed"] and in_room(tab, "Not at the hotel").is_empty()

    tab.visit("/cities/{omaha}/rooms")
    expect board(tab) == ["Gus"] and marked_off_tour(tab) == ["Gus"]
    tab.type("Number of room 1", "314")
    tab.click("Save rooms")
    expect tab.texts(css(".door b")) == ["Room 314"] and tab.texts(css(".room .name")) == ["Gus"]
  })
}

test "someone whose account is disabled after the lock can still be put in a room" {
  play(() => {
    (company, tulsa) = locked_tulsa()
    company.manager.send(Server.people.set_disabled(company.id("Ann"), true))
    expect company.room(tulsa, ["Ann Bo"]) succeeds
  })
}

test "enabling an account doesn't put that person back on tour, but their choice stands" {
  play(() => {
    (company, tulsa) = open_tulsa()
    company.choose("Di", tulsa, :private_room)
    office = company.manager.open_tab("/people")
    for change in ["Disable account", "Enable account"] {
      office.click("Change di@example.com")
      office.click(change)
    }

    expect office.has_text(css("hgroup"), "4 on tour.")
    company.lock(tulsa)
    tab = open_board(company, tulsa)
    tab.resize(1400, 1000)
    expect board(tab) == ["Ann Bo", "Cy Ed"] and in_room(tab, "Not at the hotel").is_empty()

    office.click("Di is on tour")
    test_tabs.wait(15s)
    expect in_room(tab, "Not at the hotel") == ["Di"]
    expect warnings(tab) == ["Di asked for a bed, but won't have one or be charged."]
    drag(tab, "Di", "Room 3")
    tab.click("Save rooms")
    company.bill(tulsa)

    // Di has been signed out, so this goes by the manager's books.
    expect company.manager.send(Server.ledger.accounts()).map(it => it.totals.balance)
      == [200.00, 200.00, 200.00, 400.00, 200.00]
  })
}
