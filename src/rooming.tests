// Which rooming lists the server saves, and how a saved one is shown. board.tests has the editor.
import calls { Seen }
import test_tabs { css }
import server/scenarios
import ../share/rooms { RoomNumber }
import ./cast
import ./choices
import ./helpers/company { company_of, listing, stay_in }
import ./helpers/board { open_board }
import ./main { play }
import ./people { invited }

with scenarios

test "a rooming list that couldn't be billed is refused, with the reason" {
  play(() => {
    company = company_of(["ann", "bo", "cy", "di"])
    denver = company.add(stay_in("Denver"))
    company.choose("di", denver, :private_room)
    expect company.room(denver, ["ann bo"]) fails e and e.message.contains("Lock Denver first")

    company.lock(denver)
    expect company.room(denver, ["ann bo cy"]) fails e
      and e.message == "A room holds at most two people, but one has more on the night of 9 March."
    for pair in ["ann di", "di ann"] {
      expect company.room(denver, [pair]) fails e
        and e.message == "di asked for privacy, so can't have a roommate."
    }

    expect company.room(denver, ["ann bo", "ann"]) fails e and e.message == "ann is listed twice."
    expect company.room(denver, ["ann ann"]) fails e and e.message == "ann is listed twice."

    twins = ["ann", "bo"].map(name => Entry { number: "7", people: [company.id(name)] })
    expect company.manager.send(Server.rooming.save(denver, Seen.of([]), twins)) fails e
      and e.message == "Two rooms are both numbered 7."

    outsider = Entry { people: [invited("max", :manager).1] }
    expect company.manager.send(Server.rooming.save(denver, Seen.of([]), [outsider])) fails e
      and e.message == "Someone in those rooms isn't on tour."
    expect not listing(company.manager, denver).has_rooms
  })
}

test "a performer can't save rooms, and nor can a manager whose list is out of date" {
  play(() => {
    company = company_of(["ann", "bo"])
    denver = company.add(stay_in("Denver"))
    company.lock(denver)
    saving = Server.rooming.save(denver, Seen.of([]), [Entry { people: [company.id("ann")] }])
    expect company.as("ann").send(saving) fails e and e.kind is :forbidden

    company.room(denver, ["ann bo"])
    expect company.manager.send(saving) fails e and e.message.contains("Another manager")
  })
}

test "only those in rooms are charged, and a late arrival counts as a sharer" {
  play(() => {
    company = company_of(["ann", "bo", "cy"])
    denver = company.add(stay_in("Denver"))
    company.choose("bo", denver, :no_bed)
    company.choose("cy", denver, :private_room)
    company.lock(denver)
    (di, di_id) = invited("di")
    di.send(Server.choices.set_usual(:private_room))

    entries = [
      Entry { people: [company.id("ann"), company.id("bo")] },
      Entry {},
      Entry { people: [di_id] },
    ]
    company.manager.send(Server.rooming.save(denver, Seen.of([]), entries))
    expect listing(company.as("bo"), denver).my_bed?.amount == 200.01
    expect listing(di, denver).my_bed?.amount == 199.98
    expect listing(company.as("cy"), denver).my_bed is none
  })
}

test "someone who was off tour at the lock still gets the privacy that they asked for" {
  play(() => {
    company = company_of(["ann", "bo", "cy"])
    (manager, bo, denver) = (company.manager, company.as("bo"), company.add(stay_in("Denver")))
    if each(true, false) {
      company.choose("bo", denver, :private_room)
    } else {
      bo.send(Server.choices.set_usual(:private_room))
    }

    manager.send(Server.cast.set_touring(company.id("bo"), false))
    company.lock(denver)

    // While he's away, he isn't expected at the hotel.
    expect listing(manager, denver).private_count == 0
    expect manager.send(Server.rooming.sheet(denver)).suggested.size == 1
    expect company.room(denver, ["bo", "ann cy"]) fails e
      and e.message == "Someone in those rooms isn't on tour."

    manager.send(Server.cast.set_touring(company.id("bo"), true))
    bo.send(Server.choices.set_usual(:sharing))
    expect company.room(denver, ["ann bo", "cy"]) fails e
      and e.message == "bo asked for privacy, so can't have a roommate."
    company.room(denver, ["bo", "ann cy"])
    expect listing(bo, denver).my_bed?.amount == 300.00
    expect listing(company.as("ann"), denver).my_bed?.amount == 150.00
  })
}

// ## Through the page

test "a city shows each room, each charge and the sums behind them" with test_tabs {
  play(() => {
    company = company_of(["ann", "bo", "cy", "di"])
    denver = company.add(stay_in("Denver", nights: 4, price: 130.00))
    company.choose("di", denver, :private_room)
    company.lock(denver)
    company.room(denver, ["cy", "ann bo", "di"])

    // Three sharers divide two rooms, which cost $260.00.
    tab = company.as("ann").open_tab("/")
    expect tab.texts(css(".outcome > *"))
      == ["Sharing with bo · Room 102", "$86.67 a night, $346.68 in all"]
    tab.click("Denver")
    expect tab.has_text(css(".my-bed"), "You pay $86.67 a night, which is $346.68 for the stay.")
    expect tab.texts(css(".room .name")) == ["cy", "ann", "bo", "di"]
    expect tab.texts(css(".room .nightly")) == ["$86.66", "$86.67", "$86.67", "$130.00"]
    expect tab.texts(css(".room .badge")) == ["Lucky room", "Private"]
    expect tab.texts(css(".split-summary dd")) == [
      "$86.66–86.67",
      "2 rooms among 3 sharers, with 1 empty bed",
      "$130.00",
      "1 room",
      "$1,560.00",
      "3 rooms for 4 nights",
    ]
  })
}

test "a manager downloads the rooming list for the hotel" with test_tabs {
  play(() => {
    company = company_of(["ann", "bo", "cy"])
    denver = company.add(stay_in("Denver"))
    company.lock(denver)
    company.room(denver, ["cy", "ann bo"])
    tab = company.manager.open_tab("/cities/{denver}")
    tab.click("Download for the hotel")
    expect tab.downloads()[0].name == "Rooms in Denver.csv"
    expect tab.downloads()[0].text().lines()[1..] == [
      "101,cy,2027-03-09,2027-03-12", "102,ann,2027-03-09,2027-03-12",
      "102,bo,2027-03-09,2027-03-12",
    ]
  })
}

test "the hotel's list marks a room's number that a spreadsheet would change" with test_tabs {
  play(() => {
    company = company_of(["ann"])
    denver = company.add(stay_in("Denver"))
    company.lock(denver)
    number: RoomNumber = each("3-12", "0412", "2E14")
    entry = Entry { number, people: [company.id("ann")] }
    company.manager.send(Server.rooming.save(denver, Seen.of([]), [entry]))
    tab = company.manager.open_tab("/cities/{denver}")
    tab.click("Download for the hotel")
    expect tab.downloads()[0].text().replace(`"`, "").lines()[1].starts_with("'{number},")
  })
}

test "the hotel's list shows who shares, even before the rooms have numbers" with test_tabs {
  play(() => {
    company = company_of(["ann", "bo", "cy"])
    denver = company.add(stay_in("Denver"))
    company.lock(denver)
    tab = open_board(company, denver)
    tab.click("Save rooms")
    tab.click("Download for the hotel")
    expect tab.downloads()[0].text().lines()[1..].map(row => Text(row.cut_text(",2027").0))
      == ["Unnumbered 1,ann", "Unnumbered 2,bo", "Unnumbered 2,cy"]
  })
}

test "an only sharer is warned, and their room isn't called lucky" with test_tabs {
  play(() => {
    company = company_of(["ann", "bo"])
    denver = company.add(stay_in("Denver"))
    company.choose("bo", denver, :no_bed)
    tab = company.as("ann").open_tab("/cities/{denver}")
    expect tab.has_text(css(".alert.warning"), "With only one sharer")

    company.lock(denver)
    company.room(denver, ["ann"])
    tab.reload()
    expect tab.has_text(css(".alert.warning"), "With only one sharer")
    expect tab.texts(css(".room .nightly")) == ["$100.00"] and tab.count(css(".room .badge")) == 0
    expect company.as("bo").open_tab("/").texts(css(".outcome b")) == ["Not at the hotel"]
  })
}
