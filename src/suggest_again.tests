// "Suggest again" on a board with no hand-over. The two files beside this one have the rest.
import calls { Seen }
import test_tabs { css }
import server/scenarios
import ./helpers/board {
  board, drag, hotel_bill, in_room, numbers, open_board, set_dates, warnings,
}
import ./helpers/company { Company, company_of, listing, set_up_denver, stay_in }
import ./helpers/tulsa { locked_tulsa, open_tulsa }
import ./main { play }
import ./people { id_of, invited }
import ./requests
import ./rooming

with scenarios, test_tabs

// ## Who is paired, and who is alone

// Each text has the names of those in one suggested room.
fn suggested(company: Company, city_id: Str, staying: [Str]) -> List<Text> {
  crowd = Entry { people: staying.map(name => company.id(name)) }
  entries = company.manager.send(Server.rooming.suggest(city_id, [crowd]))
  entries
    .filter(entry => not entry.people.is_empty())
    .map(
      entry => entry.people
        .map(id => staying.first_where(name => company.id(name) == id) else "?")
        .join(" ")
    )
}

test "nobody is offered the lucky room twice until everyone has had it" {
  play(() => {
    cast: [Str] = ["ann", "bo", "cy"]
    company = company_of(cast)
    var lucky = List<Text>()
    for day in 1..=7 {
      id = company.add(stay_in("Reno", "2027-04-0{day}", nights: 1))
      company.lock(id)
      list = suggested(company, id, cast)
      company.room(id, list.map(names => names[..]))
      lucky.push(list[0])

      // The city's own lucky room doesn't count against its guest.
      expect suggested(company, id, cast) == list
    }

    expect lucky == ["ann", "bo", "cy", "ann", "bo", "cy", "ann"]
  })
}

test "mutual requests are paired first, and then the last city's roommates" {
  play(() => {
    cast: [Str] = ["ann", "bo", "cy", "di", "ed", "flo", "gus"]
    company = company_of(cast)
    (reno, tulsa) = (company.add(stay_in("Reno", "2027-02-01")), company.add(stay_in("Tulsa")))
    company.choose("gus", tulsa, :private_room)
    for id in [copy reno, copy tulsa] { company.lock(id) }
    company.room(reno, ["ann bo", "cy flo", "di ed"])

    // This comes later, so its pairs don't count.
    boise = company.add(stay_in("Boise", "2027-06-01"))
    company.lock(boise)
    company.room(boise, ["bo cy", "ed flo"])
    for (name, wanted) in [("ann", "di"), ("di", "ann"), ("bo", "cy")] {
      company.as(name).send(Server.requests.set(company.id(wanted)))
    }

    expect suggested(company, tulsa, cast) == ["ann di", "cy flo", "bo ed", "gus"]

    // Without Ed the numbers are odd, and Ann's turn comes before her request.
    expect suggested(company, tulsa, ["ann", "bo", "cy", "di", "flo"]) == ["ann", "cy flo", "bo di"]
  })
}

test "the last city's roommates are those who shared a night there" {
  play(() => {
    cast: [Str] = ["ann", "bo", "cy", "di", "ed", "flo"]
    company = company_of(cast)
    (reno, tulsa) = (company.add(stay_in("Reno", "2027-02-01")), company.add(stay_in("Tulsa")))
    for id in [copy reno, copy tulsa] { company.lock(id) }
    company.room(reno, ["ann:-2 cy:2- flo:2-", "bo:-3 ed:3-"])
    expect suggested(company, tulsa, cast) == ["cy flo", "ann bo", "di ed"]
  })
}

test "pairs ignore dates, so the board may then warn that a turn is out of order" {
  play(() => {
    (company, tulsa) = locked_tulsa(rooms: ["Ann Cy", "Di Bo:-2"], in_reno: ["Ann", "Cy Di"])
    company.set_touring("Ed", false)
    tab = open_board(company, tulsa)
    expect warnings(tab).is_empty()
    tab.click("Suggest again")
    expect board(tab) == ["Cy Di", "Ann Bo"] and numbers(tab)[..2] == ["101", "102"]
    expect warnings(tab) == ["Bo has had the lucky room less often."]
    tab.click("Save rooms")
    ann = company.manager.send(Server.luck.line()).first_where(it => it.name == "Ann")
    expect ann?.turns == 2 and ann?.nights == 6
  })
}

test "a request for a leaver shows as anyone, but counts where both have beds" {
  play(() => {
    (company, tulsa) = locked_tulsa(rooms: ["Ann", "Bo Cy", "Di Ed"])
    company.as("Bo").send(Server.requests.set(company.id("Ed")))
    company.as("Ed").send(Server.requests.set(company.id("Bo")))
    company.set_touring("Ed", false)
    bos_tab = company.as("Bo").open_tab("/account")
    expect bos_tab.value("Roommate") == ""

    tab = open_board(company, tulsa)
    tab.click("Suggest again")
    expect board(tab) == ["Ann", "Bo Ed", "Cy Di"] and numbers(tab)[..3] == ["101", "102", "103"]

    company.set_touring("Ed", true)
    bos_tab.reload()
    expect bos_tab.value("Roommate") == company.id("Ed")
  })
}

// ## Who keeps a bed

test "a new suggestion pairs those who are in a room, and leaves out anyone who isn't" {
  play(() => {
    company = company_of(["ann", "bo", "cy", "di"])
    tab = open_board(company, set_up_denver(company))
    tab.resize(1400, 1000)
    drag(tab, "bo", "Room 2")
    drag(tab, "ann", "Room 1")
    drag(tab, "cy", "Not at the hotel")
    tab.click("Suggest again")
    expect in_room(tab, "Room 1") == ["ann", "bo"] and in_room(tab, "Not at the hotel") == ["cy"]
    tab.click("Save rooms")
    expect tab.texts(css(".room .nightly")) == ["$50.00", "$50.00", "$100.00"]
  })
}

test "a new suggestion for an empty board only has those who asked for a bed" {
  play(() => {
    company = company_of(["ann", "bo", "cy"])
    denver = company.add(stay_in("Denver"))
    company.choose("ann", denver, :no_bed)
    company.lock(denver)
    _ = invited("di")
    tab = open_board(company, denver)
    tab.resize(1400, 1000)
    for name in ["bo", "cy"] { drag(tab, name, "Not at the hotel") }
    tab.click("Suggest again")
    expect in_room(tab, "Room 1") == ["bo", "cy"]
    expect in_room(tab, "Not at the hotel") == ["ann", "di"]
  })
}

test "a new suggestion for an empty board leaves out a leaver" {
  play(() => {
    (company, tulsa) = locked_tulsa(rooms: ["Ann"])
    company.set_touring("Ann", false)
    tab = open_board(company, tulsa)
    tab.resize(1400, 1000)
    drag(tab, "Ann", "Not at the hotel")
    tab.click("Suggest again")
    expect board(tab) == ["Bo Cy", "Di Ed"]
  })
}

test "a new suggestion takes out a withdrawn invitation, even one with a bed in another city" {
  play(() => {
    (company, tulsa) = open_tulsa()
    (manager, omaha) = (company.manager, company.add(stay_in("Omaha")))
    manager.send(Server.people.invite("Gus", "wrong@example.com", :performer))
    gus = id_of(manager, "wrong")
    for id in [copy tulsa, copy omaha] { company.lock(id) }
    manager.send(Server.rooming.save(omaha, Seen.of([]), [Entry { people: [gus] }]))
    manager.send(Server.people.withdraw(gus))
    expect manager.send(Server.rooming.suggest(tulsa, [Entry { people: [gus] }])) == [Entry {}]
  })
}

// ## What stays as it was

test "the board shows a request, and keeps its room numbers through a new suggestion" {
  play(() => {
    company = company_of(["ann", "bo", "cy", "di"])
    company.as("ann").send(Server.requests.set(company.id("bo")))
    tab = open_board(company, set_up_denver(company))
    expect tab.texts(css("[aria-label='Room 2'] small")) == ["Asked for bo"]
    tab.type("Number of room 2", "314")
    tab.click("Suggest again")
    expect tab.value("Number of room 2") == "314"
  })
}

test "a new suggestion leaves people in the rooms that they're still in" {
  play(() => {
    company = company_of(["ann", "bo", "cy", "di"])
    denver = set_up_denver(company)
    company.room(denver, ["bo", "ann cy", "di"])
    tab = open_board(company, denver)
    tab.resize(1400, 1000)
    drag(tab, "bo", "Not at the hotel")
    tab.click("Suggest again")
    tab.click("Save rooms")
    expect ["ann", "di"].map(name => listing(company.as(name), denver).my_bed?.room_number else "")
      == ["102", "103"]
  })
}

test "dates follow a guest who is moved, and last through a new suggestion" {
  play(() => {
    (company, tulsa) = locked_tulsa(rooms: ["Ann Bo", "Cy Di", "Ed"])
    tab = open_board(company, tulsa)
    tab.resize(1400, 1000)
    set_dates(tab, "Bo", check_out: "2027-02-02")
    drag(tab, "Bo", "Room 3")
    expect in_room(tab, "Room 3").sorted() == ["Bo", "Ed"]
    expect tab.texts(css("[aria-label='Room 3'] .own-dates")) == ["Feb 1 – Feb 2"]

    tab.click("Suggest again")
    expect in_room(tab, "Room 1") == ["Ann"] and in_room(tab, "Room 2") == ["Bo", "Cy"]
    expect tab.is_visible("Bo's dates: Feb 1 – Feb 2") and hotel_bill(tab) == "$1,200.00"
    expect warnings(tab) == ["More than one sharer is alone, so every sharer pays more."]
  })
}
