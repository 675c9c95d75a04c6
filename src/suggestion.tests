import test_tabs
import server/scenarios { anonymous }
import server/two_worlds
import ./helpers/company { Company, company_of, stay_in }
import ./main { play }
import ./people { invited }
import ./tour
import ./requests
import ./rooming

with scenarios

// Each text has the names of those in one suggested room.
fn suggested(company: Company, city_id: Str, staying: [Str]) -> List<Text> {
  crowd = Entry { people: staying.map(name => company.id(name)) }
  entries = company.manager.send(Server.rooming.suggest(city_id, [crowd]))
  entries
    .filter(entry => not entry.people.is_empty())
    .map(
      entry => entry.people
        .map(id => staying.first_where(name => company.id(name) == id) else "?")
        .join(" ")
    )
}

test "nobody is offered the lucky room twice until everyone has had it" {
  play(() => {
    cast: [Str] = ["ann", "bo", "cy"]
    company = company_of(cast)
    var lucky = List<Text>()
    for day in 1..=7 {
      id = company.add(stay_in("Reno", "2027-04-0{day}", nights: 1))
      company.lock(id)
      list = suggested(company, id, cast)
      company.room(id, list.map(names => names[..]))
      lucky.push(list[0])

      // The city's own lucky room doesn't count against its guest.
      expect suggested(company, id, cast) == list
    }

    expect lucky == ["ann", "bo", "cy", "ann", "bo", "cy", "ann"]
  })
}

test "mutual requests are paired first, and then the last city's roommates" {
  play(() => {
    cast: [Str] = ["ann", "bo", "cy", "di", "ed", "flo", "gus"]
    company = company_of(cast)
    (reno, tulsa) = (company.add(stay_in("Reno", "2027-02-01")), company.add(stay_in("Tulsa")))
    company.choose("gus", tulsa, :private_room)
    for id in [copy reno, copy tulsa] { company.lock(id) }
    company.room(reno, ["ann bo", "cy flo", "di ed"])

    // This comes later, so its pairs don't count.
    boise = company.add(stay_in("Boise", "2027-06-01"))
    company.lock(boise)
    company.room(boise, ["bo cy", "ed flo"])
    for (name, wanted) in [("ann", "di"), ("di", "ann"), ("bo", "cy")] {
      company.as(name).send(Server.requests.set(company.id(wanted)))
    }

    expect suggested(company, tulsa, cast) == ["ann di", "cy flo", "bo ed", "gus"]

    // Without Ed the numbers are odd, and Ann's turn comes before her request.
    expect suggested(company, tulsa, ["ann", "bo", "cy", "di", "flo"]) == ["ann", "cy flo", "bo di"]
  })
}

test "the last city's roommates are those who shared a night there" {
  play(() => {
    cast: [Str] = ["ann", "bo", "cy", "di", "ed", "flo"]
    company = company_of(cast)
    (reno, tulsa) = (company.add(stay_in("Reno", "2027-02-01")), company.add(stay_in("Tulsa")))
    for id in [copy reno, copy tulsa] { company.lock(id) }
    company.room(reno, ["ann:-2 cy:2- flo:2-", "bo:-3 ed:3-"])
    expect suggested(company, tulsa, cast) == ["cy flo", "ann bo", "di ed"]
  })
}

test "a city's screen and its offered rooms agree, after people have joined and left" {
  play(() => {
    company = company_of(["ann", "bo", "cy", "di", "ed"])
    (reno, tulsa) = (company.add(stay_in("Reno", "2027-02-01")), company.add(stay_in("Tulsa")))
    company.choose("ann", tulsa, :no_bed)
    company.choose("bo", tulsa, :private_room)
    for id in [copy reno, copy tulsa] { company.lock(id) }
    company.room(reno, ["cy", "di ed"])

    // Neither counts Flo, who joins after the lock, or Di while she's away.
    company.set_touring("di", false)
    _ = invited("flo")
    expect company.as("ed").send(Server.tour.city(tulsa)).lucky_next is none
    expect company.manager.send(Server.rooming.sheet(tulsa)).suggested.map(it => it.people)
      == [[company.id("cy"), company.id("ed")], [company.id("bo")]]

    company.set_touring("di", true)
    expect company.as("ed").send(Server.tour.city(tulsa)).lucky_next == company.id("di")
    expect company.manager.send(Server.rooming.sheet(tulsa)).suggested.map(it => it.people)
      == [[company.id("di")], [company.id("cy"), company.id("ed")], [company.id("bo")]]
  })
}

test "a performer makes a request and takes it back, but can't ask for themselves" with test_tabs {
  play(() => {
    company = company_of(["ann", "bo"])
    ann = company.as("ann")
    tab = ann.open_tab("/account")
    tab.type("Roommate", "bo")
    expect ann.send(Server.requests.mine()) == company.id("bo")
    tab.type("Roommate", "Anyone")
    expect ann.send(Server.requests.mine()) is none
    expect ann.send(Server.requests.set(company.id("ann"))) fails e
      and e.message == "Choose someone else who is on tour."
  })
}

test "the cast can't tell whom someone has asked for" {
  set_time_limit(5m)
  two_worlds.run(play, worlds => {
    company = company_of(["ann", "bo", "cy"])
    company.lock(company.add(stay_in("Reno")))
    ann = company.as("ann")
    _ = worlds.secretly_either(
      owner: ann,
      outsiders: [company.as("bo"), anonymous()],
      () => ann.post_call(Server.requests.set(company.id("bo"))),
      () => ann.post_call(Server.requests.set(company.id("cy"))),
    )
  })
}
