import test_tabs
import server/scenarios { anonymous }
import server/two_worlds
import ./helpers/company { company_of, stay_in }
import ./main { play }
import ./people { invited }
import ./requests
import ./rooming
import ./tour

with scenarios

test "a city's screen and its offered rooms agree, after people have joined and left" {
  play(() => {
    company = company_of(["ann", "bo", "cy", "di", "ed"])
    (reno, tulsa) = (company.add(stay_in("Reno", "2027-02-01")), company.add(stay_in("Tulsa")))
    company.choose("ann", tulsa, :no_bed)
    company.choose("bo", tulsa, :private_room)
    for id in [copy reno, copy tulsa] { company.lock(id) }
    company.room(reno, ["cy", "di ed"])

    // Neither counts Flo, who joins after the lock, or Di while she's away.
    company.set_touring("di", false)
    _ = invited("flo")
    expect company.as("ed").send(Server.tour.city(tulsa)).lucky_next is none
    expect company.manager.send(Server.rooming.sheet(tulsa)).suggested.map(it => it.people)
      == [[company.id("cy"), company.id("ed")], [company.id("bo")]]

    company.set_touring("di", true)
    expect company.as("ed").send(Server.tour.city(tulsa)).lucky_next == company.id("di")
    expect company.manager.send(Server.rooming.sheet(tulsa)).suggested.map(it => it.people)
      == [[company.id("di")], [company.id("cy"), company.id("ed")], [company.id("bo")]]
  })
}

test "a performer makes a request and takes it back, but can't ask for themselves" with test_tabs {
  play(() => {
    company = company_of(["ann", "bo"])
    ann = company.as("ann")
    tab = ann.open_tab("/account")
    tab.type("Roommate", "bo")
    expect ann.send(Server.requests.mine()) == company.id("bo")
    tab.type("Roommate", "Anyone")
    expect ann.send(Server.requests.mine()) is none
    expect ann.send(Server.requests.set(company.id("ann"))) fails e
      and e.message == "Choose someone else who is on tour."
  })
}

test "the cast can't tell whom someone has asked for" {
  set_time_limit(5m)
  two_worlds.run(play, worlds => {
    company = company_of(["ann", "bo", "cy"])
    company.lock(company.add(stay_in("Reno")))
    ann = company.as("ann")
    _ = worlds.secretly_either(
      owner: ann,
      outsiders: [company.as("bo"), anonymous()],
      () => ann.post_call(Server.requests.set(company.id("bo"))),
      () => ann.post_call(Server.requests.set(company.id("cy"))),
    )
  })
}
