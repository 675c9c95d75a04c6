import test_tabs
import server/scenarios { anonymous }
import server/two_worlds
import ./helpers/company { company_of, stay_in }
import ./main { play }

with scenarios

test "a performer makes a request and takes it back, but can't ask for themselves" with test_tabs {
  play(() => {
    company = company_of(["ann", "bo"])
    ann = company.as("ann")
    tab = ann.open_tab("/account")
    tab.type("Roommate", "bo")
    expect ann.send(Server.requests.mine()) == company.id("bo")
    tab.type("Roommate", "Anyone")
    expect ann.send(Server.requests.mine()) is none
    expect ann.send(Server.requests.set(company.id("ann"))) fails e
      and e.message == "Choose someone else who is on tour."
  })
}

test "the cast can't tell whom someone has asked for" {
  set_time_limit(5m)
  two_worlds.run(play, worlds => {
    company = company_of(["ann", "bo", "cy"])
    company.lock(company.add(stay_in("Reno")))
    ann = company.as("ann")
    _ = worlds.secretly_either(
      owner: ann,
      outsiders: [company.as("bo"), anonymous()],
      () => ann.post_call(Server.requests.set(company.id("bo"))),
      () => ann.post_call(Server.requests.set(company.id("cy"))),
    )
  })
}
