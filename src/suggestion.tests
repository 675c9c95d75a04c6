import server/scenarios
import ./helpers/company { company_of, stay_in }
import ./main { play }
import ./people { invited }
import ./rooming
import ./tour

with scenarios

test "a city's screen and its offered rooms agree, after people have joined and left" {
  play(() => {
    company = company_of(["ann", "bo", "cy", "di", "ed"])
    (reno, tulsa) = (company.add(stay_in("Reno", "2027-02-01")), company.add(stay_in("Tulsa")))
    company.choose("ann", tulsa, :no_bed)
    company.choose("bo", tulsa, :private_room)
    for id in [copy reno, copy tulsa] { company.lock(id) }
    company.room(reno, ["cy", "di ed"])

    // Neither counts Flo, who joins after the lock, or Di while she's away.
    company.set_touring("di", false)
    _ = invited("flo")
    expect company.as("ed").send(Server.tour.city(tulsa)).lucky_next is none
    expect company.manager.send(Server.rooming.sheet(tulsa)).suggested.map(it => it.people)
      == [[company.id("cy"), company.id("ed")], [company.id("bo")]]

    company.set_touring("di", true)
    expect company.as("ed").send(Server.tour.city(tulsa)).lucky_next == company.id("di")
    expect company.manager.send(Server.rooming.sheet(tulsa)).suggested.map(it => it.people)
      == [[company.id("di")], [company.id("cy"), company.id("ed")], [company.id("bo")]]
  })
}
