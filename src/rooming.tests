import calls { Seen }
import server/scenarios
import ./company { company_of, listing, stay_in }
import ./main { play }
import ./people { invited }
import ./choices

with scenarios

test "a rooming list that couldn't be billed is refused, with the reason" {
  play(() => {
    company = company_of(["ann", "bo", "cy", "di"])
    denver = company.add(stay_in("Denver"))
    company.choose("di", denver, :private_room)
    expect company.room(denver, ["ann bo"]) fails e and e.message.contains("Lock Denver first")

    company.lock(denver)
    expect company.room(denver, ["ann bo cy"]) fails e
      and e.message == "A room holds at most two people."
    for pair in ["ann di", "di ann"] {
      expect company.room(denver, [pair]) fails e
        and e.message == "di asked for privacy, so can't have a roommate."
    }

    expect company.room(denver, ["ann bo", "ann"]) fails e and e.message == "ann is listed twice."
    expect company.room(denver, ["ann ann"]) fails e and e.message == "ann is listed twice."

    twins = ["ann", "bo"].map(name => Entry { number: "7", people: [company.id(name)] })
    expect company.manager.send(Server.rooming.save(denver, Seen.of([]), twins)) fails e
      and e.message == "Two rooms are both numbered 7."

    outsider = Entry { people: [invited("max", :manager).1] }
    expect company.manager.send(Server.rooming.save(denver, Seen.of([]), [outsider])) fails e
      and e.message == "Someone in those rooms isn't on tour."
    expect not listing(company.manager, denver).has_rooms
  })
}

test "a performer can't save rooms, and nor can a manager whose list is out of date" {
  play(() => {
    company = company_of(["ann", "bo"])
    denver = company.add(stay_in("Denver"))
    company.lock(denver)
    saving = Server.rooming.save(denver, Seen.of([]), [Entry { people: [company.id("ann")] }])
    expect company.as("ann").send(saving) fails e and e.kind is :forbidden

    company.room(denver, ["ann bo"])
    expect company.manager.send(saving) fails e and e.message.contains("Another manager")
  })
}

test "only those in rooms are charged, and a late arrival counts as a sharer" {
  play(() => {
    company = company_of(["ann", "bo", "cy"])
    denver = company.add(stay_in("Denver"))
    company.choose("bo", denver, :no_bed)
    company.choose("cy", denver, :private_room)
    company.lock(denver)
    (di, di_id) = invited("di")
    di.send(Server.choices.set_usual(:private_room))

    entries = [
      Entry { people: [company.id("ann"), company.id("bo")] },
      Entry {},
      Entry { people: [di_id] },
    ]
    company.manager.send(Server.rooming.save(denver, Seen.of([]), entries))
    expect listing(company.as("bo"), denver).my_bed?.nightly == 66.67
    expect listing(di, denver).my_bed?.nightly == 66.66
    expect listing(company.as("cy"), denver).my_bed is none
  })
}
