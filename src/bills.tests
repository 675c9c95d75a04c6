import calls { Edit, Seen }
import tasks
import test_tabs { css }
import server/scenarios
import ../share/plan { Entry }
import ./cities
import ./helpers/company { Company, company_of, play_three_cities, stay_in }
import ./main { play }
import ./people { invited }
import ./rooming
import ./tour

with scenarios

fn billed_to(company: Company, name: Str) -> Usd {
  company.as(name).send(Server.bills.mine()).totals.billed
}

test "a running bill lists each city, and adds up only those that are billed" with test_tabs {
  play(() => {
    company = company_of(["ann", "bo", "cy"])
    tab = company.as("ann").open_tab("/my-bill")
    expect tab.is_visible("No hotel nights yet.")

    _ = play_three_cities(company)
    tab.reload()
    expect tab.texts(css(".charges td a")) == ["Reno", "Tulsa", "Omaha"]
    expect tab.texts(css(".charges td:nth-child(3)")) == ["Shared", "Private", "Lucky room"]
    expect tab.texts(css(".charges .status")) == ["Billed", "Billed", "Not yet"]
    expect tab.texts(css(".charges td:nth-child(6)")) == ["$66.67", "$149.99", "$60.00"]
    expect tab.texts(css(".charges .amount")) == ["$200.01", "$299.98", "$300.00"]
    expect tab.texts(css(".totals dd")) == ["$499.99", "$499.99", "$0.00", "$300.00"]

    // The hotels asked $600.00 and $599.96.
    expect ["ann", "bo", "cy"].map(name => billed_to(company, name)) == [499.99, 350.01, 349.96]
  })
}

test "a billed city can't be deleted, or changed until it's reopened" {
  play(() => {
    company = company_of(["ann", "bo", "cy"])
    reno = play_three_cities(company)
    (manager, stay) = (company.manager, stay_in("Reno", "2027-01-05"))
    repricing = Server.cities.update(reno, Edit.of(stay, Stay { ..stay, price: 120.00 }))
    refusal = "Reno is on people's bills. Reopen it to make a correction."
    expect manager.send(repricing) fails e and e.message == refusal
    expect company.room(reno, ["ann cy", "bo"]) fails e and e.message == refusal
    expect manager.send(Server.cities.delete(reno, company.revision(reno))) fails e
      and e.message == refusal
    expect company.bill(reno) fails e and e.message == refusal

    manager.send(Server.cities.reopen(reno, company.revision(reno)))
    expect billed_to(company, "ann") == 299.98
    expect company.choose("ann", reno, :private_room) fails e and e.kind is :forbidden
    _ = manager.send(repricing)
    company.bill(reno)
    expect billed_to(company, "ann") == 539.98
  })
}

test "a city is only billed by a manager, once it has rooms, and as they saw it" {
  play(() => {
    company = company_of(["ann", "bo"])
    reno = company.add(stay_in("Reno"))
    expect company.bill(reno) fails e and e.message.contains("Lock Reno first")
    company.lock(reno)
    expect company.bill(reno) fails e and e.message == "Assign the rooms before you bill Reno."
    expect company.manager.send(Server.cities.reopen(reno, company.revision(reno))) fails e
      and e.message == "Reno hasn't been billed."

    company.room(reno, ["ann bo"])
    billing = Server.cities.bill(reno, company.revision(reno))
    expect company.as("ann").send(billing) fails e and e.kind is :forbidden
    company.room(reno, ["ann", "bo"])
    expect company.manager.send(billing) fails e and e.code == "changed_elsewhere"
  })
}

test "when a bill races a correction, the cast is billed just what its manager saw, or nothing" {
  play(() => {
    company = company_of(["ann", "bo"])
    (max, _) = invited("max", :manager)
    stay = stay_in("Reno")
    reno = company.add(stay)
    company.lock(reno)
    company.room(reno, ["ann bo"])
    billing = Server.cities.bill(reno, company.revision(reno))
    saved = Seen.of(max.send(Server.tour.city(reno)).rooms)
    changes_rooms = each(true, false)
    simulate(only: [], () => {
      replies = tasks.map_index(2, i => {
        if i == 0 {
          company.manager.post_call(billing)
        } else if changes_rooms {
          max.post_call(Server.rooming.save(reno, saved, [Entry { people: [company.id("ann")] }]))
        } else {
          max.post_call(Server.cities.update(reno, Edit.of(stay, Stay { ..stay, price: 200.00 })))
        }
      })

      expect replies.count(reply => reply.status() == 200) == 1
      totals = company.as("ann").send(Server.bills.mine()).totals
      expect (totals.billed, totals.to_come)
        == if replies[0].status() == 200 { (150.00, 0.00) } else { (0.00, 300.00) }
    })
  })
}

test "a manager bills a city from its screen, and reopens it" with test_tabs {
  play(() => {
    company = company_of(["ann", "bo"])
    reno = company.add(stay_in("Reno"))
    company.lock(reno)
    company.room(reno, ["ann bo"])
    tab = company.manager.open_tab("/cities/{reno}")
    tab.click("Bill the cast")
    expect tab.has_text(css("dialog"), "$300.00 will be added to the bills of 2 people.")
    tab.click("Bill")
    expect tab.is_visible("Billed") and billed_to(company, "bo") == 150.00

    tab.click("Reopen to correct")
    tab.click("Reopen")
    expect tab.is_visible("Edit rooms") and billed_to(company, "bo") == 0
  })
}
