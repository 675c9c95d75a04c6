import calls
import tasks
import test_tabs { css }
import server/scenarios { anonymous }
import server/two_worlds
import ./bills
import ./cities
import ./helpers/company { company_of, paying, play_three_cities }
import ./main { play }
import ./people { invited }

with scenarios

test "a manager records a payment and voids it, and the performer sees both" with test_tabs {
  play(() => {
    company = company_of(["ann", "bo", "cy"])
    _ = play_three_cities(company)
    tab = company.manager.open_tab("/bills")
    tab.click("ann's bill")
    tab.click("Record a payment")
    tab.type("Amount ($)", "0")
    tab.click("Record")
    expect tab.is_visible("Enter an amount from 0.01 to 999,999.99.")
    tab.type("Amount ($)", "120.50")
    tab.type("Note", "Cash")
    tab.click("Record")

    anns_tab = company.as("ann").open_tab("/my-bill")
    expect anns_tab.texts(css(".totals dd")) == ["$379.49", "$499.99", "$120.50", "$300.00"]
    expect anns_tab.texts(css(".payments small")) == ["Mar 1, 2027 · entered by Admin · Cash"]
    expect anns_tab.count(css(".payments button")) == 0

    tab.click("Void: Paid $120.50")
    tab.click("Void it")
    anns_tab.reload()
    expect anns_tab.texts(css(".totals dd")) == ["$499.99", "$499.99", "$0.00", "$300.00"]
    expect anns_tab.is_visible("Voided by Admin")
  })
}

test "Void takes off the payment that's shown, when a later one has an earlier date"
    with test_tabs {
  play(() => {
    company = company_of(["ann"])
    company.manager.send(paying(company.id("ann"), 80.00))
    tab = company.manager.open_tab("/bills/{company.id("ann")}")
    tab.click("Record a payment")
    tab.type("Amount ($)", "1,200")
    tab.type("Date", "2027-01-05")
    tab.click("Record")
    expect tab.texts(css(".payments b")) == ["Paid $1,200.00", "Paid $80.00"]

    tab.click("Void: Paid $1,200.00")
    tab.click("Void it")
    expect company.as("ann").send(Server.bills.mine()).totals.paid == 80.00
  })
}

test "the books count refunds and those who have left, and one's credit doesn't hide another's debt"
    with test_tabs {
  play(() => {
    company = company_of(["ann", "bo", "cy", "di"])
    _ = play_three_cities(company)
    manager = company.manager
    manager.send(paying(company.id("ann"), 600.00))
    manager.send(paying(company.id("ann"), 50.00, seen_count: 1, kind: :refund))
    manager.send(paying(company.id("bo"), 350.01))
    for name in ["cy", "di"] {
      manager.send(Server.people.set_disabled(company.id(name), true))
    }

    tab = manager.open_tab("/bills")
    expect tab.texts(css("tbody .name")) == ["ann", "bo", "cy"]
    expect tab.texts(css("tbody td:nth-child(2)")) == ["$499.99", "$350.01", "$349.96"]
    expect tab.texts(css("tbody td:nth-child(3)")) == ["$550.00", "$350.01", "$0.00"]
    expect tab.texts(css("tbody b")) == ["$50.01 in credit", "Settled", "$349.96"]
    expect tab.texts(css(".totals dd")) == ["$349.96", "from 1 person", "$1,199.96", "$900.01"]
    expect company.as("ann").open_tab("/my-bill").texts(css(".totals dt"))[0] == "In credit"

    // The writer may put any cell in quotes, which a spreadsheet takes off again.
    tab.click("Download for payroll")
    expect tab.downloads()[0].text().replace(`"`, "").lines()[1..]
      == ["ann,499.99,550.00,-50.01", "bo,350.01,350.01,0.00", "cy,349.96,0.00,349.96"]
  })
}

test "when two managers enter the same payment at once, it's recorded once" {
  play(() => {
    simulate(only: [], () => {
      company = company_of(["ann"])
      managers = [company.manager, invited("max", :manager).0]
      replies = tasks.map_index(2, i => managers[i].post_call(paying(company.id("ann"), 80.00)))
      expect replies.count(reply => reply.status() == 200) == 1
      expect company.as("ann").send(Server.bills.mine()).totals.paid == 80.00
    })
  })
}

test "a payment is recorded once, even if the server crashes or its disk fails" {
  play(() => {
    company = company_of(["ann"])
    same_call = company.manager.with_header("idempotency-key", "first-payment")
    _ = simulate(() => same_call.post_call(paying(company.id("ann"), 80.00)))
    same_call.send(paying(company.id("ann"), 80.00))
    expect company.as("ann").send(Server.bills.mine()).totals.paid == 80.00
  })
}

test "a performer can't open the books, or write in them" {
  play(() => {
    company = company_of(["ann", "bo"])
    (ann, id) = (company.as("ann"), company.id(each("ann", "bo")))
    company.manager.send(paying(id, 80.00))
    expect ann.send(Server.ledger.accounts()) fails e and e.kind is :forbidden
    expect ann.send(Server.ledger.statement(id)) fails e and e.kind is :forbidden
    expect ann.send(paying(id, 80.00, seen_count: 1)) fails e and e.kind is :forbidden
    expect ann.send(Server.ledger.void(id, 0)) fails e and e.kind is :forbidden
    expect company.manager.send(paying("nobody", 80.00)) fails e and e.kind is :not_found
  })
}

test "the cast can't tell whether someone has paid" {
  set_time_limit(5m)
  two_worlds.run(play, worlds => {
    company = company_of(["ann", "bo", "cy"])
    reno = play_three_cities(company)
    _ = worlds.secretly(
      owner: company.manager,
      outsiders: [company.as("bo"), anonymous()],
      () => company.manager.post_call(paying(company.id("ann"), 80.00)),
    )

    // The test can't make up this call by itself.
    _ = company.as("bo").post_call(Server.cities.reopen(reno, company.revision(reno)))
  })
}
