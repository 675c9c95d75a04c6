import tasks
import test_tabs { css }
import server/scenarios { anonymous }
import ./helpers/company { company_of, listing, stay_in }
import ./main { play }
import ./people { invited }
import ./cast
import ./cities

with scenarios

test "an answer beats a usual choice, which beats the default of sharing" {
  play(() => {
    company = company_of(["ann", "bo", "cy"])
    denver = company.add(stay_in("Denver"))
    for name in ["ann", "bo"] {
      company.as(name).send(Server.choices.set_usual(:private_room))
    }

    company.choose("ann", denver, :no_bed)

    chosen = ["ann", "bo", "cy"].map(name => listing(company.as(name), denver).my_choice)
    expect chosen == [some(:no_bed), some(:private_room), some(:sharing)]
  })
}

test "after the lock, neither an answer, a usual choice nor the cast changes a choice" {
  play(() => {
    company = company_of(["ann", "bo"])
    (denver, tulsa) = (company.add(stay_in("Denver")), company.add(stay_in("Tulsa")))
    company.lock(denver)
    as_locked = company.choices(denver)

    expect company.choose("ann", denver, :private_room) fails e
      and e.message == "Denver is locked, so choices there can't be changed."
    company.as("ann").send(Server.choices.set_usual(:private_room))
    company.manager.send(Server.cast.set_touring(company.id("bo"), false))
    _ = invited("cy")

    // Bo isn't listed while he's away, and comes back to the choice that he had.
    expect company.choices(denver) == as_locked.filter((id, _) => id != company.id("bo"))
    company.set_touring("bo", true)
    expect company.choices(denver) == as_locked and as_locked.size == 2
    expect listing(company.as("ann"), tulsa).my_choice == :private_room
    expect company.lock(denver) fails e and e.message == "Denver is already locked."
  })
}

test "when a choice races the lock, exactly one of them is refused" {
  play(() => {
    simulate(only: [], () => {
      company = company_of(["ann"])
      denver = company.add(stay_in("Denver"))
      choosing = Server.choices.choose(denver, Seen.of(stay_in("Denver")), :private_room)
      locking = Server.cities.lock(denver, Seen.of(company.choices(denver)))
      replies = tasks.map_index(2, i => {
        if i == 0 {
          company.as("ann").post_call(choosing)
        } else {
          company.manager.post_call(locking)
        }
      })

      city = listing(company.as("ann"), denver)
      expect replies.count(reply => reply.status() == 200) == 1
      expect (replies[0].status() == 200) == (city.my_choice == :private_room)
      expect (replies[1].status() == 200) == (city.stage == :locked)
    })
  })
}

test "a choice is refused if the price isn't the one that was shown" {
  play(() => {
    company = company_of(["ann"])
    denver = company.add(stay_in("Denver", price: 300.00))
    choosing = Server.choices.choose(denver, Seen.of(stay_in("Denver")), :private_room)
    expect company.as("ann").send(choosing) fails e and e.code == "changed_elsewhere"
  })
}

test "only those on tour choose, and only a manager locks" {
  play(() => {
    company = company_of(["ann"])
    denver = company.add(stay_in("Denver"))
    choosing = Server.choices.choose(denver, Seen.of(stay_in("Denver")), :private_room)
    expect company.manager.send(choosing) fails e and e.message.contains("You aren't on tour")
    expect anonymous().send(choosing) fails e and e.kind is :signed_out
    expect company.as("ann")
        .send(Server.cities.lock(denver, Seen.of(company.choices(denver)))) fails e
      and e.kind is :forbidden
  })
}

// ## Through the page

test "a performer sees what each choice would cost, and makes one" with test_tabs {
  play(() => {
    company = company_of(["ann", "bo", "cy"])
    denver = company.add(stay_in("Denver"))
    tab = company.as("ann").open_tab("/")
    expect tab.texts(css(".picker small")) == ["about $66.67", "$100.00", "no charge"]
    expect tab.has_text(css(".ticket"), "You haven't answered")

    // Going back to sharing would make three sharers again, so its price stays.
    tab.click(css(".picker button", showing: "Private"))
    expect tab.texts(css(".picker [aria-pressed=true] b")) == ["Private"]
    expect tab.texts(css(".picker small"))[0] == "about $66.67"
    expect company.as("bo").open_tab("/").texts(css(".picker small"))[0] == "about $50.00"
    expect company.choices(denver).get(company.id("ann")) == :private_room
  })
}

test "a performer whose screen is behind is told that the city has been locked" with test_tabs {
  play(() => {
    company = company_of(["ann"])
    denver = company.add(stay_in("Denver"))
    tab = company.as("ann").open_tab("/")
    tab.set_network(:late_request(2s))
    tab.click(css(".picker button", showing: "Private"))
    company.lock(denver)
    test_tabs.wait(10s)
    expect tab.is_visible("Denver is locked, so choices there can't be changed.")
    expect tab.count(css(".picker")) == 0 and tab.texts(css(".outcome b")) == ["Share"]
  })
}

test "a usual choice is set on the account screen" with test_tabs {
  play(() => {
    company = company_of(["ann"])
    _ = company.add(stay_in("Denver"))
    tab = company.as("ann").open_tab("/account")
    tab.click("Private")
    tab.click("Tour")
    expect tab.texts(css(".picker [aria-pressed=true] b")) == ["Private"]
  })
}
