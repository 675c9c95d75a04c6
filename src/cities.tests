import test_tabs { BrowserTab, css }
import server/scenarios { anonymous, kill, start }
import ./account { joined, signed_in }
import ./company { stay_in }
import ./main { play }
import ./tour

with scenarios

fn fill_in_city(tab: BrowserTab, price: Str) {
  tab.click("Add a city")
  tab.type("City", "Denver")
  tab.type("Check-in", "2027-03-30")
  tab.type("Nights", "6")
  tab.type("Room price per night ($)", price)
}

test "a manager adds a city once, even if the reply is lost" with test_tabs {
  play(() => {
    tab = signed_in("admin").open_tab("/")
    expect tab.is_visible("Add the tour's first city, and invite the cast from People.")
    fill_in_city(tab, "189.50")
    tab.set_network(:lost_reply(1))
    tab.click("Add to the tour")
    test_tabs.wait(45s)
    expect tab.texts(css(".ticket .when")) == ["Mar 30 – Apr 5, 2027 · 6 nights"]
    expect tab.has_text(css(".ticket"), "$189.50 a room")
  })
}

test "a price that makes no sense is explained, and what was typed stays" with test_tabs {
  play(() => {
    tab = signed_in("admin").open_tab("/")
    fill_in_city(tab, each("0", "-5", "18950"))
    tab.click("Add to the tour")
    expect tab.is_visible("Enter a price from 0.01 to 9,999.99.") and tab.value("City") == "Denver"
  })
}

test "cities are listed by date, and last through a restart" {
  play(() => {
    manager = signed_in("admin")
    _ = manager.send(Server.cities.add(stay_in("Austin", "2027-04-01")))
    _ = manager.send(Server.cities.add(stay_in("Tulsa", "2027-01-15")))
    kill()
    start([])
    expect manager.send(Server.tour.cities()).map(it => it.stay.city) == ["Tulsa", "Austin"]
  })
}

test "a performer can't add a city, and a stranger can't see the tour" with test_tabs {
  play(() => {
    ann = joined("ann")
    expect not ann.open_tab("/").is_visible("Add a city")
    expect ann.send(Server.cities.add(stay_in("Reno"))) fails e and e.kind is :forbidden
    expect anonymous().send(Server.tour.cities()) fails e and e.kind is :signed_out
  })
}

test "a city counts as played once the company has checked out" with test_tabs {
  play(() => {
    manager = signed_in("admin")
    for (city, check_in) in [
      ("Reno", "2027-01-05"), ("Tulsa", "2027-02-25"), ("Austin", "2027-02-26"),
    ] {
      _ = manager.send(Server.cities.add(stay_in(city, check_in)))
    }

    tab = manager.open_tab("/")
    expect tab.texts(css("[aria-label='On the road'] h3")) == ["Austin"]
    expect tab.texts(css("[aria-label='Already played'] h3")) == ["Tulsa", "Reno"]
  })
}
