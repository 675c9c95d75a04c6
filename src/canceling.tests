// A city that has been billed is canceled, and never deleted.
import test_tabs { css }
import server/scenarios
import ./cities
import ./helpers/board { drag }
import ./helpers/company { Company, paying, stay_in }
import ./helpers/tulsa { locked_tulsa }
import ./luck
import ./main { play }
import ./tour

with scenarios

// Tulsa is billed, Bo pays his share, and it's reopened.
fn reopened_tulsa() -> (Company, Text) {
  (company, tulsa) = locked_tulsa(rooms: ["Ann", "Bo Cy", "Di Ed"])
  company.bill(tulsa)
  company.manager.send(paying(company.id("Bo"), 240.00))
  company.manager.send(Server.cities.reopen(tulsa, company.revision(tulsa)))
  (company, tulsa)
}

fn delete(company: Company, city_id: Str) {
  company.manager.send(Server.cities.delete(city_id, company.revision(city_id)))
}

test "a city that has been billed can't be deleted, even once it's reopened and emptied" {
  play(() => {
    (company, tulsa) = reopened_tulsa()
    reason =
      "Tulsa has been billed, so it stays on record. To cancel it, save it with nobody in a room."
    expect delete(company, tulsa) fails e and e.message == reason
    company.room(tulsa, [])
    expect delete(company, tulsa) fails e and e.message == reason
  })
}

test "a city that has rooms, but was never billed, can be deleted" {
  play(() => {
    (company, tulsa) = locked_tulsa(rooms: ["Ann", "Bo Cy", "Di Ed"])
    delete(company, tulsa)
    expect company.manager.send(Server.tour.cities()).is_empty()
  })
}

test "a manager cancels a city by saving it with nobody in a room" with test_tabs {
  set_time_limit(2m)
  play(() => {
    (company, tulsa) = reopened_tulsa()
    company.lock(company.add(stay_in("Omaha")))
    tab = company.manager.open_tab("/cities/{tulsa}")
    tab.resize(1400, 1000)
    tab.click("More for Tulsa")
    expect tab.is_visible("Edit price or dates") and not tab.is_visible("Delete this city")
    tab.press("escape")

    tab.click("Edit rooms")
    for name in ["Ann", "Bo", "Cy", "Di", "Ed"] { drag(tab, name, "Not at the hotel") }
    tab.click("Save rooms")
    expect tab.texts(css(".forecast")) == ["This city is canceled, so nobody is charged for it."]
    expect tab.texts(css(".history div"))[..3] == [
      "Admin saved the rooms",
      "Admin took it off the bills to correct it",
      "Admin billed the cast",
    ]

    expect company.balances() == [0.00, -240.00, 0.00, 0.00, 0.00]
    expect company.manager.send(Server.luck.line()).map(it => it.turns) == [0, 0, 0, 0, 0]
    tab.visit("/")
    expect tab.texts(css(".to-do a")) == ["Assign rooms in Omaha"]
    expect company.as("Ann").open_tab("/").texts(css(".outcome .muted"))
      == ["Rooms to come", "No charge"]
  })
}
