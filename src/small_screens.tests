// The board of a large cast, on a phone.
import test_tabs { BrowserTab, css }
import server/scenarios
import ./cities
import ./company { Company, company_of, listing, stay_in }
import ./main { play }
import ./part_stays_board { open_board }
import ./people
import ./rooming

with scenarios, test_tabs

const upright: (Int, Int) = (390, 664)
const sideways: (Int, Int) = (664, 390)

// Tulsa is locked for 60 sharers, whose names are this and a number.
fn sixty_in_tulsa(name: Str) -> (Company, Text) {
  company = company_of([])
  for number in 10..70 {
    company.manager.send(
      Server.people.invite("{name} {number}", "p{number}@example.com", :performer)
    )
  }

  tulsa = company.add(stay_in("Tulsa", "2027-02-01", nights: 4))
  company.lock(tulsa)
  (company, tulsa)
}

fn take_out(tab: BrowserTab, room: Int) {
  tab.tap(css("[aria-label='Room {room}'] li:first-of-type button"))
  tab.tap(css(".beds[aria-label='Not at the hotel']"))
  test_tabs.wait(1s)
}

test "a billed city is canceled on a phone, by moving a cast of 60 out one at a time" {
  set_time_limit(5m)
  play(() => {
    (company, tulsa) = sixty_in_tulsa("Eleanor Castillo")
    open_board(company, tulsa).click("Save rooms")
    company.bill(tulsa)
    company.manager.send(Server.cities.reopen(tulsa, company.revision(tulsa)))
    tab = open_board(company, tulsa)
    (width, height) = each(upright, sideways)
    tab.resize(width, height)
    for moved in 0..60 {
      take_out(tab, moved / 2 + 1)
      expect tab.count(css(".away .name")) == moved + 1
      expect tab.has_text(css(".save-bar .alert"), "asked for a bed, but won't have one")
    }

    tab.tap("Save rooms")
    expect listing(company.manager, tulsa).is_canceled
  })
}
