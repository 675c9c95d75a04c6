// The board on a phone.
import calls { Seen }
import test_tabs { BrowserTab, css }
import server/scenarios
import ../share/plan { Entry }
import ./cities
import ./helpers/board { in_room, open_board }
import ./helpers/company { Company, company_of, listing, set_up_denver }
import ./helpers/tulsa { reno_stay, tulsa_stay }
import ./main { play }
import ./people
import ./rooming
import ./tour

with scenarios, test_tabs

const upright: (Int, Int) = (390, 664)
const sideways: (Int, Int) = (664, 390)

test "on a phone, a tap on a handle and then on a room moves someone" {
  play(() => {
    company = company_of(["ann", "bo", "cy", "di"])
    tab = open_board(company, set_up_denver(company))
    tab.resize(390, 1400)
    tab.tap(css("[aria-label='Room 2'] li:first-of-type button"))
    tab.tap(css(".beds[aria-label='Room 4']"))
    test_tabs.wait(1s)
    expect in_room(tab, "Room 2") == ["cy"] and in_room(tab, "Room 4") == ["ann"]
    expect tab.count(css(".spare")) == 1
  })
}

// Tulsa is locked for 60 sharers, whose names are this and a number.
fn sixty_in_tulsa(name: Str) -> (Company, Text) {
  company = company_of([])
  for number in 10..70 {
    company.manager.send(
      Server.people.invite("{name} {number}", "p{number}@example.com", :performer)
    )
  }

  tulsa = company.add(tulsa_stay())
  company.lock(tulsa)
  (company, tulsa)
}

fn take_out(tab: BrowserTab, room: Int) {
  tab.tap(css("[aria-label='Room {room}'] li:first-of-type button"))

  // A lifted guest floats over the page, and only follows a scroll at the next frame.
  tab.scroll_by(css("main"), 0.0, tab.bounding_box(css(".away")).y - 60.0)
  test_tabs.wait(50ms)

  // A tap on a list that's taller than the window might be aimed at someone's handle.
  is_empty = tab.count(css(".away .name")) == 0
  tab.tap(css(if is_empty { ".away .beds" } else { ".away .beds li:first-of-type .name" }))
  test_tabs.wait(100ms)
}

// Bills Tulsa and reopens it, and then moves everyone out, one at a time.
fn cancel_in(window: (Int, Int)) {
  (company, tulsa) = sixty_in_tulsa("Eleanor Castillo")
  open_board(company, tulsa).click("Save rooms")
  company.bill(tulsa)
  company.manager.send(Server.cities.reopen(tulsa, company.revision(tulsa)))
  tab = open_board(company, tulsa)
  tab.resize(window.0, window.1)
  for moved in 0..60 {
    take_out(tab, moved / 2 + 1)
    expect tab.count(css(".away .name")) == moved + 1
    who: Text = if moved < 3 { "Eleanor Castillo {10 + moved}" } else { "{moved + 1} people" }
    expect tab.has_text(css(".save-bar .alert"), "{who} asked for a bed, but won't have one")
  }

  tab.tap("Save rooms")
  expect listing(company.manager, tulsa).is_canceled
}

test "a billed city with a cast of 60 is canceled on a phone" {
  set_time_limit(5m)
  play(() => cancel_in(upright))
}

test "a billed city with a cast of 60 is canceled on a phone that's on its side" {
  set_time_limit(5m)
  play(() => cancel_in(sideways))
}

// The first two have a room each, and the next ones share, until this many have a bed.
fn save_beds(company: Company, city_id: Str, count: Int) {
  page = company.manager.send(Server.tour.city(city_id))
  ids = page.choices.keys().sorted()[..count]
  alone = ids[..min(2, count)].map(id => Entry { people: [id] })
  entries = alone + ids[alone.size..].chunks(2).map(people => Entry { people })
  company.manager.send(Server.rooming.save(city_id, Seen.of(page.rooms), entries))
}

test "whatever the board warns of, half of the window is left for the rooms" {
  set_time_limit(5m)
  play(() => {
    (company, tulsa) = sixty_in_tulsa(each("Eleanor Castillo", "Wolfeschlegel ".repeat(7)[..97]))

    // With this, Tulsa's two lone sharers are also out of turn.
    reno = company.add(reno_stay())
    company.lock(reno)
    save_beds(company, reno, 4)

    tab = company.manager.open_tab("/")
    for out in [1, 3, 4, 30, 56, 59] {
      save_beds(company, tulsa, 60 - out)
      tab.visit("/cities/{tulsa}/rooms")

      // Another manager's save adds one more warning.
      save_beds(company, tulsa, 60)
      test_tabs.wait(5s)
      expect tab.count(css(".save-bar .alert")) == if out == 59 { 2 } else { 4 }
      for (width, height) in [upright, sideways] {
        tab.resize(width, height)
        expect tab.bounding_box(css(".save-bar")).y >= F64(height) / 2.0
        expect not tab.overflows_horizontally(css(".save-bar"))
      }
    }
  })
}
