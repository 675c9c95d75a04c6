// A manager goes on using the board while "Save rooms" is still on its way.
import test_server { NetworkMode }
import test_tabs { BrowserTab, css, wait }
import server/scenarios
import ./leavers { board }
import ./main { play }
import ./part_stays { locked_tulsa }
import ./part_stays_board { open_board, set_dates }

with scenarios, test_tabs

// These two do what a person would, whether or not the board takes it.

fn try_to_set_dates(tab: BrowserTab, name: Str, check_out: Str) {
  if tab.is_enabled("Part stay") { set_dates(tab, name, check_out: check_out) }
}

fn try_to_drag(tab: BrowserTab, name: Str, label: Str) {
  for target in [css(".guest .name", text: name), css(".beds[aria-label='{label}']")] {
    (page, box) = (tab.bounding_box(css("main")), tab.bounding_box(target))
    tab.point_at(css("main"), box.x - page.x + 10.0, box.y - page.y + 10.0)
    if target.contains(".name") { tab.pointer_down() } else { tab.pointer_up() }
  }
}

test "the board takes no changes while it saves" {
  set_time_limit(2m)
  play(() => {
    (company, tulsa) = locked_tulsa()
    tab = open_board(company, tulsa)
    tab.resize(1400, 1000)
    tab.set_network(each(NetworkMode.late_request(5s), :late_reply(5s), :offline))
    tab.click("Save rooms")
    try_to_set_dates(tab, "Bo", "2027-02-03")
    try_to_drag(tab, "Ann", "Not at the hotel")
    expect board(tab) == ["Ann", "Bo Cy", "Di Ed"] and tab.count(css(".own-dates")) == 0

    tab.set_network(:ok)
    wait(20s)
    expect tab.address() == "/cities/{tulsa}"
    company.bill(tulsa)
    expect company.balances() == [240.00, 240.00, 240.00, 240.00, 240.00]
  })
}
