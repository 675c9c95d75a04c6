// A manager goes on using the board while "Save rooms" is still on its way.
import test_server { NetworkMode }
import test_tabs { BrowserTab, css, role, wait }
import server/scenarios
import ./helpers/board { board, in_room, numbers, open_board, set_dates }
import ./helpers/tulsa { locked_tulsa }
import ./main { play }

with scenarios, test_tabs

// These two do what a person would, whether or not the board takes it.

fn try_to_set_dates(tab: BrowserTab, name: Str, check_out: Str) {
  if tab.is_enabled("Part stay") { set_dates(tab, name, check_out: check_out) }
}

fn try_to_drag(tab: BrowserTab, name: Str, label: Str) {
  aim_at(tab, css(".guest .name", text: name))
  tab.pointer_down()
  aim_at(tab, css(".beds[aria-label='{label}']"))
  tab.pointer_up()
}

fn aim_at(tab: BrowserTab, target: Str) {
  (page, box) = (tab.bounding_box(css("main")), tab.bounding_box(target))
  tab.point_at(css("main"), box.x - page.x + 10.0, box.y - page.y + 10.0)
}

test "the board takes no changes while it saves" {
  set_time_limit(2m)
  play(() => {
    (company, tulsa) = locked_tulsa()
    tab = open_board(company, tulsa)
    tab.resize(1400, 1000)
    tab.set_network(each(NetworkMode.late_request(5s), :late_reply(5s), :offline))
    tab.click("Save rooms")
    try_to_set_dates(tab, "Bo", "2027-02-03")
    try_to_drag(tab, "Ann", "Not at the hotel")
    expect board(tab) == ["Ann", "Bo Cy", "Di Ed"] and tab.count(css(".own-dates")) == 0
    expect tab.is_visible("Saving…")

    tab.set_network(:ok)
    wait(20s)
    expect tab.address() == "/cities/{tulsa}"
    company.bill(tulsa)
    expect company.balances() == [240.00, 240.00, 240.00, 240.00, 240.00]
  })
}

// Each way to change the board.
type Change = number | dates | drag | suggestion

fn try_to_make(tab: BrowserTab, change: Change) {
  match change {
    :number => {
      aim_at(tab, css("[aria-label='Number of room 2']"))
      tab.pointer_down()
      tab.pointer_up()
      tab.press("7")
    }
    :dates => try_to_set_dates(tab, "Bo", "2027-02-03")
    :drag => try_to_drag(tab, "Ann", "Not at the hotel")
    :suggestion => if tab.is_enabled("Suggest again") { tab.click("Suggest again") }
  }
}

// The rooms with their numbers, and then the part stays. An empty room is never saved.
fn as_shown(tab: BrowserTab) -> List<Text> {
  var shown = List<Text>()
  for at, number in numbers(tab) {
    names = in_room(tab, "Room {at + 1}")
    if not names.is_empty() { shown.push("{number}: {names.join(" ")}") }
  }

  shown + tab.texts(css(".own-dates"))
}

// What a manager may be waiting for, with the board still on the screen.
type Wait = save | screen_after_save | screen_after_link | suggestion_then_save

fn begin(tab: BrowserTab, waiting_for: Wait) {
  match waiting_for {
    :save => press_and_hold_up(tab, "Save rooms", "rooming/save")
    :screen_after_save => press_and_hold_up(tab, "Save rooms", "tour/city")
    :screen_after_link => press_and_hold_up(tab, css("a[href='/lucky']"), "luck/line")
    :suggestion_then_save => {
      press_and_hold_up(tab, "Suggest again", "rooming/suggest")
      if tab.is_enabled("Save rooms") { begin(tab, :screen_after_save) }
    }
  }
}

// A page tries again after 2 seconds, and that try wouldn't be held up.
fn press_and_hold_up(tab: BrowserTab, target: Str, call: Str) {
  tab.set_network(:late_reply(1900ms), only: call)
  tab.click(target)
}

test "if the board closes by itself, what it last showed is what's saved" {
  set_time_limit(5m)
  play(() => {
    (company, tulsa) = locked_tulsa(rooms: ["Cy", "Ann Bo", "Di Ed"])
    tab = open_board(company, tulsa)
    tab.resize(1400, 1000)
    begin(tab, each(Wait.save, :screen_after_save, :screen_after_link, :suggestion_then_save))
    try_to_make(tab, each(Change.number, :dates, :drag, :suggestion))

    var last = as_shown(tab)
    for _ in 0..10 {
      wait(500ms)
      if tab.is_visible("Save rooms") { last = as_shown(tab) }
      expect not tab.screen().contains("Another manager")
    }

    if tab.is_visible("Save rooms") { tab.click("Save rooms") }
    wait(5s)
    expect as_shown(open_board(company, tulsa)) == last
  })
}

test "the board takes changes again once a save has failed" {
  set_time_limit(2m)
  play(() => {
    (company, tulsa) = locked_tulsa()
    tab = open_board(company, tulsa)
    tab.resize(1400, 1000)
    tab.set_network(:offline)
    tab.click("Save rooms")
    wait(2m)
    tab.set_network(:ok)
    wait(1m)
    expect tab.has_text(role(:alert), "The server can't be reached.")

    try_to_set_dates(tab, "Bo", "2027-02-03")
    try_to_drag(tab, "Ann", "Not at the hotel")
    tab.click("Save rooms")
    company.bill(tulsa)
    expect company.balances() == [0.00, 114.30, 228.56, 228.58, 228.56]
  })
}

test "a guest who is dropped after the save has begun goes back to their room" {
  play(() => {
    (company, tulsa) = locked_tulsa()
    tab = open_board(company, tulsa)
    tab.resize(1400, 1000)
    aim_at(tab, css(".guest .name", text: "Ann"))
    tab.pointer_down()
    aim_at(tab, css(".away .beds"))
    tab.set_network(:late_reply(1900ms))
    tab.press_in("Save rooms", "enter")
    tab.pointer_up()
    expect tab.is_visible("Saving…") and board(tab) == ["Ann", "Bo Cy", "Di Ed"]
  })
}

test "a manager who goes back before the next screen has loaded can change the board and save it" {
  play(() => {
    (company, tulsa) = locked_tulsa()
    tab = open_board(company, tulsa)
    begin(tab, :screen_after_save)
    tab.back()
    wait(5s)
    expect tab.address() == "/cities/{tulsa}/rooms" and tab.count(css(".alert")) == 0
    set_dates(tab, "Bo", check_out: "2027-02-03")
    tab.click("Save rooms")
    expect open_board(company, tulsa).is_visible("Bo's dates: Feb 1 – Feb 3")
  })
}
