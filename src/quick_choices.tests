// A performer changes their mind while an earlier choice is still on its way.
import test_server
import test_tabs { BrowserTab, css, role, wait }
import server/scenarios
import ../share/money { Usd }
import ./choices
import ./helpers/board { open_board }
import ./helpers/company { Company, stay_in }
import ./helpers/tulsa { open_tulsa }
import ./main { play }
import ./requests
import ./tour

with scenarios, test_tabs

fn tap_each(tab: BrowserTab, group: Str, options: [Str], pause: Duration) {
  for option in options {
    tab.click(css("{group} button", showing: option))
    wait(pause)
  }
}

fn billed_as_offered(company: Company, city_id: Str) -> List<Usd> {
  company.lock(city_id)
  open_board(company, city_id).click("Save rooms")
  company.bill(city_id)
  company.balances()
}

test "the last of three taps is shown and billed, on a slow or a dropped connection" {
  play(() => {
    (company, tulsa) = open_tulsa()
    tab = company.as("Ann").open_tab("/")
    (last, other, owed, others_owe) =
      each(("Share", "Private", Usd(240), Usd(240)), ("Private", "Share", Usd(400), Usd(200)))
    is_offline = each(false, true)
    tab.set_network(if is_offline { :offline } else { :late_request(2s) })
    tap_each(tab, ".picker", [last, other, last], if is_offline { 3s } else { 600ms })
    tab.set_network(:ok)
    wait(20s)
    expect tab.texts(css(".picker [aria-pressed=true] b")) == [last]
    expect billed_as_offered(company, tulsa)
      == [owed, others_owe, others_owe, others_owe, others_owe]
  })
}

test "the last of three taps is the usual choice" {
  play(() => {
    ann = open_tulsa().0.as("Ann")
    tab = ann.open_tab("/account")
    tab.set_network(:late_request(2s))
    tap_each(tab, ".segmented", ["Share", "Private", "Share"], 600ms)
    wait(20s)
    expect tab.texts(css(".segmented [aria-pressed=true]")) == ["Share"]
    expect ann.send(Server.choices.usual()) == :sharing
  })
}

test "three quick presses of Down in the roommate picker ask for the third person" {
  play(() => {
    (company, _) = open_tulsa()
    tab = company.as("Ann").open_tab("/account")
    tab.set_network(:late_request(300ms))
    for _ in 0..3 { tab.press_in("Roommate", "down") }
    wait(20s)
    expect tab.value("Roommate") == company.id("Di")
    expect company.as("Ann").send(Server.requests.mine()) == company.id("Di")
  })
}

// Everything that a performer picks, with what it offers in the page's order.
type Picker = tulsa | reno | usual | roommate
type Place = Int where 0 <= it <= 2
const choice_names: [Str] = ["Share", "Private", "No bed"]
const roommate_names: [Str] = ["Anyone", "Bo", "Cy"]

table Pause | length: Duration {
  instant   | 100ms
  short     | 600ms
  long      | 3s
}

table Connection | mode: test_server.NetworkMode {
  late_request   | :late_request(2s)
  late_reply     | :late_reply(2s)
  lost_request   | :lost_request(2)
  lost_reply     | :lost_reply(2)
  offline        | :offline
}

type Picks = List<(Place, Pause)> where 1 <= it.size <= 6

table group_of(picker: Picker) -> Str {
  :tulsa => "[aria-label='Your bed in Tulsa']"
  :reno  => "[aria-label='Your bed in Reno']"
  else   => "[aria-label='Your usual choice']"
}

fn pick(tab: BrowserTab, picker: Picker, place: Place) {
  if picker == :roommate {
    tab.type("Roommate", roommate_names[place])
  } else {
    tab.click(css("{group_of(picker)} button", showing: choice_names[place]))
  }
}

fn shown(company: Company, tab: BrowserTab, picker: Picker) -> Int? {
  if picker == :roommate { return place_of(company, tab.value("Roommate")) }
  pressed = tab.texts(css("{group_of(picker)} [aria-pressed=true]")).join("")
  choice_names.find_where(name => pressed.starts_with(name))
}

fn saved(company: Company, picker: Picker) -> Int? {
  ann = company.as("Ann")
  match picker {
    :tulsa | :reno => ann.send(Server.tour.cities())[Int(picker)].my_choice.map(it => Int(it))
    :usual => Int(ann.send(Server.choices.usual()))
    :roommate => place_of(company, ann.send(Server.requests.mine()) else "")
  }
}

fn place_of(company: Company, wanted_id: Text) -> Int? {
  [Text(""), company.id("Bo"), company.id("Cy")].find(wanted_id)
}

test "whatever is picked last is shown at once, and is saved" (
  picker: Picker,
  picks: Picks,
  over: Connection,
) {
  set_time_limit(2m)
  play(() => {
    (company, _) = open_tulsa()
    _ = company.add(stay_in("Reno"))
    tab = company.as("Ann").open_tab(if picker is :tulsa | :reno { "/" } else { "/account" })
    tab.set_network(over.mode, optional: true)
    for (place, pause) in picks {
      pick(tab, picker, place)
      wait(pause.length)
      expect shown(company, tab, picker) == place
      if picker == :tulsa { expect shown(company, tab, :reno) == 0 }
    }

    tab.set_network(:ok)
    wait(1m)
    last = picks[picks.size - 1].0
    expect shown(company, tab, picker) == last and saved(company, picker) == last
  })
}

test "a last pick that an outage outlasts goes back, and the performer is told" {
  play(() => {
    (company, _) = open_tulsa()
    picker = each(Picker.tulsa, :usual, :roommate)
    tab = company.as("Ann").open_tab(if picker == :tulsa { "/" } else { "/account" })
    tab.set_network(:offline)
    for place in [Place(1), 2] { pick(tab, picker, place) }
    wait(2m)
    tab.set_network(:ok)
    wait(1m)
    expect shown(company, tab, picker) == 0 and saved(company, picker) == 0
    expect tab.has_text(role(:alert), "The server can't be reached.")
  })
}

test "a last pick that the lock beats is refused in words, which a pick elsewhere doesn't clear" {
  play(() => {
    (company, tulsa) = open_tulsa()
    _ = company.add(stay_in("Reno"))
    tab = company.as("Ann").open_tab("/")
    tab.set_network(:late_reply(2s))
    picks: List<Place> = each([0, 1, 0], [1, 2, 1, 0])
    for place in picks { pick(tab, :tulsa, place) }
    pick(tab, :reno, 1)
    company.lock(tulsa)
    wait(20s)
    expect tab.has_text(role(:alert), "Share about $60.00: Tulsa is locked, so choices there can't")
    expect tab.texts(css(".outcome b")) == [choice_names[picks[0]]]
    expect saved(company, :tulsa) == picks[0] and saved(company, :reno) == 1
  })
}
