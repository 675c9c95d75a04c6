// A performer changes their mind while an earlier choice is still on its way.
import test_tabs { BrowserTab, css, wait }
import server/scenarios
import ../share/money { Usd }
import ./choices
import ./company { Company, company_of, stay_in }
import ./main { play }
import ./requests

with scenarios, test_tabs

// Five sharers, and the id of a city that's still open: 4 nights at $100.00 a room.
fn open_tulsa() -> (Company, Text) {
  company = company_of(["Ann", "Bo", "Cy", "Di", "Ed"])
  tulsa = company.add(stay_in("Tulsa", "2027-02-01", nights: 4))
  (company, tulsa)
}

fn tap_each(tab: BrowserTab, group: Str, options: [Str], pause: Duration) {
  for option in options {
    tab.click(css("{group} button", showing: option))
    wait(pause)
  }
}

fn billed_as_offered(company: Company, city_id: Str) -> List<Usd> {
  company.lock(city_id)
  company.manager.open_tab("/cities/{city_id}/rooms").click("Save rooms")
  company.bill(city_id)
  company.balances()
}

test "the last of three taps is shown and billed, on a slow or a dropped connection" {
  play(() => {
    (company, tulsa) = open_tulsa()
    tab = company.as("Ann").open_tab("/")
    (last, other, owed, others_owe) =
      each(("Share", "Private", Usd(240), Usd(240)), ("Private", "Share", Usd(400), Usd(200)))
    is_offline = each(false, true)
    tab.set_network(if is_offline { :offline } else { :late_request(2s) })
    tap_each(tab, ".picker", [last, other, last], if is_offline { 3s } else { 600ms })
    tab.set_network(:ok)
    wait(20s)
    expect tab.texts(css(".picker [aria-pressed=true] b")) == [last]
    expect billed_as_offered(company, tulsa)
      == [owed, others_owe, others_owe, others_owe, others_owe]
  })
}

test "the last of three taps is the usual choice" {
  play(() => {
    ann = open_tulsa().0.as("Ann")
    tab = ann.open_tab("/account")
    tab.set_network(:late_request(2s))
    tap_each(tab, ".segmented", ["Share", "Private", "Share"], 600ms)
    wait(20s)
    expect tab.texts(css(".segmented [aria-pressed=true]")) == ["Share"]
    expect ann.send(Server.choices.usual()) == :sharing
  })
}

test "three quick presses of Down in the roommate picker ask for the third person" {
  play(() => {
    (company, _) = open_tulsa()
    tab = company.as("Ann").open_tab("/account")
    tab.set_network(:late_request(300ms))
    for _ in 0..3 { tab.press_in("Roommate", "down") }
    wait(20s)
    expect tab.value("Roommate") == company.id("Di")
    expect company.as("Ann").send(Server.requests.mine()) == company.id("Di")
  })
}
