// Helpers that open, read and change the board on which a manager enters a city's rooms.
import test_tabs { BrowserTab, css }
import ./company { Company }

pub fn open_board(company: Company, city_id: Str) -> BrowserTab {
  company.manager.open_tab("/cities/{city_id}/rooms")
}

// ## Reading it

// Each text has the names of those in one room that's in use.
pub fn board(tab: BrowserTab) -> List<Text> {
  List
    .filled_by(tab.count(css(".door input")), at => in_room(tab, "Room {at + 1}").join(" "))
    .filter(names => names != "")
}

pub fn in_room(tab: BrowserTab, label: Str) -> List<Text> {
  tab.texts(css("[aria-label='{label}'] .name"))
}

pub fn numbers(tab: BrowserTab) -> List<Text> {
  List.filled_by(tab.count(css(".door input")), at => tab.value("Number of room {at + 1}"))
}

pub fn marked_off_tour(tab: BrowserTab) -> List<Text> {
  tab.texts(css(".guest"))
    .filter(it => it.contains("Off tour"))
    .map(it => { Text(it.cut_text("Off tour").0.trim()) })
}

pub fn warnings(tab: BrowserTab) -> List<Text> { tab.texts(css(".save-bar .alert")) }

pub fn hotel_bill(tab: BrowserTab) -> Text { tab.texts(css(".split-summary dd"))[4] }

// ## Changing it

pub fn drag(tab: BrowserTab, name: Str, label: Str) {
  tab.drag(css(".guest .name", text: name), css(".beds[aria-label='{label}']"))
  test_tabs.wait(1s)
}

pub fn set_dates(tab: BrowserTab, name: Str, check_in: Str? = none, check_out: Str? = none) {
  tab.click("Part stay")
  tab.type("Guest", name)
  if check_in is some(day) { tab.type("Check-in", day) }
  if check_out is some(day) { tab.type("Check-out", day) }
  tab.click("Set dates")
}
