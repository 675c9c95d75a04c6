import test_tabs { css }
import server/scenarios
import ./choices
import ./helpers/company { Company, company_of, stay_in }
import ./main { play }

with scenarios

fn names_in_line(company: Company) -> List<Text> {
  company.manager.send(Server.luck.line()).map(it => it.name)
}

test "the line goes by turns, then nights, then the longest wait, and then joining" with test_tabs {
  play(() => {
    company = company_of(["flo", "ed", "di", "cy", "bo", "ann"])
    company.play_city(stay_in("Reno", "2027-01-04", nights: 1), ["ann", "ed flo"])
    company.play_city(stay_in("Boise", "2027-01-05", nights: 1), ["ann", "ed flo"])
    company.play_city(stay_in("Tulsa", "2027-01-11", nights: 7), ["bo", "ed flo"])
    company.play_city(stay_in("Omaha", "2027-02-08", nights: 3), ["cy", "ed flo"])
    company.play_city(stay_in("Fargo", "2027-02-01", nights: 3), ["di", "ed flo"])

    tab = company.as("bo").open_tab("/lucky")
    expect tab.texts(css(".marquee h2")) == ["flo"]
    expect tab.texts(css(".line .name")) == ["flo", "ed", "di", "cy", "bo", "ann"]
    expect tab.texts(css(".record > :first-child")) == [
      "Not yet", "Not yet", "1 turn, 3 nights", "1 turn, 3 nights", "1 turn, 7 nights",
      "2 turns, 2 nights",
    ]
    expect tab.texts(css(".record small")) == ["Fargo", "Omaha", "Tulsa", "Reno, Boise"]
  })
}

test "a room that someone paid for in full doesn't use up their turn" {
  play(() => {
    company = company_of(["ann", "bo", "cy", "di"])
    company.play_city(stay_in("Reno"), ["ann"])
    company.as("bo").send(Server.choices.set_usual(:private_room))
    company.play_city(stay_in("Tulsa"), ["bo", "cy di"])
    expect company.manager.send(Server.luck.line()).map(it => it.turns) == [0, 0, 0, 0]
  })
}

test "correcting a rooming list gives the turn back" {
  play(() => {
    company = company_of(["ann", "bo", "cy"])
    reno = company.add(stay_in("Reno"))
    company.lock(reno)
    company.room(reno, ["ann", "bo cy"])
    expect names_in_line(company) == ["bo", "cy", "ann"]
    company.room(reno, ["bo", "ann cy"])
    expect names_in_line(company) == ["ann", "cy", "bo"]
  })
}

test "a city names the first of its sharers in line, and only if they're an odd number"
    with test_tabs {
  play(() => {
    company = company_of(["ann", "bo", "cy", "di"])
    company.play_city(stay_in("Reno", "2027-02-01"), ["bo", "cy di"])
    denver = company.add(stay_in("Denver"))
    tab = company.as("di").open_tab("/cities/{denver}")
    expect tab.texts(css(".forecast")) == ["4 sharers, so everyone has a roommate."]

    // Ann is first in line but isn't sharing, and Bo has just had a turn.
    company.choose("ann", denver, :private_room)
    tab.reload()
    expect tab.texts(css(".forecast"))
      == ["3 sharers, so there's a lucky room. As things stand, it's cy's turn."]
  })
}
