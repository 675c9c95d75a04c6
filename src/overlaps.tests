import test_tabs { css }
import server/scenarios
import ./cities
import ./helpers/company { company_of, stay_in }
import ./helpers/tulsa { open_tulsa, tulsa_stay }
import ./main { play }

with scenarios

test "a manager is warned of shared nights on a city's screen, and before billing it"
    with test_tabs {
  play(() => {
    (company, tulsa) = open_tulsa()
    _ = company.add(stay_in("Boise", "2027-02-05", nights: 2))
    omaha = company.add(stay_in("Omaha", "2027-02-04", nights: 2))
    tab = company.manager.open_tab("/cities/{tulsa}")
    expect tab.texts(css(".alert")) == ["This stay shares nights with Omaha (1 night)."]

    company.lock(omaha)
    company.room(omaha, ["Ann", "Bo Cy", "Di Ed"])
    tab.visit("/cities/{omaha}")
    warning = "This stay shares nights with Tulsa (1 night) and Boise (1 night)."
    expect tab.texts(css(".alert")) == [warning]
    tab.click("Bill the cast")
    expect tab.has_text(css("dialog"), "$600.00 will be added to the bills of 5 people. {warning}")
    tab.click("Bill")
    expect tab.is_visible("Billed") and tab.texts(css(".alert")) == [warning]
    expect company.as("Ann").open_tab("/cities/{omaha}").count(css(".alert")) == 0
  })
}

test "a city that's entered twice warns of its twin, until that's deleted" with test_tabs {
  play(() => {
    company = company_of([])
    (omaha, twin) = (company.add(stay_in("Omaha")), company.add(stay_in("Omaha")))
    tab = company.manager.open_tab("/cities/{omaha}")
    expect tab.texts(css(".alert")) == ["This stay shares nights with Omaha (3 nights)."]
    company.manager.send(Server.cities.delete(twin, company.revision(twin)))
    test_tabs.wait(15s)
    expect tab.count(css(".alert")) == 0
  })
}

test "a canceled city overlaps nothing, until rooms are saved there again" with test_tabs {
  play(() => {
    company = company_of(["Ann", "Bo"])
    tulsa = company.add(tulsa_stay())
    company.lock(tulsa)
    company.room(tulsa, ["Ann Bo"])
    company.bill(tulsa)
    omaha = company.add(stay_in("Omaha", "2027-02-04", nights: 2))
    company.manager.send(Server.cities.reopen(tulsa, company.revision(tulsa)))
    tab = company.manager.open_tab("/cities/{omaha}")
    warning = "This stay shares nights with Tulsa (1 night)."
    expect tab.texts(css(".alert")) == [warning]

    company.room(tulsa, [])
    for id in [copy tulsa, copy omaha] {
      tab.visit("/cities/{id}")
      expect tab.count(css(".alert")) == 0
    }

    company.room(tulsa, ["Ann Bo"])
    tab.reload()
    expect tab.texts(css(".alert")) == [warning]
  })
}

// With few days to choose from, stays often touch, nest or begin together. They cross a leap day.
type Offset = Int where 0 <= it <= 5
type Length = Int where 1 <= it <= 4
data Span { start: Offset, nights: Length }

const days: List<Text> = [
  "2028-02-26", "2028-02-27", "2028-02-28", "2028-02-29", "2028-03-01", "2028-03-02",
]

fn Span.slept(self) -> List<Int> { List.filled_by(@nights, night => @start + night) }

test "the warning names just the cities that share a night, in check-in order" (
  own: Span,
  others: (Span, Span, Span),
) with test_tabs {
  set_time_limit(2m)
  play(() => {
    company = company_of([])
    reno = company.add(stay_in("Reno", days[own.start], nights: own.nights))
    spans = [others.0, others.1, others.2]
    var expected = List<(Int, Text)>()
    for at, span in spans {
      _ = company.add(stay_in("City {at}", days[span.start], nights: span.nights))
      count = span.slept().count(night => own.slept().has(night))
      if count > 0 {
        expected.push((span.start, "{at} ({count.with_noun("night", "nights")})"))
      }
    }

    warning = company.manager.open_tab("/cities/{reno}").texts(css(".alert")).join("")
    named = warning.split_text("City ").list()[1..].map(part => "{part.cut(')').0})")
    expect named == expected.sorted().map(it => it.1)
    expect warning.is_empty() == expected.is_empty()
  })
}
