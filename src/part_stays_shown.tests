// What the cast and the hotel see of part stays.
import test_tabs { css }
import server/scenarios
import ./helpers/company { Company }
import ./helpers/tulsa { locked_tulsa }
import ./main { play }

with scenarios, test_tabs

fn bill_line(company: Company, name: Str) -> Text {
  company.as(name).open_tab("/my-bill").texts(css(".charges td")).join(" | ")
}

test "the rooming list shows dates and nights alone, and marks only a turn as lucky" {
  play(() => {
    (company, tulsa) = locked_tulsa(rooms: ["Ann Bo:-2", "Cy Di"])
    tab = company.as("Bo").open_tab("/cities/{tulsa}")
    expect tab.texts(css(".own-nights")) == ["3 nights alone", "Feb 1 – Feb 2"]
    expect tab.texts(css(".lucky .door > *")) == ["Room 101", "Lucky room"]
    tab.visit("/lucky")
    expect tab.texts(css(".record .badge")) == ["1 turn, 3 nights"]

    company.room(tulsa, ["Ann Bo:-3", "Cy Di"])
    tab.reload()
    expect tab.texts(css(".record"))[3..] == ["Not yet", "No turn yet, 2 lucky nights"]
    tab.visit("/cities/{tulsa}")
    expect tab.texts(css(".room .nightly")) == ["$57.14", "$57.15", "$57.14–57.15", "$57.14"]
    expect tab.count(css(".room .badge")) == 0
  })
}

test "a bill's line has its guest's own check-in, nights and amount" {
  set_time_limit(2m)
  play(() => {
    (company, tulsa) = locked_tulsa(rooms: ["Ann Bo:-2", "Cy Di"])
    expect bill_line(company, "Ann")
      == "Tulsa | Feb 1, 2027 | Lucky room | Not yet | 4 | $61.53–61.54 | $246.14"
    expect bill_line(company, "Bo")
      == "Tulsa | Feb 1, 2027 | Shared | Not yet | 1 | $61.54 | $61.54"
    company.room(tulsa, ["Ann:-2 Bo:4-", "Cy Di"])
    company.bill(tulsa)
    expect bill_line(company, "Bo") == "Tulsa | Feb 4, 2027 | Alone | Billed | 1 | $60.00 | $60.00"
  })
}

test "a performer's own bed gives their dates, their amount and just those whom they share with" {
  play(() => {
    (company, tulsa) = locked_tulsa(rooms: ["Ann Bo:-3 Ed:3-", "Cy Di"])
    expect company.as("Ann").open_tab("/cities/{tulsa}").texts(css(".my-bed")) == [
      "Sharing with Bo and Ed. Your dates are Feb 1 – Feb 5. You pay $50.00 a night, which is $200.00 for the stay.",
    ]
    expect company.as("Ed").open_tab("/").texts(css(".outcome > *"))
      == ["Sharing with Ann · Room 101", "Feb 3 – Feb 5", "$50.00 a night, $100.00 in all"]
  })
}

test "the hotel's download has a row for each guest" {
  play(() => {
    (company, tulsa) = locked_tulsa(rooms: ["Ann Bo:-3 Ed:3-", "Cy Di"])
    tab = company.manager.open_tab("/cities/{tulsa}")
    tab.click("Download for the hotel")
    expect tab.downloads()[0].text().replace("\u{feff}", "").lines() == [
      "Room,Guest,Check-in,Check-out",
      "101,Ann,2027-02-01,2027-02-05",
      "101,Bo,2027-02-01,2027-02-03",
      "101,Ed,2027-02-03,2027-02-05",
      "102,Cy,2027-02-01,2027-02-05",
      "102,Di,2027-02-01,2027-02-05",
    ]
  })
}

test "the question before billing counts only occupied nights" {
  play(() => {
    (company, tulsa) = locked_tulsa(rooms: ["Ann:-2 Bo:4-", "Cy Di", "Ed:2-4"], private: "Ed")
    tab = company.manager.open_tab("/cities/{tulsa}")
    expect tab.texts(css(".own-nights"))
      == ["Feb 1 – Feb 2 · 1 night alone", "Feb 4 – Feb 5 · 1 night alone", "Feb 2 – Feb 4"]
    expect tab.texts(css(".split-summary dd"))[4] == "$800.00"
    tab.click("Bill the cast")
    expect tab.has_text(css("dialog"), "$800.00 will be added to the bills of 5 people.")
  })
}
