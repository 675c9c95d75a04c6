// Follows the example in README.md, step by step. Change the two together.
import test_tabs { css, open_tab }
import server/scenarios { checkpoint }
import ./account { mailed_code, sign_in_by_form }
import ./helpers/board { board }
import ./main { play }

test "a manager bills their first city" with scenarios, test_tabs {
  set_time_limit(2m)
  play(() => {
    (office, since) = (open_tab("/"), checkpoint())
    sign_in_by_form(office, "admin", "a-password")
    office.click("People")
    for name in ["Ann", "Bo", "Cy", "Di"] {
      office.click("Invite someone")
      office.type("Their name", name)
      office.type("Their email", "{name.lower_ascii()}@example.com")
      office.click("Invite")
    }

    test_tabs.wait(1m)  // Until then, the invitations' toasts cover "Save rooms".
    office.click("Tour")
    office.click("Add a city")
    office.type("City", "Tulsa")
    office.type("Check-in", "2027-02-01")
    office.type("Nights", "4")
    office.type("Room price per night ($)", "120")
    office.click("Add to the tour")

    dis_tab = open_tab("/reset#{mailed_code("di", since)}", browser: "private")
    dis_tab.type("Password", "another-password")
    dis_tab.click("Set password")
    dis_tab.click("Sign in with it")
    sign_in_by_form(dis_tab, "di", "another-password")
    dis_tab.click(css(".picker button", showing: "Private"))

    for target in ["Tulsa", "Lock choices", "Lock", "Assign rooms"] { office.click(target) }
    expect board(office) == ["Ann", "Bo Cy", "Di"]
    office.click("Save rooms")
    expect office.texts(css(".room .nightly")) == ["$80.00", "$80.00", "$80.00", "$120.00"]
    for target in ["Bill the cast", "Bill", "All bills"] { office.click(target) }
    expect office.texts(css("tbody .name")) == ["Ann", "Bo", "Cy", "Di"]
    expect office.texts(css("tbody td:nth-child(2)"))
      == ["$320.00", "$320.00", "$320.00", "$480.00"]
    expect office.is_visible("$1,440.00")

    dis_tab.click("My bill")
    expect dis_tab.texts(css(".charges .amount")) == ["$480.00"]
    office.click("Lucky room")
    expect office.texts(css(".marquee h2")) == ["Bo"]
  })
}
