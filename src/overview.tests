import test_tabs { css }
import server/scenarios
import ./helpers/company { company_of, paying, play_three_cities, stay_in }
import ./main { play }

with scenarios, test_tabs

test "a performer's first screen has their balance, their place and what's left to answer" {
  play(() => {
    company = company_of(["ann", "bo", "cy"])
    _ = play_three_cities(company)
    company.manager.send(paying(company.id("ann"), 100.00))
    _ = company.add(stay_in("Boise"))
    company.choose("ann", company.add(stay_in("Fargo")), :sharing)

    figures = css(".overview dt + dd")
    expect company.as("ann").open_tab("/").texts(figures) == ["$399.99", "No. 3 in line", "1 city"]
    expect company.as("bo").open_tab("/").texts(figures) == ["$350.01", "You're next", "2 cities"]
    expect company.manager.open_tab("/").count(figures) == 0
  })
}

test "a manager is reminded of each city's next job, once it's due" {
  play(() => {
    company = company_of(["ann", "bo"])
    for (city, check_in) in [("Reno", "2027-02-26"), ("Tulsa", "2027-02-27")] {
      id = company.add(stay_in(city, check_in))
      company.lock(id)
      company.room(id, ["ann bo"])
    }

    company.lock(company.add(stay_in("Omaha", "2027-03-09")))
    _ = company.add(stay_in("Boise", "2027-03-15"))
    _ = company.add(stay_in("Fargo", "2027-03-16"))
    expect company.manager.open_tab("/").texts(css(".to-do a"))
      == ["Bill Reno", "Assign rooms in Omaha", "Lock Boise"]
    expect company.as("ann").open_tab("/").count(css(".to-do")) == 0
  })
}
