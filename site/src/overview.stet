// What's at the top of the first screen: where a performer stands, and what a manager has to do.
import icons { Icon }
import time
import ../../src/bills { Totals }
import ../../src/tour { ListedCity }
import ./calendar
import ./words

pub view MyStanding(totals: Totals, place_in_line: Int, cities: List<ListedCity>) {
  live unanswered = cities.count(city => city.stage == :open and not city.have_answered)

  <dl class="stats overview">
    <div>
      <dt>"Your balance"</dt>
      <dd>{words.balance(totals.balance)}</dd>
      <dd><a href="/my-bill">"See your bill"</a></dd>
    </div>
    <div>
      <dt>"Lucky room"</dt>
      <dd>
        if place_in_line == 1 { "You're next" } else { "No. {place_in_line} in line" }
      </dd>
      <dd><a href="/lucky">"See the line"</a></dd>
    </div>
    <div>
      <dt>"Left to answer"</dt>
      <dd>
        if @unanswered == 0 { "None" } else { "{@unanswered.with_noun("city", "cities")}" }
      </dd>
      <dd><a href="/account">"Set your usual"</a></dd>
    </div>
  </dl>
}

pub view ToDo(cities: List<ListedCity>) {
  live waiting = cities.filter(city => next_job(city, calendar.today) is not none)

  if @waiting.is_empty() { return }
  <nav class="to-do" aria-label="To do">
    <b>"To do"</b>
    for city in @waiting {
      <a class="button small" href="/cities/{city.id}">
        {next_job(city, calendar.today) else ""}<Icon name={icons.arrow_right}/>
      </a>
    }
  </nav>
}

// A manager is reminded to lock a city this long before the company arrives.
const days_of_notice = 14

fn next_job(city: ListedCity, today: time.Date) -> Text? {
  if city.is_canceled { return none }
  name = city.stay.city
  match city.stage {
    :open if time.days_between(today, city.stay.check_in) <= days_of_notice => "Lock {name}"
    :locked if not city.has_rooms and city.sharer_count + city.private_count > 0 =>
      "Assign rooms in {name}"
    :locked if city.has_rooms and city.stay.check_out() <= today => "Bill {name}"
    else => none
  }
}
