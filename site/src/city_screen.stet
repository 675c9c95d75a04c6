// One city: who asked for what, who sleeps where, and what a manager can do next.
import icons { Icon }
import ../../share/choice { Choice }
import ../../src/account
import ../../src/tour { CityPage }
import ./choice_picker { ChoiceIcon, ChoicePicker }
import ./city_actions { CityActions }
import ./city_history { CityHistory }
import ./layout { PersonName, Shell }
import ./room_cards { RoomCards }
import ./split_summary { LoneSharerWarning, SplitSummary }
import ./spreadsheet
import ./ticket { StageBadge }
import ./words

view CityScreen(id: Text) at "/cities/{id}" in Shell {
  live page = await Server.tour.city(id)
  live is_manager = await Server.account.is_manager()
  live city = @page.city
  live stay = @city.stay

  <title>{@stay.city}</title>
  <header>
    <hgroup>
      <div class="row"><h1>{@stay.city}</h1><StageBadge city={@city}/></div>
      <p>"{words.dates(@stay)} · {words.nights(@stay.nights)} · {words.hotel_and_price(@stay)}"</p>
    </hgroup>
    if @is_manager { <CityActions page={@page}/> }
  </header>
  if @is_manager and words.overlap_warning(@page.overlaps) is some(warning) {
    <p class="alert warning">{warning}</p>
  }
  if @city.stage == :open and @city.my_choice is not none {
    <section class="my-choice">
      <h2>"Your bed, per night"</h2>
      <ChoicePicker city={@city}/>
    </section>
  }
  if @city.my_bed is some(bed) {
    <p class="callout my-bed">
      <Icon name={icons.key_round}/>
      <span>
        <b>"{words.bed(bed)}. "</b>
        "Your dates are {words.own_dates(bed.dates, @stay)}. "
        "You pay {words.nightly(bed.nightly)} a night, which is {words.dollars(bed.amount)} for the stay."
      </span>
    </p>
  }
  if @city.has_rooms {
    <SplitSummary stay={@stay} list={@page.rooms}/>
    <section>
      <header>
        <h2>"Who sleeps where"</h2>
        if @is_manager {
          <button class="ghost small" on.click={download_rooming_list(@page)}>
            <Icon name={icons.download}/>"Download for the hotel"
          </button>
        }
      </header>
      <RoomCards stay={@stay} list={@page.rooms} names={@page.names}/>
    </section>
  } else {
    <section>
      <h2>"Who asked for what"</h2>
      <Forecast page={@page}/>
      <div class="choice-groups">
        for choice in Choice.all key choice { <ChoiceGroup page={@page} choice={choice}/> }
      </div>
    </section>
  }
  <CityHistory events={@page.history}/>
}

// This leaves out what people pay, which is no business of the hotel's.
fn download_rooming_list(page: CityPage) {
  stay = page.city.stay
  var sheet: List<List<Text>> = [["Room", "Guest", "Check-in", "Check-out"]]
  for at, room in page.rooms {
    // Only this column says who shares, so a room with no number yet needs a name too.
    door: Text = if room.number == "" { "Unnumbered {at + 1}" } else { room.number }
    for guest in room.guests {
      (name, own) = (words.name(page.names, guest.id), guest.dates)
      sheet.push([door, name, "{own.arrival(stay)}", "{own.departure(stay)}"])
    }
  }

  spreadsheet.download("Rooms in {stay.city}", sheet)
}

view Forecast(page: CityPage) {
  live count = page.city.sharer_count

  if page.city.is_canceled {
    <p class="forecast muted">"This city is canceled, so nobody is charged for it."</p>
  } else if @count == 1 {
    <LoneSharerWarning/>
  } else if page.lucky_next is some(id) {
    <p class="forecast callout">
      <Icon name={icons.star}/>
      <span>
        "{@count} sharers, so there's a lucky room. As things stand, it's "
        <b>{words.name(page.names, id)}</b>
        "'s turn."
      </span>
    </p>
  } else if @count > 0 {
    <p class="forecast muted">"{@count} sharers, so everyone has a roommate."</p>
  }
}

view ChoiceGroup(page: CityPage, choice: Choice) {
  live ids = page.choices.keys().filter(id => page.choices.get(id) == choice)

  <div class="card stack" aria-label={words.choice_name(choice)} role="group">
    <h3 class="row">
      <ChoiceIcon choice={choice}/>{words.choice_name(choice)}
      <span class="badge end">"{@ids.size}"</span>
    </h3>
    if @ids.is_empty() { <p class="muted">"Nobody"</p> }
    <ul class="names">
      for id in @ids.sorted_by(id => words.name(page.names, id)) key id {
        <li class="row">
          <PersonName name={words.name(page.names, id)}/>
          if page.unanswered.has(id) { <small class="muted end">"no answer"</small> }
        </li>
      }
    </ul>
  </div>
}
