// One city in the tour's list, drawn as a theater ticket whose stub has the date.
import icons { Icon }
import locale
import ../../src/tour { ListedCity }
import ./choice_picker { ChoicePicker }
import ./words

pub view Ticket(city: ListedCity) {
  live stay = city.stay

  <li class="ticket">
    <div class="stub" aria-hidden="true">
      <span>{locale.date(@stay.check_in, :short_month)}</span>
      <b>"{@stay.check_in.day}"</b>
    </div>
    <div class="about">
      <div class="row">
        <h3><a href="/cities/{city.id}">{@stay.city}</a></h3>
        <StageBadge city={city}/>
      </div>
      <p class="when">"{words.dates(@stay)} · {words.nights(@stay.nights)}"</p>
      <p class="where">{words.hotel_and_price(@stay)}</p>
    </div>
    if city.stage == :open and city.my_choice is not none {
      <div class="mine">
        <ChoicePicker city={city}/>
        <small class="muted">
          if city.have_answered {
            "Per night. You can change it until the lock."
          } else {
            "Per night. You haven't answered, so this is your usual."
          }
        </small>
      </div>
    } else {
      <Outcome city={city}/>
    }
  </li>
}

// Says where the viewer sleeps, or else how far the city has got.
view Outcome(city: ListedCity) {
  <p class="outcome">
    if city.my_bed is some(bed) {
      <b>
        {words.bed(bed)}
        if bed.room_number != "" { " · {words.room_name(bed.room_number)}" }
      </b>
      if bed.dates.has_own_date() { <span>{words.own_dates(bed.dates, city.stay)}</span> }
      <span class="muted">
        "{words.nightly(bed.nightly)} a night, {words.dollars(bed.amount)} in all"
      </span>
    } else if city.my_choice is some(choice) {
      if city.has_rooms or city.is_canceled or choice == :no_bed {
        <b>"Not at the hotel"</b><span class="muted">"No charge"</span>
      } else {
        <b>{words.choice_name(choice)}</b><span class="muted">"Rooms to come"</span>
      }
    } else {
      <b>"{city.sharer_count} sharing, {city.private_count} private"</b>
    }
  </p>
}

pub view StageBadge(city: ListedCity) {
  match city.stage {
    :open => <span class="badge success">"Choices open"</span>
    :locked => <span class="badge"><Icon name={icons.lock}/>"Locked"</span>
    :billed => <span class="badge"><Icon name={icons.check}/>"Billed"</span>
  }
}
