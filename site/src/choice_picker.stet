// The buttons with which a performer says what they want in a city, and what each would cost them.
import calls
import icons { Icon }
import ../../share/choice { Choice }
import ../../share/money { Usd }
import ../../share/split
import ../../src/choices
import ../../src/tour { ListedCity }
import ./words

pub view ChoicePicker(city: ListedCity) {
  live decision = calls.deciding_on(city.stay)

  // A button that awaited its save would drop a press meanwhile, which may be their last word.
  live chosen: Choice? = if Server.choices.choose.pending_for(city.id) is some(sent) {
    sent.choice
  } else {
    city.my_choice
  }

  <div class="picker" role="group" aria-label="Your bed in {city.stay.city}">
    for option in Choice.all key option {
      <button
        class="plain"
        aria-pressed={@chosen == option}
        on.click={Server.choices.choose(city.id, @decision.seen, option)}
      >
        <b><ChoiceIcon choice={option}/>{words.choice_name(option)}</b>
        " "  // A refusal quotes the button's text.
        <small>
          match option {
            :sharing => "about {words.dollars(nightly_estimate(city, option))}"
            :private_room => "{words.dollars(nightly_estimate(city, option))}"
            :no_bed => "no charge"
          }
        </small>
      </button>
    }
  </div>
}

pub view ChoiceIcon(choice: Choice) {
  match choice {
    :sharing => <Icon name={icons.users}/>
    :private_room => <Icon name={icons.key_round}/>
    :no_bed => <Icon name={icons.house}/>
  }
}

// What a night would cost the viewer if they chose `option`, and nobody else changed their mind.
pub fn nightly_estimate(city: ListedCity, option: Choice) -> Usd {
  sharers_with_me = city.sharer_count + if city.my_choice == :sharing { 0 } else { 1 }
  match option {
    :sharing => split.sharing_estimate(city.stay.price, sharers_with_me)
    :private_room => city.stay.price
    :no_bed => 0
  }
}
