// The tour as the whole company sees it.
import server/backend { User }
import ../share/choice { Choice, Choices }
import ../share/stay { Stay }
import ./access
import ./account
import ./state { City, State }

pub data ListedCity {
  key id: Text,
  stay: Stay,
  stage: state.Stage,
  sharer_count: Int,
  private_count: Int,
  my_choice: Choice?,  // This is none for someone who isn't traveling there.
  have_answered: Bool,
}

pub data CityPage {
  city: ListedCity,
  choices: Choices,
  unanswered: List<Text>,  // Those who get their usual choice, since they haven't answered.
  names: Map<Text, Text>,  // by id
  history: List<ShownEvent>,
}

pub type Deed = state.Deed
pub data ShownEvent { deed: Deed, by: Text, at: Moment }

export query cities(user: User, db: State) -> List<ListedCity> {
  access.tour(db).map(((id, city)) => listed(db, user, id, city))
}

export query city(user: User, db: State, id: Text) -> CityPage {
  found = access.city(db, id)
  choices = db.choices_in(id, found)
  CityPage {
    city: listed(db, user, id, found),
    choices,
    unanswered: choices.keys().filter(person => not db.answers.has((id, person))),
    names: Map.of(choices.keys(), person => (person, account.name_of(db, person))),
    history: found.history.map(event => ShownEvent {
      deed: event.deed,
      by: account.name_of(db, event.by),
      at: event.at,
    }),
  }
}

fn listed(db: State, user: User, id: Str, city: City) -> ListedCity {
  choices = db.choices_in(id, city)
  ListedCity {
    id,
    stay: city.stay,
    stage: city.stage,
    sharer_count: choices.count((_, choice) => choice == :sharing),
    private_count: choices.count((_, choice) => choice == :private_room),
    my_choice: choices.get(user.id),
    have_answered: db.answers.has((id, user.id)),
  }
}
