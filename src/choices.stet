// A performer's own choices. Nobody can make one for somebody else.
import calls { Seen }
import server/backend { Tx, User }
import ../share/choice { Choice }
import ../share/stay { Stay }
import ./access
import ./state { State }

// `seen` is the stay that they were shown, so nobody takes on a price that they haven't read.
export mutation choose(
  edit db: State,
  edit tx: Tx,
  city_id: Text,
  seen: Seen<Stay>,
  choice: Choice,
) {
  claim succeeds
    == (old db.cities.row(city_id) is some(shown)
      and shown.stage == :open
      and shown.stay == seen.value
      and old db.cast.row(tx.user_id) == true)
  claim if succeeds { db.answers.row((city_id, tx.user_id)) == choice }
  claim db.answers.differs_only_at(old db.answers, (city_id, tx.user_id))

  city = access.city_to_choose_in(db, tx.user_id, city_id)
  seen.check_unchanged(city.stay)
  db.answers.put((city_id, tx.user_id), choice)
}

export query usual(user: User, db: State) -> Choice { db.usual_choice(user.id) }

// This applies to each open city that they haven't answered for.
export mutation set_usual(edit db: State, edit tx: Tx, choice: Choice) {
  db.usual_choices.put(tx.user_id, choice)
}
