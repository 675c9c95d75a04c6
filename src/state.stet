// What the server saves. Rows are held in memory, and each change is synced to a log on disk before
// the reply is sent. rules.stet has the rules that every change follows.
part rules

import server/members { Members }
import server/private_rows { Private }
import server/saved_state
import server/store
import ../share/choice { Choice, Choices }
import ../share/counting
import ../share/plan
import ../share/rooms { Room }
import ../share/stay { Stay }
import ../share/transfer { Transfer }
import ./naming
import ./roles { Role }

// A form shows the message that follows each `where`.
pub type UserName = Text
  where not it.is_blank() and it.char_count() <= 100, "Enter a name of up to 100 characters."

// What an admin from the server's settings is called, until they change it.
pub const first_admin_name: UserName = "Admin"

pub type Stage = open | locked | billed

// `choices` is filled in by the lock. Until then, they're worked out from people's answers.
// `off_tour` lists those in it who weren't on tour at the lock. They aren't expected at the hotel,
// but their choice stands if they come back. Charges aren't saved, so they can't disagree with the
// rooms or the price.
pub data City {
  stay: Stay,
  stage: Stage = :open,
  choices: Choices = Map(),
  off_tour: List<Text> = [],
  rooms: List<Room> = [],
  history: List<Event> = [],
} where are_billable(@rooms, @choices, @stay)

// Nobody is charged twice or for a night outside the stay, people pay for privacy just if they
// asked for it, and no room is crowded.
fn are_billable(list: [Room], choices: Choices, stay: Stay) -> Bool {
  rooms.has_nobody_twice(list)
    and list.all(room => plan.honors(room, choices))
    and list.all(room => room.guests.all(it => it.dates.fit(stay)))
    and rooms.first_crowded_night(list, stay) is none
}

// The locked choices of those who were on tour at the lock.
pub fn City.cast_choices(self) -> Choices {
  claim every id: Text {
    result.get(id) == if @off_tour.has(id) { none } else { @choices.get(id) }
  }

  @choices.filter((id, _) => not @off_tour.has(id))
}

// This goes up with every change, so it tells whether a screen is out of date.
pub fn City.revision(self) -> Int { @history.size }

// Whether it's on the bills, or ever has been.
pub fn City.was_billed(self) -> Bool {
  @stage == :billed or @history.any(event => event.deed is :billed | :reopened)
}

// It was billed, and then saved with nobody in a room.
pub fn City.is_canceled(self) -> Bool { @was_billed() and @rooms.is_empty() }

// Returns the city with one more line in its history.
pub fn City.noting(take self, deed: Deed, tx: saved_state.Tx) -> City {
  @history.push(Event { deed, by: tx.user_id, at: tx.now })
  self
}

// Something that a manager did to a city.
pub data Event { deed: Deed, by: Text, at: Moment }
pub type Deed = added | edited(was: Stay) | locked | saved_rooms | billed | reopened

pub data Request { wanted_id: Text }

// `recorded_by` and `voided_by` are managers' ids.
pub data Payment { transfer: Transfer, recorded_by: Text, voided_by: Text? = none }

pub type State {
  // By user id. Show these to others, and not email addresses.
  pub names: store.Table<Text, UserName> = store.Table(),
  pub cast: store.Table<Text, Bool> = store.Table(),  // whether they're on tour, by user id
  pub cities: store.Table<Text, City> = store.Table(),  // by id
  pub answers: store.Table<(Text, Text), Choice> = store.Table(),  // by city id and user id
  pub usual_choices: store.Table<Text, Choice> = store.Table(),  // by user id
  pub requests: store.Table<Text, Private<Request>> = store.Table(),  // by user id

  // The key is the payer's id, and how many of theirs came before it.
  pub payments: store.Table<(Text, Int), Private<Payment>> = store.Table(),
}

pub State is store.Tables

pub const database = saved_state.Database<State>.new()

// Users sign in with an email address that they've shown is theirs. Their session is in a cookie.
pub const store_options: saved_state.Options = saved_state.Options {
  members: members.Options {
    token_transport: :cookie,
    names: :confirmed_emails,
    top_role: Role.admin.rank(),  // This lets one admin remove another who has left.
  },
}

pub fn State.is_touring(self, id: Str) -> Bool { @cast.get(id) == true }

pub fn State.touring(self) -> List<Text> {
  claim every id: Text { result.has(id) == (@cast.row(id) == true) }

  @cast.all().keys().filter(id => @is_touring(id))
}

pub fn State.off_tour(self) -> List<Text> {
  claim every id: Text {
    result.has(id) == (@names.row(id) is not none and @cast.row(id) != true)
  }

  @names.all().keys().filter(id => not @is_touring(id))
}

pub fn State.usual_choice(self, id: Str) -> Choice { @usual_choices.get(id) else :sharing }

// What someone has asked for in a city that's still open, whether or not they're on tour.
pub fn State.own_choice(self, city_id: Str, id: Str) -> Choice {
  claim result == (@answers.row((city_id, id)) else @usual_choices.row(id) else Choice.sharing)

  @answers.get((city_id, id)) else @usual_choice(id)
}

// What everyone on tour would be held to if this city were locked now.
pub fn State.current_choices(self, city_id: Str) -> Choices {
  // The rules and the code both call this, so only these claims would notice a mistake in it.
  claim every id: Text { result.has(id) == (@cast.row(id) == true) }
  claim every id, choice in result {
    choice == (@answers.row((city_id, id)) else @usual_choices.row(id) else Choice.sharing)
  }

  var choices = Choices()
  for id in @cast.all().keys() {
    if @is_touring(id) { choices[id] = @own_choice(city_id, id) }
  }

  choices
}

// The same for everyone in the company, on tour or not.
pub fn State.choices_to_lock(self, city_id: Str) -> Choices {
  claim every id: Text {
    result.has(id) == (@cast.row(id) == true or @names.row(id) is not none)
  }

  claim every id, choice in result { choice == @own_choice(city_id, id) }

  var choices = @current_choices(city_id)
  for id in @off_tour() { choices[id] = @own_choice(city_id, id) }
  choices
}

// The locked choices of those who are expected at the hotel. They were on tour at the lock, and are
// on tour now.
pub fn State.expected_in(self, city: City) -> Choices {
  claim every id: Text {
    result.get(id) == if @cast.row(id) == true { city.cast_choices().get(id) } else { none }
  }

  city.cast_choices().filter((id, _) => @is_touring(id))
}

pub fn State.choices_in(self, city_id: Str, city: City) -> Choices {
  if city.stage == :open { @current_choices(city_id) } else { @expected_in(city) }
}

// Those who were on tour at the lock or are now, and anyone else who has a room already.
// Withdrawing an invitation removes its account, after which that person gets no new bed.
pub spec fn State.may_have_bed(self, accounts: Members, city: City, id: Text) -> Bool {
  rooms.beds_of(city.rooms, id) > 0
    or (accounts.get(id) is not none and (city.cast_choices().has(id) or @cast.row(id) == true))
}

pub fn State.possible_guests(self, accounts: Members, city: City) -> List<Text> {
  claim every id: Text {
    result.count(it => it == id) == Int(@may_have_bed(accounts, city, id))
  }

  welcome = (city.cast_choices().keys() + @touring()).filter(id => accounts.get(id) is not none)
  counting.each_once(welcome + rooms.everyone(city.rooms))
}
