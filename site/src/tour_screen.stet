// The first screen, which lists the tour's cities.
import icons { Icon }
import ../../src/account
import ../../src/tour { ListedCity }
import ./layout { Shell }
import ./stay_form { NewCityDialog }
import ./words

view TourScreen() at "/" in Shell {
  live cities = await Server.tour.cities()
  live is_manager = await Server.account.is_manager()
  var is_adding = false

  <header>
    <h1>"The tour"</h1>
    if @is_manager {
      <button class="primary" on.click={@is_adding = true}>
        <Icon name={icons.plus}/>"Add a city"
      </button>
    }
  </header>
  if @cities.is_empty() { <p class="empty">"No cities have been announced yet."</p> }
  <ol class="tickets">
    for city in @cities { <Ticket city={city}/> }
  </ol>
  if @is_adding { <NewCityDialog on.close={@is_adding = false}/> }
}

view Ticket(city: ListedCity) {
  live stay = city.stay

  <li class="ticket">
    <h3>{@stay.city}</h3>
    <p class="when">"{words.dates(@stay)} · {words.nights(@stay.nights)}"</p>
    <p class="where">"{words.dollars(@stay.price)} a room"</p>
  </li>
}
