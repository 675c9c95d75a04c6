// The first screen, which lists the tour's cities.
import icons { Icon }
import ../../src/account
import ../../src/bills
import ../../src/luck
import ../../src/tour { ListedCity }
import ./calendar
import ./layout { Shell }
import ./overview { MyStanding, ToDo }
import ./stay_form { NewCityDialog }
import ./ticket { Ticket }

view TourScreen() at "/" in Shell {
  live cities = await Server.tour.cities()
  live is_manager = await Server.account.is_manager()
  live my_bill = await Server.bills.mine()
  live my_place = await Server.luck.my_place()
  live ahead = @cities.filter(city => city.stay.check_out() >= calendar.today)
  live played = @cities.filter(city => city.stay.check_out() < calendar.today).reversed()
  var is_adding = false

  <header>
    <h1>"The tour"</h1>
    if @is_manager {
      <button class="primary" on.click={@is_adding = true}>
        <Icon name={icons.plus}/>"Add a city"
      </button>
    }
  </header>
  if @my_place is some(place) {
    <MyStanding totals={@my_bill.totals} place_in_line={place} cities={@cities}/>
  }
  if @is_manager { <ToDo cities={@cities}/> }
  if @cities.is_empty() {
    <p class="empty">
      if @is_manager {
        "Add the tour's first city, and invite the cast from People."
      } else {
        "No cities have been announced yet."
      }
    </p>
  }
  <Tickets title="On the road" cities={@ahead}/>
  <Tickets title="Already played" cities={@played}/>
  if @is_adding { <NewCityDialog on.close={@is_adding = false}/> }
}

view Tickets(title: Str, cities: List<ListedCity>) {
  if cities.is_empty() { return }
  <section aria-label={title}>
    <h2>{title}</h2>
    <ol class="tickets">
      for city in cities { <Ticket city={city}/> }
    </ol>
  </section>
}
