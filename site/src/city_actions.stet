// A manager's buttons for a city. The main one is always the next thing to do.
import calls
import icons { Icon }
import router
import widgets/dialog
import widgets/menus
import ../../src/cities
import ../../src/tour { CityPage }
import ./stay_form { EditCityDialog }

pub view CityActions(page: CityPage) {
  live city = page.city
  live deleting = calls.deciding_on(@city.stage)
  var is_editing = false

  action delete() {
    skip if running

    detail = "Everyone's choices and rooms there will be lost."
    question = "Delete {@city.stay.city}?"
    if await dialog.confirm(question, detail, accept: "Delete", is_destructive: true) {
      await Server.cities.delete(@city.id, @deleting.seen)
      router.push("/")
    }
  }

  <div class="row">
    if @city.stage == :open { <LockButton page={page}/> }
    if @city.stage == :locked {
      <a class="button" class.primary={not @city.has_rooms} href="/cities/{@city.id}/rooms">
        <Icon name={icons.bed_double}/>
        if @city.has_rooms { "Edit rooms" } else { "Assign rooms" }
      </a>
    }
    <menus.Menu class="icon" aria-label="More for {@city.stay.city}">
      view label() { <Icon name={icons.ellipsis}/> }
      <menus.MenuItem on.click={@is_editing = true}>"Edit price or dates"</menus.MenuItem>
      <menus.MenuItem on.click={delete()}>"Delete this city"</menus.MenuItem>
    </menus.Menu>
  </div>
  if @is_editing {
    <EditCityDialog city={@city} on.close={@is_editing = false}/>
  }
}

view LockButton(page: CityPage) {
  fn lock() {
    city = copy page.city

    // allow(unchecked-edit): Choices keep coming in, so the lock goes by those in the question.
    seen = calls.Seen.of(page.choices)
    counts = "{city.sharer_count} sharing and {city.private_count} private."
    silent = if page.unanswered.is_empty() {
      ""
    } else {
      " {page.unanswered.size} who didn't answer will get their usual choice."
    }

    detail = "{counts}{silent} Nobody can change after this, and it can't be unlocked."
    if await dialog.confirm("Lock {city.stay.city}?", detail, accept: "Lock") {
      await Server.cities.lock(city.id, seen)
    }
  }

  <button class="primary" on.click={await lock()}><Icon name={icons.lock}/>"Lock choices"</button>
}
