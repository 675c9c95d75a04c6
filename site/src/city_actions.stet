// A manager's buttons for a city. The main one is always the next thing to do.
import calls
import icons { Icon }
import router
import widgets/dialog
import widgets/menus
import ../../share/rooms
import ../../share/split
import ../../src/cities
import ../../src/tour { CityPage }
import ./stay_form { EditCityDialog }
import ./words

pub view CityActions(page: CityPage) {
  live city = page.city
  live decision = calls.deciding_on(page.revision)
  var is_editing = false

  fn bill() {
    total = words.dollars(split.hotel_bill(@city.stay, page.rooms))
    guests = rooms.everyone(page.rooms).size.with_noun("person", "people")
    var detail = "{total} will be added to the bills of {guests}."
    if words.overlap_warning(page.overlaps) is some(warning) { detail.add(" {warning}") }
    if await dialog.confirm("Bill {@city.stay.city}?", detail, accept: "Bill") {
      await Server.cities.bill(@city.id, @decision.seen)
    }
  }

  fn reopen() {
    detail = "It comes off everyone's bill until you bill it again. Choices stay locked. To cancel it, save it with nobody in a room."
    if await dialog.confirm("Reopen {@city.stay.city}?", detail, accept: "Reopen") {
      await Server.cities.reopen(@city.id, @decision.seen)
    }
  }

  fn delete() {
    (question, detail) = ("Delete {@city.stay.city}?", "Its choices and rooms will be lost.")
    if await dialog.confirm(question, detail, accept: "Delete", is_destructive: true) {
      await Server.cities.delete(@city.id, @decision.seen)
      router.push("/")
    }
  }

  <div class="row">
    match @city.stage {
      :open => <LockButton page={page}/>
      :locked => {
        <a class="button" class.primary={not @city.has_rooms} href="/cities/{@city.id}/rooms">
          <Icon name={icons.bed_double}/>
          if @city.has_rooms { "Edit rooms" } else { "Assign rooms" }
        </a>
        if @city.has_rooms {
          <button class="primary" on.click={await bill()}>
            <Icon name={icons.receipt}/>"Bill the cast"
          </button>
        }
      }
      :billed => <button on.click={await reopen()}>"Reopen to correct"</button>
    }
    if @city.stage != :billed {
      <menus.Menu class="icon" aria-label="More for {@city.stay.city}">
        view label() { <Icon name={icons.ellipsis}/> }
        <menus.MenuItem on.click={@is_editing = true}>"Edit price or dates"</menus.MenuItem>
        if not @city.was_billed {
          <menus.MenuItem on.click={await delete()}>"Delete this city"</menus.MenuItem>
        }
      </menus.Menu>
    }
  </div>
  if @is_editing {
    <EditCityDialog city={@city} on.close={@is_editing = false}/>
  }
}

view LockButton(page: CityPage) {
  fn lock() {
    city = copy page.city

    // allow(unchecked-edit): Choices keep coming in, so the lock goes by those in the question.
    seen = calls.Seen.of(page.choices)
    counts = "{city.sharer_count} sharing and {city.private_count} private."
    silent = if page.unanswered.is_empty() {
      ""
    } else {
      " {page.unanswered.size} who didn't answer will get their usual choice."
    }

    detail = "{counts}{silent} Nobody can change after this, and it can't be unlocked."
    if await dialog.confirm("Lock {city.stay.city}?", detail, accept: "Lock") {
      await Server.cities.lock(city.id, seen)
    }
  }

  <button class="primary" on.click={await lock()}><Icon name={icons.lock}/>"Lock choices"</button>
}
