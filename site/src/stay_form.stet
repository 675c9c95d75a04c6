// The form in which a manager enters a city's hotel, dates and price.
import editing { Draft }
import widgets/dialog
import ../../share/stay { Stay }
import ../../src/cities
import ../../src/tour { ListedCity }
import ./layout { Field }

pub view NewCityDialog(on.close) {
  var draft = Draft<Stay>.blank()

  <dialog.Dialog aria-label="Add a city" on.close={on.close()}>
    <h2>"Add a city"</h2>
    <form
      edits={edit @draft}
      key={1}
      on.submit={
        _ = await Server.cities.add(form)
        on.close()
      }
    >
      <StayFields stay={edit @draft}/>
      <footer>
        <button type="button" on.click={on.close()}>"Cancel"</button>
        <button class="primary">"Add to the tour"</button>
      </footer>
    </form>
  </dialog.Dialog>
}

pub view EditCityDialog(city: ListedCity, on.close) {
  var draft = Draft.of(city.stay)

  <dialog.Dialog aria-label="Edit {city.stay.city}" on.close={on.close()}>
    <h2>"Edit {city.stay.city}"</h2>
    <form
      edits={edit @draft}
      key={city.id}
      on.submit={
        await Server.cities.update(city.id, form)
        on.close()
      }
    >
      <StayFields stay={edit @draft}/>
      <footer>
        <button type="button" on.click={on.close()}>"Cancel"</button>
        <button class="primary">"Save"</button>
      </footer>
    </form>
  </dialog.Dialog>
}

view StayFields(edit stay: Draft<Stay>) {
  <Field label="City" value={edit @stay.city} required autofocus autocomplete="off"/>
  <Field label="Hotel" value={edit @stay.hotel} autocomplete="off"/>
  <div class="field-pair">
    <Field label="Check-in" type="date" value={edit @stay.check_in} required/>
    <Field label="Nights" inputmode="numeric" value={edit @stay.nights} required/>
  </div>
  <Field label="Room price per night ($)" inputmode="decimal" value={edit @stay.price} required/>
  <p class="muted">"That's for one whole room, with taxes and fees."</p>
}
