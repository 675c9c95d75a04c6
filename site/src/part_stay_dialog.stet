// Where a manager gives a guest on the board their own check-in and check-out.
import calls
import time
import widgets/dialog
import ../../share/dates { Dates }
import ../../share/plan { PartStays, Problem }
import ../../share/rooms { Guest }
import ../../src/rooming { Sheet }
import ./layout { Field }
import ./words

// `placed` has those who are in a room, and `first` is the one that it opens at.
pub view PartStayDialog(
  first: Text,
  placed: List<Text>,
  part_stays: PartStays,
  sheet: Sheet,
  on.set: Guest,
  on.close,
) {
  var id = first
  live own = plan.dates_of(@id, part_stays)
  live stay = sheet.stay

  fn set(check_in: time.Date, check_out: time.Date) {
    typed = Dates { check_in, check_out }
    if not typed.fit(@stay) {
      fail calls.invalid(Problem.bad_dates(@id).explain(sheet.names))
    }

    on.set(Guest { id: @id, dates: typed.tied_to(@stay) })
  }

  <dialog.Dialog aria-label="Set a part stay" on.close={on.close()}>
    <h2>"Set a part stay"</h2>
    <p class="muted">"{@stay.city} · {words.dates(@stay)}"</p>
    // allow(unchecked-edit): This only changes the board, which is checked when it's saved.
    <form data-never-store="" on.submit={set(form)}>
      <label>
        "Guest"
        <select value={edit @id}>
          for person in placed key person {
            <option value={person}>{words.name(sheet.names, person)}</option>
          }
        </select>
      </label>
      <div class="field-pair even" key={@id}>
        <Field label="Check-in" name="check_in" type="date" value="{@own.arrival(@stay)}" required/>
        <Field
          label="Check-out"
          name="check_out"
          type="date"
          value="{@own.departure(@stay)}"
          required
        />
      </div>
      <footer>
        if @own.has_own_date() {
          <button type="button" class="ghost" on.click={on.set(Guest { id: @id })}>
            "Whole stay"
          </button>
        }
        <button type="button" on.click={on.close()}>"Cancel"</button>
        <button class="primary">"Set dates"</button>
      </footer>
    </form>
  </dialog.Dialog>
}
