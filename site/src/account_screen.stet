// A user's own account, and what they'd like when they haven't said otherwise.
import editing { Draft }
import ../../share/choice { Choice }
import ../../src/account
import ../../src/choices
import ../../src/requests
import ../../src/tour { Castmate }
import ./layout { Field, Shell }
import ./words

view AccountScreen() at "/account" in Shell {
  live name = await Server.account.my_name()
  live usual = await Server.choices.usual()
  live wanted_id = await Server.requests.mine()
  live castmates = await Server.tour.castmates()

  <title>"Your account"</title>
  <h1>"Your account"</h1>
  <div class="columns">
    <section>
      <h2>"Your rooms"</h2>
      <UsualChoice usual={@usual}/>
      <RoommateRequest wanted_id={@wanted_id} castmates={@castmates}/>
    </section>
    <section>
      <h2>"Your details"</h2>
      <NameForm name={@name}/>
      <PasswordForm/>
    </section>
  </div>
}

view UsualChoice(usual: Choice) {
  live chosen = Server.choices.set_usual.pending.last()?.args.choice else usual

  <div class="card stack">
    <b>"Your usual choice"</b>
    <div class="segmented" role="group" aria-label="Your usual choice">
      for option in Choice.all key option {
        <button aria-pressed={option == @chosen} on.click={Server.choices.set_usual(option)}>
          {words.choice_name(option)}
        </button>
      }
    </div>
    <p class="muted">"You get this in any city that's locked before you've answered."</p>
  </div>
}

view RoommateRequest(wanted_id: Text?, castmates: List<Castmate>) {
  live chosen_id = if Server.requests.set.pending.last() is some(sent) {
    sent.args.wanted_id
  } else {
    wanted_id
  }

  <div class="card stack">
    <label>
      "Roommate"
      <select
        value={@chosen_id else ""}
        on.change={Server.requests.set(if value == "" { none } else { value })}
      >
        <option value="">"Anyone"</option>
        for castmate in castmates { <option value={castmate.id}>{castmate.name}</option> }
      </select>
    </label>
    <p class="muted">
      "If they pick you too, you'll be suggested as a pair. Only you and the managers see this."
    </p>
  </div>
}

view NameForm(name: account.UserName) {
  var draft = Draft.of(name)

  <form class="card" edits={edit @draft} key={1} on.submit={await Server.account.rename(form)}>
    // A draft of one text has no field's name, so this gives a refusal somewhere to be shown.
    <fieldset name="name">
      <Field label="Your name" value={edit @draft} required autocomplete="name"/>
    </fieldset>
    <button>"Save name"</button>
  </form>
}

view PasswordForm() {
  var is_changed = false

  <form
    class="card"
    on.submit={
      @is_changed = false
      await Server.account.change_password(form)
      form.reset()
      @is_changed = true
    }
  >
    <Field
      label="Current password"
      name="old_password"
      type="password"
      required
      autocomplete="current-password"
    />
    <Field
      label="New password"
      name="new_password"
      type="password"
      required
      autocomplete="new-password"
    />
    <button>"Change password"</button>
    <p role="status">
      if @is_changed { "Your password has been changed." }
    </p>
  </form>
}
