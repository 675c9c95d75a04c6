// A manager's list of the company. For anyone else the query is refused.
import avatar { Avatar }
import icons { Icon }
import extra/data_table
import widgets/dialog
import widgets/menus
import widgets/toasts
import ../../src/account
import ../../src/cast
import ../../src/people { Person }
import ../../src/roles { Role }
import ./layout { Field, Shell }

view PeopleScreen() at "/people" in Shell {
  live everyone = await Server.people.list()
  live is_admin = await Server.account.is_admin()
  live columns = [
    data_table.column("name", "Name"),
    data_table.column("role", "Role"),
    data_table.column("is_touring", "On tour", width: 110),
    data_table.actions_column("Actions"),
  ]
  live table =
    data_table.table(@everyone, it => it.id, @columns, default_sort: "name", is_paged: false)
  var is_inviting = false

  <title>"People"</title>
  <header>
    <hgroup>
      <h1>"People"</h1>
      <p>"{@everyone.count(it => it.is_touring)} on tour. Only they are given beds."</p>
    </hgroup>
    <button class="primary" on.click={@is_inviting = true}>
      <Icon name={icons.user_plus}/>"Invite someone"
    </button>
  </header>
  <data_table.Table table={@table} label="People">
    view cell(person, field) {
      match field {
        "name" => <NameAndEmail person={person}/>
        "role" => <Standing person={person}/>
        "is_touring" => <TouringSwitch person={person}/>
        else => <PersonMenu person={person} is_admin={@is_admin}/>
      }
    }
  </data_table.Table>
  if @is_inviting {
    <InviteDialog is_admin={@is_admin} on.close={@is_inviting = false}/>
  }
}

view NameAndEmail(person: Person) {
  <span class="person">
    <Avatar name={person.name} aria-hidden="true"/>
    <span class="name">{person.name}<br/><small class="muted">{person.email}</small></span>
  </span>
}

view Standing(person: Person) {
  <span class="row">
    <span class="capitalized">{person.role.name}</span>
    if person.is_invited { <span class="badge">"Invited"</span> }
    if person.is_disabled { <span class="badge danger">"Disabled"</span> }
  </span>
}

view TouringSwitch(person: Person) {
  live is_touring =
    Server.cast.set_touring.pending_for(person.id)?.is_touring else person.is_touring

  <input
    type="checkbox"
    role="switch"
    aria-label="{person.name} is on tour"
    checked={@is_touring}
    on.change={Server.cast.set_touring(person.id, checked)}
  />
}

view PersonMenu(person: Person, is_admin: Bool) {
  if not person.may_change { return }
  <menus.Menu class="ghost icon small" aria-label="Change {person.email}">
    view label() { <Icon name={icons.ellipsis}/> }
    for role in Role.all.filter(it => is_admin and it != person.role) key role {
      <menus.MenuItem on.click={Server.people.set_role(person.id, role)}>
        "Make {role.name}"
      </menus.MenuItem>
    }
    <menus.MenuItem on.click={Server.people.set_disabled(person.id, not person.is_disabled)}>
      if person.is_disabled { "Enable account" } else { "Disable account" }
    </menus.MenuItem>
    if person.is_invited {
      <menus.MenuItem on.click={Server.people.withdraw(person.id)}>
        "Withdraw invitation"
      </menus.MenuItem>
    }
  </menus.Menu>
}

view InviteDialog(is_admin: Bool, on.close) {
  <dialog.Dialog aria-label="New invitation" on.close={on.close()}>
    <h2>"New invitation"</h2>
    <form
      on.submit={
        await Server.people.invite(form)
        toasts.show("Their invitation is on its way.", kind: :success)
        on.close()
      }
    >
      <Field label="Their name" name="name" required autocomplete="off" autofocus/>
      <Field label="Their email" name="email" type="email" required autocomplete="off"/>
      <label>
        "Their role"
        <select name="role">
          for role in Role.all.filter(it => is_admin or it is :performer) key role {
            <option value={role}>{role.name}</option>
          }
        </select>
      </label>
      <p class="muted">
        "A performer is on tour at once, and counts as sharing until they say otherwise."
        if is_admin {
          " An admin can demote or disable any other admin, including you."
        }
      </p>
      <footer>
        <button type="button" on.click={on.close()}>"Cancel"</button>
        <button class="primary">"Invite"</button>
      </footer>
    </form>
  </dialog.Dialog>
}
