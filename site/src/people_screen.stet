// The moderators' list of accounts. For anyone else the query is refused, and they get the error
// page.
import avatar { Avatar }
import fields
import icons { Icon }
import extra/data_table { DataTable }
import widgets/dialog
import widgets/menus { Menu, MenuItem }
import widgets/toasts
import ../../share/direction { isolated }
import ../../src/account
import ../../src/people { Person }
import ../../src/roles { Role }
import ./figures { Isolated }
import ./layout { Field, Shell }

view PeopleScreen() at "/people" in Shell {
  live everyone = await Server.people.list()
  live me = await Server.account.me()

  <title>"People"</title>
  <h1>"People"</h1>
  <div class="columns">
    <div class="wide"><PeopleTable everyone={@everyone} is_admin={@me.is_admin}/></div>
    <InviteForm is_admin={@me.is_admin}/>
  </div>
  <dialog.ConfirmDialog/>
}

view InviteForm(is_admin: Bool) {
  <form
    class="card"
    on.submit={
      await Server.people.invite(form)
      form.reset()
      toasts.show("Their invitation is on its way.", kind: :success)
    }
  >
    <h2>"Invite someone"</h2>
    <Field label="Their name" name="name" required autocomplete="off"/>
    <Field label="Their email" name="email" type="email" required autocomplete="off"/>
    <label>
      "Their role"
      <select name="role">
        for role in Role.all.filter(it => is_admin or it is :forecaster) key role {
          <option value={role}>{role.name}</option>
        }
      </select>
    </label>
    if is_admin {
      <small class="muted">"An admin can demote or disable any other admin, including you."</small>
    }
    <footer><button class="primary">"Invite"</button></footer>
  </form>
}

data Row { id: Text, name: Text, email: Text, role: Text }

Row is fields.Fields

fn row_for(person: Person) -> Row {
  status = if person.is_disabled {
    " (disabled)"
  } else if person.is_invited {
    " (invited)"
  } else {
    ""
  }

  Row { id: person.id, name: person.name, email: person.email, role: "{person.role.name}{status}" }
}

view PeopleTable(everyone: List<Person>, is_admin: Bool) {
  live columns = [
    data_table.column("name", "Name"),
    data_table.column("email", "Email"),
    data_table.column("role", "Role"),
    data_table.actions_column("Changes"),
  ]
  live table =
    data_table.table(everyone.map(row_for), row => row.id, @columns, default_sort: "name")

  <DataTable table={@table} label="People">
    view cell(row, field) {
      match field {
        "name" => <span class="person">
          <Avatar name={row.name}/><span class="name"><Isolated text={row.name}/></span>
        </span>
        "actions" => if everyone.first_where(it => it.id == row.id and it.may_change)
            is some(person) {
          <PersonMenu person={person} is_admin={is_admin}/>
        }
        else => "{@table.cell_text(row, field)}"
      }
    }
  </DataTable>
}

view PersonMenu(person: Person, is_admin: Bool) {
  <Menu class="ghost icon" aria-label="Change {person.email}">
    view label() { <Icon name={icons.ellipsis}/> }
    for role in Role.all.filter(it => is_admin and it != person.role) key role {
      <MenuItem on.click={await Server.people.set_role(person.id, role)}>
        "Make {role.name}"
      </MenuItem>
    }
    if is_admin and person.is_disabled {
      <MenuItem on.click={await Server.people.set_disabled(person.id, false)}>"Enable"</MenuItem>
    } else if is_admin {
      <MenuItem on.click={await disable_if_confirmed(person)}>"Disable"</MenuItem>
    }
    if person.is_invited {
      <MenuItem on.click={await Server.people.withdraw(person.id)}>"Withdraw invitation"</MenuItem>
    }
  </Menu>
}

// The warning is the same for everyone, so that it doesn't show whether or where they've forecast.
fn disable_if_confirmed(person: Person) {
  is_confirmed = await dialog.confirm(
    "Disable {isolated(person.name)}?",
    detail: "They'll be signed out, and won't be able to revise. Any forecasts that they've made will go on standing, and will still be scored.",
    accept: "Disable account",
    is_destructive: true,
  )

  if is_confirmed { await Server.people.set_disabled(person.id, true) }
}
