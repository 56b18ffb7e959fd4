// The staff's list of accounts. For anyone else the query is refused, and they get the error page.
import icons { Icon }
import extra/data_table { DataTable, column }
import widgets/menus { Menu, MenuItem }
import widgets/toasts
import ../../src/account
import ../../src/people { Person }
import ../../src/roles { Role }
import ./layout { Field, Shell }

view PeopleScreen() at "/people" in Shell {
  live everyone = await Server.people.list()
  live is_admin = await Server.account.is_admin()
  live columns = [
    column("name", "Name"),
    column("email", "Email"),
    column("role", "Role", filter: true),
    data_table.actions_column("Manage"),
  ]
  live table = data_table.table(@everyone, person => person.id, @columns, default_sort: "name")

  <title>"People"</title>
  <hgroup>
    <h1>"People"</h1>
    <p>"A client sees only their own voyages. Analysts and admins see them all."</p>
  </hgroup>
  <InviteForm is_admin={@is_admin}/>
  <DataTable table={@table} label="Accounts">
    view cell(person, field) {
      match field {
        "name" => {
          "{person.name}"
          if person.is_invited { <span class="badge after-badge">"Invited"</span> }
          if person.is_disabled { <span class="badge danger after-badge">"Disabled"</span> }
        }
        "actions" => if person.may_change { <PersonMenu person={person} is_admin={@is_admin}/> }
        else => "{@table.cell_text(person, field)}"
      }
    }
  </DataTable>
}

view InviteForm(is_admin: Bool) {
  <form
    class="card wide-form"
    on.submit={
      await Server.people.invite(form)
      form.reset()
      toasts.show("The invitation is on its way.", kind: :success)
    }
  >
    <div class="columns fields">
      <Field label="Their name" name="name" required autocomplete="off"/>
      <Field label="Their email" name="email" type="email" required autocomplete="off"/>
      <label>
        "Their role"
        <select name="role">
          for role in Role.all.filter(it => is_admin or it is :client) key role {
            <option value={role}>{role.name}</option>
          }
        </select>
      </label>
      <button class="primary beside-fields">"Invite"</button>
    </div>
    if is_admin {
      <small class="muted">"An admin can demote or disable any other admin, including you."</small>
    }
  </form>
}

view PersonMenu(person: Person, is_admin: Bool) {
  <Menu class="ghost icon small" aria-label="Manage {person.email}">
    view label() { <Icon name={icons.ellipsis}/> }
    for role in Role.all.filter(it => is_admin and it != person.role) key role {
      <MenuItem on.click={await Server.people.set_role(person.id, role)}>
        "Make {role.name}"
      </MenuItem>
    }
    <MenuItem on.click={await Server.people.set_disabled(person.id, not person.is_disabled)}>
      if person.is_disabled { "Enable" } else { "Disable" }
    </MenuItem>
    if person.is_invited {
      <MenuItem on.click={await Server.people.withdraw(person.id)}>
        "Withdraw the invitation"
      </MenuItem>
    }
  </Menu>
}
