// The admins' list of accounts.
import icons { Icon }
import extra/data_table { DataTable }
import widgets/menus
import /src/people { Person }
import /src/roles { Role }
import ./layout { Field, Shell }

view PeopleScreen() at "/people" in Shell {
  live everyone = await Server.people.list()
  live columns = [
    data_table.column("name", "Name"),
    data_table.column("email", "Email"),
    data_table.column("role", "Role", filter: true),
    data_table.actions_column("Changes"),
  ]
  live table = data_table.table(@everyone, person => person.id, @columns, default_sort: "name")

  <title>"People"</title>
  <hgroup>
    <h1>"People"</h1>
    <p>
      "Anyone who joins is a viewer. Writers see the whole story, and admins also manage accounts."
    </p>
  </hgroup>
  <DataTable table={@table} label="People">
    view cell(person, field) {
      match field {
        "name" => {
          "{person.name} "
          if person.is_invited { <span class="badge">"Invited"</span> }
          if person.is_disabled { <span class="badge danger">"Disabled"</span> }
        }
        "actions" => if person.may_change { <PersonMenu person={person}/> }
        else => "{@table.cell_text(person, field)}"
      }
    }
  </DataTable>
  <InvitationForm/>
}

view PersonMenu(person: Person) {
  <menus.Menu class="ghost icon" aria-label="Change {person.email}">
    view label() { <Icon name={icons.ellipsis}/> }
    for role in Role.all.filter(it => it != person.role) key role {
      <menus.MenuItem on.click={Server.people.set_role(person.id, role)}>
        "Make {role.name}"
      </menus.MenuItem>
    }
    <menus.MenuItem on.click={Server.people.set_disabled(person.id, not person.is_disabled)}>
      if person.is_disabled { "Enable" } else { "Disable" }
    </menus.MenuItem>
    if person.is_invited {
      <menus.MenuItem on.click={Server.people.withdraw(person.id)}>
        "Withdraw invitation"
      </menus.MenuItem>
    }
  </menus.Menu>
}

view InvitationForm() {
  <form
    class="card"
    on.submit={
      await Server.people.invite(form)
      form.reset()
    }
  >
    <h2>"Invite someone"</h2>
    <div class="columns">
      <Field label="Their name" name="name" required autocomplete="off"/>
      <Field label="Their email" name="email" type="email" required autocomplete="off"/>
      <label>
        "Their role"
        <select name="role">
          for role in Role.all key role { <option value={role}>{role.name}</option> }
        </select>
      </label>
    </div>
    <p class="muted">"An admin can demote or disable any other admin, including you."</p>
    <footer><button class="primary">"Invite"</button></footer>
  </form>
}
