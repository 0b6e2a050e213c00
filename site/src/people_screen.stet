// The volunteers' list of accounts. For anyone else the query is refused, and they get the error
// page.
import editing { Draft }
import icons { Icon }
import extra/data_table { DataTable }
import widgets/dialog
import widgets/menus { Menu, MenuItem }
import widgets/toasts
import ../../src/account
import ../../src/people { Person }
import ../../src/roles { Role }
import ./layout { Field, FormButtons }
import ./shell { Shell }

view PeopleScreen() at "/people" in Shell {
  live everyone = await Server.people.list()
  live is_admin = await Server.account.is_admin()

  <title>"People"</title>
  <header>
    <hgroup>
      <h1>"People"</h1><p>"Walkers join by themselves. Invite keepers and volunteers here."</p>
    </hgroup>
  </header>
  <div class="with-aside">
    <aside><Invitation is_admin={@is_admin}/></aside>
    <div><PeopleTable everyone={@everyone} is_admin={@is_admin}/></div>
  </div>
}

view Invitation(is_admin: Bool) {
  <form
    class="card"
    on.submit={
      await Server.people.invite(form)
      form.reset()
      toasts.show("The invitation is on its way.", kind: :success)
    }
  >
    <h2>"Invite someone"</h2>
    <Field label="Their name" name="name" required autocomplete="off"/>
    <Field label="Their email" name="email" type="email" required autocomplete="off"/>
    <label>
      "Their role"
      <select name="role">
        for role in Role.all.filter(it => is_admin or it is :walker) key role {
          <option value={role}>{role.name}</option>
        }
      </select>
    </label>
    <button class="primary">"Invite"</button>
    <small class="muted">
      "Invite a keeper as a walker, and then " <a href="/keepers">"appoint them to a town"</a> "."
      if is_admin {
        " An admin can demote or disable any other admin, including you."
      }
    </small>
  </form>
}

view PeopleTable(everyone: List<Person>, is_admin: Bool) {
  live columns = [
    data_table.column("name", "Name"),
    data_table.column("email", "Email"),
    data_table.column("role", "Role", filter: true),
    data_table.actions_column("Change"),
  ]
  live table = data_table.table(everyone, person => person.id, @columns, default_sort: "name")

  <DataTable table={@table} label="People">
    view cell(person, field) {
      if field != "actions" {
        "{@table.cell_text(person, field)} "
      } else if person.may_rename {
        <PersonMenu person={person} is_admin={is_admin}/>
      }
      if field == "role" and person.is_invited { <span class="badge">"Invited"</span> }
      if field == "role" and person.is_disabled { <span class="badge danger">"Disabled"</span> }
    }
  </DataTable>
}

view PersonMenu(person: Person, is_admin: Bool) {
  var is_renaming = false

  <Menu class="ghost icon small" aria-label="Change {person.email}">
    view label() { <Icon name={icons.ellipsis}/> }
    <MenuItem on.click={@is_renaming = true}>"Correct their name"</MenuItem>
    if person.may_change { <AccountItems person={person} is_admin={is_admin}/> }
  </Menu>
  if @is_renaming {
    <NameEditor person={person} on.close={@is_renaming = false}/>
  }
}

view AccountItems(person: Person, is_admin: Bool) {
  for role in Role.all.filter(it => is_admin and it != person.role) key role {
    <MenuItem on.click={await Server.people.set_role(person.id, role)}>"Make {role.name}"</MenuItem>
  }
  <MenuItem on.click={await Server.people.set_disabled(person.id, not person.is_disabled)}>
    if person.is_disabled { "Enable" } else { "Disable" }
  </MenuItem>
  if person.is_invited {
    <MenuItem on.click={await Server.people.withdraw(person.id)}>
      "Withdraw the invitation"
    </MenuItem>
  }
}

view NameEditor(person: Person, on.close) {
  var draft = Draft.of(person.name)

  <dialog.Dialog aria-label="Correct a name" on.close={on.close()}>
    <form
      edits={edit @draft}
      key={person.id}
      on.submit={
        await Server.people.rename(person.id, form)
        on.close()
      }
    >
      <Field label="Name, as on their credential" value={edit @draft} required autofocus/>
      <FormButtons on.cancel={on.close()}/>
    </form>
  </dialog.Dialog>
}
