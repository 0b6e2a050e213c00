// Volunteers say who may vouch for stays in each town.
import icons { Icon }
import extra/data_table { DataTable }
import widgets/combobox { Option }
import widgets/dialog
import ../../src/atlas
import ../../src/keepers { Keeper }
import ../../src/people
import ./layout { Field }
import ./pickers { Picker, TownPicker }
import ./shell { Shell }

view KeepersScreen() at "/keepers" in Shell {
  live appointed = await Server.keepers.list()
  live known = await Server.atlas.whole()
  live everyone = await Server.people.list()
  live candidates = @everyone
    .filter(person => not person.is_disabled)
    .map(person => Option { value: person.id, label: "{person.name} ({person.email})" })

  <title>"Hostel keepers"</title>
  <header>
    <hgroup>
      <h1>"Hostel keepers"</h1>
      <p>"Each can vouch for stays in their own town, and nowhere else."</p>
    </hgroup>
  </header>
  <div class="with-aside">
    <aside>
      // allow(unchecked-edit): this form starts out blank.
      <form
        class="card"
        on.submit={
          await Server.keepers.appoint(form)
          form.reset()
        }
      >
        <h2>"Appoint a keeper"</h2>
        <Picker label="Person" name="person_id" options={@candidates} noun="people"/>
        <TownPicker label="Their town" name="town" known={@known}/>
        <Field label="Their hostel" name="hostel" placeholder="Albergue municipal" required/>
        <button class="primary">"Appoint"</button>
        <small class="muted">
          "If they have no account yet, " <a href="/people">"invite them"</a> " first."
        </small>
      </form>
    </aside>
    <div><KeepersTable appointed={@appointed}/></div>
  </div>
}

view KeepersTable(appointed: List<Keeper>) {
  live columns = [
    data_table.column("town", "Town"),
    data_table.column("hostel", "Hostel"),
    data_table.column("name", "Keeper"),
    data_table.actions_column("Remove"),
  ]
  live table =
    data_table.table(appointed, it => "{it.person_id} {it.town_id}", @columns, default_sort: "town")

  <DataTable table={@table} label="Keepers" empty="Nobody has been appointed yet.">
    view cell(keeper, field) {
      if field == "actions" {
        <DismissButton keeper={keeper}/>
      } else {
        "{@table.cell_text(keeper, field)}"
      }
    }
  </DataTable>
}

view DismissButton(keeper: Keeper) {
  live words = "Remove {keeper.name} from {keeper.town}"

  <button
    class="ghost icon small"
    aria-label={@words}
    on.click={
      if await dialog.confirm(
        "{@words}?",
        detail: "The answers that they've given stay.",
        accept: "Remove",
      ) {
        await Server.keepers.dismiss(keeper.person_id, keeper.town_id)
      }
    }
  >
    <Icon name={icons.user_minus}/>
  </button>
}
