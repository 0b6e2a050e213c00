// The list of towns, and the form that adds or corrects one.
import editing { Draft }
import fields
import icons { Icon }
import extra/data_table { DataTable }
import widgets/dialog
import ../../share/geography { Town, TownId }
import ../../src/atlas { Atlas }
import ./layout { Field, FormButtons }
import ./merge_dialog { MergeDialog }

data TownRow { id: TownId, name: Text, position: Text }

TownRow is fields.Fields

pub view TownsTable(known: Atlas, may_edit: Bool) {
  var is_adding = false
  var edited_id: TownId? = none
  var merged_id: TownId? = none
  live rows =
    known.towns.map((id, town) => TownRow { id, name: town.name, position: position(town) })
  live columns = [
    data_table.column("name", "Town"),
    data_table.column("position", "Position", sortable: false),
    data_table.actions_column("Change", width: 96),
  ]
  live table = data_table.table(@rows, row => "{row.id}", @columns, default_sort: "name")

  <DataTable table={@table} label="Towns" class="towns" empty="No towns have been entered yet.">
    view buttons() {
      if may_edit {
        <button class="primary" on.click={@is_adding = true}>"Add a town"</button>
      }
    }
    view cell(row, field) {
      if field != "actions" {
        "{@table.cell_text(row, field)}"
      } else if may_edit {
        <div class="row-buttons">
          <button
            class="ghost icon small"
            aria-label="Edit {row.name}"
            on.click={@edited_id = row.id}
          >
            <Icon name={icons.pencil}/>
          </button>
          <button
            class="ghost icon small"
            title="Merge into another town"
            aria-label="Merge {row.name}"
            on.click={@merged_id = row.id}
          >
            <Icon name={icons.merge}/>
          </button>
        </div>
      }
    }
  </DataTable>
  if @is_adding { <NewTown on.close={@is_adding = false}/> }
  if @edited_id is some(id) and known.towns.get(id) is some(town) {
    <TownEditor id={id} town={town} on.close={@edited_id = none}/>
  }
  if @merged_id is some(id) {
    <MergeDialog id={id} known={known} on.close={@merged_id = none}/>
  }
}

fn position(town: Town) -> Text {
  (some(latitude), some(longitude)) = (town.latitude, town.longitude) else return "Not on the map"
  "{F64(latitude).to_fixed(3)}, {F64(longitude).to_fixed(3)}"
}

view NewTown(on.close) {
  var draft = Draft<Town>.blank()

  <dialog.Dialog aria-label="New town" on.close={on.close()}>
    <form
      edits={edit @draft}
      key={1}
      on.submit={
        _ = await Server.atlas.add_town(form)
        on.close()
      }
    >
      <h2>"New town"</h2>
      <TownFields town={edit @draft}/>
      <FormButtons on.cancel={on.close()}/>
    </form>
  </dialog.Dialog>
}

view TownEditor(id: TownId, town: Town, on.close) {
  var draft = Draft.of(town)

  <dialog.Dialog aria-label="Edit a town" on.close={on.close()}>
    <form
      edits={edit @draft}
      key={id}
      on.submit={
        await Server.atlas.change_town(id, form)
        on.close()
      }
    >
      <h2>{town.name}</h2>
      <TownFields town={edit @draft}/>
      <FormButtons on.cancel={on.close()}/>
    </form>
  </dialog.Dialog>
}

view TownFields(edit town: Draft<Town>) {
  <Field label="Name" value={edit @town.name} required autofocus/>
  <div class="pair">
    <Field label="Latitude" value={edit @town.latitude} placeholder="42.88"/>
    <Field label="Longitude" value={edit @town.longitude} placeholder="-8.54"/>
  </div>
  <small class="muted">"The position is optional. It only puts the town on the map."</small>
}
