// The list of paths, and the forms that add and correct one.
import calls { Edit }
import editing { Draft }
import fields
import form_state
import icons { Icon }
import extra/data_table { DataTable }
import widgets/dialog
import ../../share/geography { Km, Path, TownId }
import ../../src/atlas { Atlas, Entry, ListedPath }
import ./layout { Field, FormButtons }
import ./loop_dialog { LoopDialog, UnsettledLoop, unsettled_loop }
import ./pickers { TownPicker }
import ./wording { km, town_name }

data PathRow { id: Text, from: Text, to: Text, way: Text, length: Km }

PathRow is fields.Fields

fn PathRow.new(known: Atlas, listed: ListedPath) -> PathRow {
  (from, to) = (town_name(known, listed.ends.0), town_name(known, listed.ends.1))
  PathRow { id: id_of(listed), from, to, way: listed.path.way, length: listed.path.length }
}

fn id_of(listed: ListedPath) -> Text { "{listed.ends.0}-{listed.ends.1}" }

pub view PathsTable(known: Atlas, may_edit: Bool) {
  var is_adding = false
  live rows = known.paths.map(listed => PathRow(known, listed))
  live columns = [
    data_table.column("from", "From"),
    data_table.column("to", "To"),
    data_table.column("way", "Part of", filter: true),
    data_table.column("length", "Length"),
    data_table.actions_column("Change", width: 96),
  ]
  live table = data_table.table(@rows, row => row.id, @columns)

  <DataTable table={@table} label="Paths" class="paths" empty="No paths have been entered yet.">
    view buttons() {
      if may_edit {
        <button class="primary" on.click={@is_adding = true}>"Add a path"</button>
      }
    }
    view cell(row, field) {
      match field {
        "length" => "{km(row.length)}"
        "actions" => if may_edit
            and known.paths.first_where(it => id_of(it) == row.id) is some(listed) {
          <div class="row-buttons">
            <PathButtons listed={listed} title="{row.from} to {row.to}" known={known}/>
          </div>
        }
        else => "{@table.cell_text(row, field)}"
      }
    }
  </DataTable>
  if @is_adding { <NewPath known={known} on.close={@is_adding = false}/> }
}

view PathButtons(listed: ListedPath, title: Str, known: Atlas) {
  var is_editing = false
  live decision = calls.deciding_on(listed)

  <button class="ghost icon small" aria-label="Edit {title}" on.click={@is_editing = true}>
    <Icon name={icons.pencil}/>
  </button>
  <button
    class="ghost icon small"
    aria-label="Remove {title}"
    on.click={
      detail = "Walks that use it are worked out again. Certificates stay as they are."
      if await dialog.confirm(
        "Remove {title}?",
        detail: detail,
        accept: "Remove",
        is_destructive: true,
      ) {
        await Server.atlas.remove_path(@decision.seen)
      }
    }
  >
    <Icon name={icons.trash_2}/>
  </button>
  if @is_editing {
    <PathEditor listed={listed} title={title} known={known} on.close={@is_editing = false}/>
  }
}

view NewPath(known: Atlas, on.close) {
  var unsettled: UnsettledLoop? = none

  fn add(from: TownId, to: TownId, path: Path) {
    @unsettled = await unsettled_loop(Entry { from, to, was: none, path })
    if @unsettled is not none { return }
    await Server.atlas.add_path(from, to, path.length, path.way)
    on.close()
  }

  <dialog.Dialog aria-label="New path" on.close={on.close()}>
    // allow(unchecked-edit): this form only adds.
    <form on.submit={await add(form)}>
      <h2>"New path"</h2>
      <p class="muted">
        "Join each town only to the next. A path that skips a listed town is taken for another way round."
      </p>
      <div class="pair">
        <TownPicker label="From" name="from" known={known}/>
        <TownPicker label="To" name="to" known={known}/>
        <Field label="Length in km" name="length" inputmode="decimal" required/>
        <Field label="Part of" name="way" placeholder="Camino Francés"/>
      </div>
      <FormButtons on.cancel={on.close()}/>
    </form>
  </dialog.Dialog>
  if @unsettled is some(unsettled) {
    <LoopDialog unsettled={unsettled} known={known} on.close={on.close()}/>
  }
}

view PathEditor(listed: ListedPath, title: Str, known: Atlas, on.close) {
  var draft = Draft.of(listed.path)
  var unsettled: UnsettledLoop? = none

  fn save(change: Edit<Path>) {
    ((from, to), path) = (listed.ends, form_state.typed(change))
    @unsettled = await unsettled_loop(Entry { from, to, was: listed.path, path })
    if @unsettled is not none { return }
    await Server.atlas.change_path(listed.ends, change)
    on.close()
  }

  <dialog.Dialog aria-label="Edit a path" on.close={on.close()}>
    <form edits={edit @draft} key={id_of(listed)} on.submit={await save(form)}>
      <h2>{title}</h2>
      <div class="pair">
        <Field label="Length in km" value={edit @draft.length} inputmode="decimal" required/>
        <Field label="Part of" value={edit @draft.way}/>
      </div>
      <FormButtons on.cancel={on.close()}/>
    </form>
  </dialog.Dialog>
  if @unsettled is some(unsettled) {
    <LoopDialog unsettled={unsettled} known={known} on.close={on.close()}/>
  }
}
