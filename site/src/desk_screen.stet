// The volunteers' queue.
import fields
import locale
import extra/data_table { DataTable }
import widgets/tabs
import ../../share/credential { Stage }
import ../../share/geography { Km }
import ../../src/credentials { Summary }
import ../../src/desk
import ./shell { Shell }
import ./wording { km }

data Row {
  id: Text,
  walker: Text,
  route: Text,
  distance: Km,
  open_days: Int,
  unanswered: Int,
  since: Moment?,
}

Row is fields.Fields

fn Row.new(summary: Summary) -> Row {
  Summary { id, walker, distance, open_days, unanswered, since, extent, .. } = summary
  Row {
    id,
    walker,
    distance,
    open_days,
    unanswered,
    since,
    route: extent.map(it => "{it.from} to {it.to}") else "",
  }
}

view DeskScreen(edit stage: Stage = :at_desk) at "/desk" in Shell {
  live listed = await Server.desk.list(@stage)

  <title>"The desk"</title>
  <header>
    <hgroup>
      <h1>"The desk"</h1><p>"The credentials that walkers have sent in, oldest first."</p>
    </hgroup>
  </header>
  <tabs.Tabs
    id="stages"
    aria-label="Stages"
    items={[Stage.at_desk, Stage.returned, Stage.certified]}
    selected={@stage}
    on.select={@stage = value}
  >
    view label(choice) { {choice.label} }
  </tabs.Tabs>
  <tabs.Panel id="stages"><Queue listed={@listed}/></tabs.Panel>
}

view Queue(listed: List<Summary>) {
  live rows = listed.map(summary => Row(summary))
  live columns = [
    data_table.column("walker", "Walker"),
    data_table.column("route", "Route"),
    data_table.column("since", "Since"),
    data_table.column("open_days", "Days to review"),
    data_table.column("unanswered", "Waiting on keepers"),
    data_table.column("distance", "Distance"),
  ]
  live table = data_table.table(@rows, row => row.id, @columns, default_sort: "since")

  <DataTable table={@table} label="Credentials" empty="There are none here.">
    view cell(row, field) {
      match field {
        "walker" => <a class="row-link" href="/desk/{row.id}">{row.walker}</a>
        "since" => "{row.since.map(at => locale.date_time(at)) else ""}"
        "open_days" => <span class={if row.open_days > 0 { "badge warning" } else { "muted" }}>
          {row.open_days}
        </span>
        "distance" => "{km(row.distance)}"
        else => "{@table.cell_text(row, field)}"
      }
    }
  </DataTable>
}
