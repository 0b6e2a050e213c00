// The towns and paths. Everyone can read them, and volunteers can change them.
import widgets/tabs
import ../../src/account
import ../../src/atlas
import ./paths_table { PathsTable }
import ./route_map { RouteMap }
import ./shell { Shell }
import ./towns_table { TownsTable }

table Listing | label: Str {
  paths       | "Paths"
  towns       | "Towns"
}

view PathsScreen(edit list: Listing = :paths) at "/paths" in Shell {
  live me = await Server.account.me()
  live known = await Server.atlas.whole()

  <title>"Towns and paths"</title>
  <header>
    <hgroup>
      <h1>"Towns and paths"</h1>
      <p>"Every walk is measured along these, in either direction."</p>
    </hgroup>
  </header>
  if @me.is_volunteer and @known.towns.is_empty() {
    <div class="card stack">
      <h2>"Start with the main Caminos"</h2>
      <p>
        "Load the usual stages of the Francés, Primitivo, Salvador, Inglés and Fisterra ways, or enter your own below. Their lengths are approximate, so check them before you certify anyone."
      </p>
      <div>
        <button on.click={await Server.atlas.load_main_caminos()}>"Load the main Caminos"</button>
      </div>
    </div>
  }
  <RouteMap known={@known} usual_width={1100.0}/>
  <tabs.Tabs
    id="lists"
    aria-label="Lists"
    items={Listing.all}
    selected={@list}
    on.select={@list = value}
  >
    view label(listing) { {listing.label} }
  </tabs.Tabs>
  <tabs.Panel id="lists">
    match @list {
      :paths => <PathsTable known={@known} may_edit={@me.is_volunteer}/>
      :towns => <TownsTable known={@known} may_edit={@me.is_volunteer}/>
    }
  </tabs.Panel>
}
