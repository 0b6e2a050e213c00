// The towns and paths. Everyone can read them, and volunteers can change them.
import widgets/tabs
import ../../src/account
import ../../src/atlas
import ./paths_table { PathsTable }
import ./shell { Shell }
import ./towns_table { TownsTable }

table Listing | label: Str {
  paths       | "Paths"
  towns       | "Towns"
}

view PathsScreen(edit list: Listing = :paths) at "/paths" in Shell {
  live me = await Server.account.me()
  live known = await Server.atlas.whole()

  <title>"Towns and paths"</title>
  <header>
    <hgroup>
      <h1>"Towns and paths"</h1>
      <p>"Every walk is measured along these, in either direction."</p>
    </hgroup>
  </header>
  <tabs.Tabs
    id="lists"
    aria-label="Lists"
    items={Listing.all}
    selected={@list}
    on.select={@list = value}
  >
    view label(listing) { {listing.label} }
  </tabs.Tabs>
  <tabs.Panel id="lists">
    match @list {
      :paths => <PathsTable known={@known} may_edit={@me.is_volunteer}/>
      :towns => <TownsTable known={@known} may_edit={@me.is_volunteer}/>
    }
  </tabs.Panel>
}

view Home() at "/" in Shell { <h1>"Buen Camino"</h1> }
