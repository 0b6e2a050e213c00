// The towns. Everyone can read them, and volunteers can change them.
import ../../src/account
import ../../src/atlas
import ./shell { Shell }
import ./towns_table { TownsTable }

view PathsScreen() at "/paths" in Shell {
  live me = await Server.account.me()
  live known = await Server.atlas.whole()

  <title>"Towns and paths"</title>
  <h1>"Towns and paths"</h1>
  <TownsTable known={@known} may_edit={@me.is_volunteer}/>
}

view Home() at "/" in Shell { <h1>"Buen Camino"</h1> }
