// Asks whether the two routes round a close loop are the same ground.
import widgets/dialog
import ../../share/loop_of_paths { Loop }
import ../../share/route { length_of }
import ../../src/atlas { Atlas, Entry }
import ./wording { km, town_name }

// A path that has been entered but not saved, and the close loop that it would make.
pub data UnsettledLoop { entry: Entry, shown: Loop }

// Returns none if the path can be saved without asking.
pub fn unsettled_loop(entry: Entry) -> UnsettledLoop? {
  UnsettledLoop { entry, shown: try await Server.atlas.loop_made_by(entry) }
}

pub view LoopDialog(unsettled: UnsettledLoop, known: Atlas, on.close) {
  UnsettledLoop { entry, shown } = unsettled
  (longest, rest) = (shown.longest(), shown.rest())
  towns = ([longest] + rest).map(step => step.to)

  // Both routes are named in the direction that the list of paths has.
  in_order = if longest.to < longest.from { towns } else { towns.reversed() }
  names = in_order.map(town => town_name(known, town))
  (start, end) = (names[0], names[names.size - 1])

  <dialog.AlertDialog aria-label="The same ground?" on.close={on.close()}>
    <form
      on.submit={
        await Server.atlas.settle_loop(entry, shown, form)
        on.close()
      }
    >
      <h2>"Are these the same ground?"</h2>
      <p class="muted">
        "Nothing is saved yet. There would be two ways from {start} to {end}, of about the same length."
      </p>
      <ul class="list routes">
        <li><span>"{start} → {end}"</span><strong>{km(longest.length)}</strong></li>
        <li><span>{names.join(" → ")}</span><strong>{km(length_of(rest))}</strong></li>
      </ul>
      <p class="outcome">
        if entry.was is none and longest == shown.steps[0] {
          "If they're the same ground, your new path isn't added. "
        } else {
          "If they're the same ground, the direct path is removed. "
        }
        "If they're separate ways, both are kept, and a walker can be credited for each."
      </p>
      <footer>
        <button type="button" on.click={on.close()}>"Cancel"</button>
        <button name="choice" value="separate_routes">"Separate ways"</button>
        <button name="choice" value="same_ground">"The same ground"</button>
      </footer>
    </form>
  </dialog.AlertDialog>
}
