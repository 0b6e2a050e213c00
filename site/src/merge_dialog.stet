// Asks which town a duplicate goes into, and shows what that will do before it's done.
import calls { Seen }
import widgets/dialog
import ../../share/geography { TownId }
import ../../share/merge { Merge }
import ../../src/atlas { Atlas }
import ../../src/merges
import ./layout { FormButtons }
import ./pickers { TownPicker }
import ./wording { km, town_name }

pub view MergeDialog(id: TownId, known: Atlas, on.close) {
  var shown: Merge? = none

  // If anything has changed since it was shown, it's refused, and then shown afresh.
  fn confirm(seen: Merge) {
    // allow(unchecked-edit): no refresh changes what's shown, so it's just what they read.
    await Server.merges.merge(Seen.of(seen)) catch refusal {
      if refusal.code == "changed_elsewhere" {
        @shown = await Server.merges.preview(id, seen.kept.id)
      }

      fail refusal
    }

    on.close()
  }

  <dialog.Dialog aria-label="Merge a town" on.close={on.close()}>
    if @shown is some(seen) {
      <form on.submit={await confirm(seen)}>
        <Consequences shown={seen} known={known}/>
        <footer>
          <button type="button" autofocus on.click={on.close()}>"Cancel"</button>
          <button class="danger">"Merge"</button>
        </footer>
      </form>
    } else {
      <form on.submit={@shown = await Server.merges.preview(id, form)}>
        <h2>"Merge {town_name(known, id)}"</h2>
        <p class="muted">"If it's another name for a listed town, choose the town to keep."</p>
        <TownPicker label="Town to keep" name="kept" known={known}/>
        <FormButtons accept="Next" on.cancel={on.close()}/>
      </form>
    }
  </dialog.Dialog>
}

view Consequences(shown: Merge, known: Atlas) {
  (duplicate, kept) = (shown.duplicate.town.name, shown.kept.town.name)

  <h2>"Merge {duplicate} into {kept}?"</h2>
  <p class="muted">
    "{kept} keeps its name and position, and takes the stamps, keepers and answers of {duplicate}. Walks are worked out again. Certificates stay as they are."
  </p>
  if shown.duplicate.paths.is_empty() {
    <p>"{duplicate} has no paths to move."</p>
  } else {
    <ul class="list fates" aria-label="Paths of {duplicate}">
      for to, path in shown.duplicate.paths key to {
        <li>
          <div>
            <span>
              "The path to {town_name(known, to)} will {if shown.moves_path(to) { "move" } else { "go" }}"
            </span>
            <small>{outcome(shown, to)}</small>
          </div>
          <strong>{km(path.length)}</strong>
        </li>
      }
    </ul>
  }
  <p class="alert warning">"This can't be undone."</p>
}

fn outcome(shown: Merge, to: TownId) -> Text {
  kept = shown.kept.town.name
  if shown.moves_path(to) { return "It will start from {kept}." }
  own = shown.kept.paths.get(to) else return "It joins the two towns."
  "{kept} already has one, of {km(own.length)}."
}
