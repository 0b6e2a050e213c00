// One of a walker's own pilgrimages, where they type in its stamps.
import calls
import editing { Draft }
import router
import widgets/dialog
import ../../src/atlas
import ../../src/credentials { Summary }
import ./history { History }
import ./itinerary { Itinerary, WalkFigures }
import ./layout { Field, FormButtons }
import ./sending { SendToDesk, StageBanner }
import ./shell { Shell }
import ./stage_badge { StageBadge }
import ./stamps { NewStamp }
import ./wording { describe }

view WalkScreen(id: Text) at "/walks/{id}" in Shell {
  live sheet = await Server.credentials.sheet(id)
  live known = await Server.atlas.whole()
  live summary = @sheet.summary
  live is_editable = @summary.stage.is_editable

  <title>{@summary.title}</title>
  <header>
    <hgroup>
      <h1>{@summary.title} " " <StageBadge stage={@summary.stage}/></h1>
      <p>{describe(@summary.extent)}</p>
    </hgroup>
    if @is_editable { <WalkButtons summary={@summary}/> }
  </header>
  <StageBanner sheet={@sheet}/>
  <WalkFigures sheet={@sheet}/>
  <div class="with-aside">
    <aside class="stack">
      if @is_editable {
        <NewStamp sheet={@sheet} known={@known}/>
        <SendToDesk summary={@summary}/>
      }
      <History events={@sheet.history}/>
    </aside>
    <Itinerary sheet={@sheet} known={@known} may_edit={@is_editable}/>
  </div>
}

view WalkButtons(summary: Summary) {
  var is_renaming = false
  live decision = calls.deciding_on(summary.version)

  <div class="row">
    <button class="ghost" on.click={@is_renaming = true}>"Rename"</button>
    <button
      class="ghost"
      on.click={
        question = "Delete {summary.title} and its stamps?"
        if await dialog.confirm(question, accept: "Delete it", is_destructive: true) {
          await Server.credentials.delete(@decision.seen)
          router.replace("/")
        }
      }
    >
      "Delete"
    </button>
  </div>
  if @is_renaming {
    <Renamer summary={summary} on.close={@is_renaming = false}/>
  }
}

view Renamer(summary: Summary, on.close) {
  var draft = Draft.of(summary.title)

  <dialog.Dialog aria-label="Rename this walk" on.close={on.close()}>
    <form
      edits={edit @draft}
      key={summary.id}
      on.submit={
        await Server.credentials.rename(summary.id, form)
        on.close()
      }
    >
      <Field label="Name of this walk" value={edit @draft} required autofocus/>
      <FormButtons on.cancel={on.close()}/>
    </form>
  </dialog.Dialog>
}
