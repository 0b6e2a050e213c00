// A volunteer looks over one credential, and decides on it.
import calls
import ../../src/atlas
import ../../src/credentials { Summary }
import ../../src/desk
import ./history { History }
import ./itinerary { Itinerary, WalkFigures }
import ./ruling { RulingControls }
import ./shell { Shell }
import ./stage_badge { StageBadge }
import ./wording { describe }

view ReviewScreen(id: Text) at "/desk/{id}" in Shell {
  live review = await Server.desk.review(id)
  live known = await Server.atlas.whole()
  live sheet = @review.sheet
  live summary = @sheet.summary

  <title>"{@summary.walker}'s credential"</title>
  <header>
    <hgroup>
      <h1>{@summary.walker} " " <StageBadge stage={@summary.stage}/></h1>
      <p>{describe(@summary.extent)}</p>
    </hgroup>
  </header>
  <WalkFigures sheet={@sheet}/>
  <div class="with-aside">
    <aside class="stack">
      if @review.refusal is some(reason) {
        <p class="alert">{reason}</p>
      } else {
        <SendBack summary={@summary}/>
      }
      <History events={@sheet.history}/>
    </aside>
    <Itinerary sheet={@sheet} known={@known}>
      view review(day) {
        if @review.refusal is none { <RulingControls sheet={@sheet} day={day}/> }
      }
    </Itinerary>
  </div>
}

view SendBack(summary: Summary) {
  live decision = calls.deciding_on(summary.version)

  <form
    class="card"
    on.submit={
      await Server.desk.send_back(@decision.seen, form)
      form.reset()
    }
  >
    <div><label>"What's missing?" <textarea name="explanation" rows="3"></textarea></label></div>
    <button>"Send back"</button>
  </form>
}
