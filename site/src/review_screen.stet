// A volunteer looks over one credential, and decides on it.
import calls
import locale
import widgets/dialog
import ../../share/days { Day }
import ../../share/walk { Ruling }
import ../../src/atlas { Atlas }
import ../../src/credentials { Summary }
import ../../src/desk { Review }
import ./history { History }
import ./itinerary { Itinerary, WalkFigures }
import ./ruling { RulingControls }
import ./shell { Shell }
import ./stage_badge { StageBadge }
import ./wording { describe, km, towns_of }
import ../../src/certificates

view ReviewScreen(id: Text) at "/desk/{id}" in Shell {
  live review = await Server.desk.review(id)
  live known = await Server.atlas.whole()
  live sheet = @review.sheet
  live summary = @sheet.summary

  <title>"{@summary.walker}'s credential"</title>
  <header>
    <hgroup>
      <h1>{@summary.walker} " " <StageBadge stage={@summary.stage}/></h1>
      <p>{describe(@summary.extent)}</p>
    </hgroup>
    if @sheet.certificate is not none {
      <a class="button primary" href="/desk/{id}/certificate">"Open the certificate"</a>
    }
  </header>
  <WalkFigures sheet={@sheet}/>
  <div class="with-aside">
    <aside class="stack">
      if @review.refusal is some(reason) {
        <p class="alert">{reason}</p>
      } else {
        <Granting review={@review} known={@known}/>
        <SendBack summary={@summary}/>
      }
      <History events={@sheet.history}/>
    </aside>
    <Itinerary sheet={@sheet} known={@known}>
      view review(day) {
        if @review.refusal is none {
          <RulingControls sheet={@sheet} day={day} known={@known}/>
        }
      }
    </Itinerary>
  </div>
}

view Granting(review: Review, known: Atlas) {
  live decision = calls.deciding_on(review.basis)
  live summary = review.sheet.summary
  live disputed = review.sheet.stays.count(stay => stay.is_disputed())

  <div class="card stack">
    <h2>"Certificate"</h2>
    <p>{review.obstacle else "No day is left in doubt."}</p>
    <OpenDays days={review.sheet.walk.open_days()}/>
    if @disputed > 0 {
      <p class="status danger">
        "Keepers have no record of {@disputed.with_noun("stay", "stays")}."
      </p>
    }
    if @summary.unanswered > 0 {
      <p class="status warning">
        "Keepers have yet to answer about {@summary.unanswered.with_noun("stay", "stays")}."
      </p>
    }
    <LapsedRulings rulings={review.sheet.walk.lapsed_rulings()} known={known}/>
    <button
      class="primary"
      disabled={review.obstacle is not none}
      on.click={
        question = "Certify that {@summary.walker} walked {km(@summary.distance)}?"
        if await dialog.confirm(
          question,
          detail: "A certificate can't be changed or taken back.",
          accept: "Grant it",
        ) {
          await Server.certificates.grant(@decision.seen)
        }
      }
    >
      "Grant {km(@summary.distance)}"
    </button>
  </div>
}

view OpenDays(days: List<Day>) {
  if days.is_empty() { return }
  <nav class="row" aria-label="Days to review">
    for day in days {
      <a href="#day-{day.date.day_number()}">{locale.date(day.date, :month_and_day)}</a>
    }
  </nav>
}

view LapsedRulings(rulings: List<Ruling>, known: Atlas) {
  if rulings.is_empty() { return }
  <ul class="lapsed" aria-label="Rulings that no longer apply">
    for ruling in rulings key ruling.day.date {
      legs = ruling.day.legs_on_foot()
        .filter(at => ruling.verdict.leaves_out(at))
        .map(at => towns_of(known, ruling.day.legs[at]))
      <li>
        <strong>"{locale.date(ruling.day.date)}: this ruling no longer applies"</strong>
        <p>"{ruling.by} left out {legs.join(", and ")}."</p>
        <p class="typed">"“{ruling.note}”"</p>
      </li>
    }
  </ul>
}

view SendBack(summary: Summary) {
  live decision = calls.deciding_on(summary.version)

  <form
    class="card"
    on.submit={
      await Server.desk.send_back(@decision.seen, form)
      form.reset()
    }
  >
    <div><label>"What's missing?" <textarea name="explanation" rows="3"></textarea></label></div>
    <button>"Send back"</button>
  </form>
}
