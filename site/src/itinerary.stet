// A rebuilt walk: its figures, its map and its days. Walkers and volunteers see the same one.
import icons { Icon }
import locale
import ../../share/days { Day, Doubt, day_limit, unstamped_limit }
import ../../share/geography { Km, Stretch, stretch }
import ../../share/testimony { stays_of }
import ../../share/walk { Walk, total }
import ../../src/atlas { Atlas }
import ../../src/credentials { Sheet }
import ./evidence { Evidence }
import ./route_map { RouteMap, Tone }
import ./stamps { DayStamps }
import ./wording { km, town_name, towns_of }

pub view WalkFigures(sheet: Sheet) {
  live summary = sheet.summary

  <dl class="stats">
    <div><dt>"Distance credited"</dt><dd>{km(@summary.distance)}</dd></div>
    <div><dt>"Days with stamps"</dt><dd>{sheet.walk.days.size}</dd></div>
    <div><dt>"Stamps"</dt><dd>{sheet.stamps.size}</dd></div>
    <div><dt>"Days to review"</dt><dd>{@summary.open_days}</dd></div>
  </dl>
}

// `review` draws whatever the reader can do about a doubtful day.
pub view Itinerary(sheet: Sheet, known: Atlas, may_edit: Bool = false, review: view(Day)) {
  live walk = sheet.walk
  live credits = @walk.credits()
  live stamped = @walk.days.flat_map(day => day.legs.map(leg => leg.to.town))
  live rides =
    Set.of(@walk.days.flat_map(day => day.rides().map(leg => stretch(leg.from.town, leg.to.town))))

  <div class="stack">
    if @stamped.is_empty() {
      <p class="empty">"The route will appear here, day by day, as stamps are added."</p>
    } else {
      <RouteMap
        known={known}
        usual_width={760.0}
        stamped={@stamped}
        tones={tones(@walk)}
        rides={@rides}
      />
      <p class="legend">
        <span class="credited">"Credited"</span>
        <span class="doubtful">"Credited if the desk agrees"</span>
        <span class="uncredited">"Left out"</span>
        if not @rides.is_empty() { <span class="ride">"Ride"</span> }
      </p>
    }
    if not sheet.breaks.is_empty() {
      <div class="breaks">
        <h2>"{sheet.breaks.size.with_noun("break", "breaks")} in the walk"</h2>
        <ol>
          for i, gap in sheet.breaks key i { <li>"From {gap.from} to {gap.to}"</li> }
        </ol>
      </div>
    }
    <ol class="days">
      for day in @walk.days {
        <li id="day-{day.date.day_number()}" class.open={@walk.needs_ruling(day)}>
          <time>
            {locale.date(day.date, :month_and_day)}<small>{locale.date(day.date, :weekday)}</small>
          </time>
          <div class="stack">
            <DayRoute day={day} known={known}/>
            <DayStamps
              id={sheet.summary.id}
              stamps={sheet.stamps.filter(stamp => stamp.date == day.date)}
              known={known}
              may_edit={may_edit}
            />
          </div>
          <DayDistance day={day} credited={total(@credits.filter(it => it.date == day.date))}/>
          if day.is_doubtful() or not stays_of(day, sheet.stays).is_empty() {
            <div class="doubts stack">
              for doubt in Doubt.all if day.has(doubt) {
                <p class="doubt">{explain(doubt, day, known)}</p>
              }
              <Evidence sheet={sheet} day={day} known={known}/>
              if day.is_doubtful() { review(day) }
            </div>
          }
        </li>
      }
    </ol>
  </div>
}

view DayRoute(day: Day, known: Atlas) {
  live from = town_name(known, day.start().town)
  live unstamped =
    day.legs.flat_map(leg => leg.steps().map(step => step.to).filter(town => town != leg.to.town))

  <div>
    <h3>
      if day.legs.all(leg => leg.from.town == leg.to.town) {
        "In {@from}"
      } else {
        "{@from} → {town_name(known, day.end().town)}"
      }
    </h3>
    if not @unstamped.is_empty() {
      <small class="via muted">
        "By the shortest way, through {@unstamped.map(town => town_name(known, town)).join(", ")}"
      </small>
    }
    for i, leg in day.rides() key i {
      <small class="ride"><Icon name={icons.bus}/>"Ride from {towns_of(known, leg)}"</small>
    }
  </div>
}

// The bar shows the daily pace. Its tick, two thirds of the way along, is the limit.
view DayDistance(day: Day, credited: Km) {
  live pace = max(F64(day.walked()) / F64(day.days_taken()), F64(day.walked_on_the_day()))

  <div class="distance">
    <strong>{km(day.walked())}</strong>
    <div class="pace" class.fast={day.has(:too_fast)} aria-hidden="true">
      <div style.width="{min(100.0, @pace / F64(day_limit) * 100.0 / 1.5).round()}%"></div>
    </div>
    if day.days_taken() > 1 { <small>"over {day.days_taken()} days"</small> }
    if credited != day.walked() { <small>"{km(credited)} credited"</small> }
  </div>
}

fn explain(doubt: Doubt, day: Day, known: Atlas) -> Text {
  match doubt {
    :too_fast => "This looks too fast: it's more than {km(day_limit)} in a day."
    :few_stamps => "There's no stamp for {km(day.legs[0].length())}. Over {km(unstamped_limit)} needs a second look."
    :no_path => {
      gaps = day.legs.filter(leg => leg.lacks_a_path())
      pairs = gaps.map(leg => towns_of(known, leg))
      "No known path leads from {pairs.join(", or from ")}, so that part isn't credited."
    }
  }
}

// A stretch is colored by the day that it counts for.
fn tones(walk: Walk) -> Map<Stretch, Tone> {
  var found =
    Map.of(walk.days.flat_map(day => day.steps()), step => (step.stretch(), Tone.uncredited))
  open_dates = walk.open_days().map(day => day.date)
  for credit in walk.credits() {
    found[credit.step.stretch()] = if open_dates.has(credit.date) { :doubtful } else { :credited }
  }

  found
}
