// What keepers have said about a day's stays, and what the desk made of it.
import locale
import ../../share/days { Day }
import ../../share/testimony { Stay, stays_of }
import ../../src/atlas { Atlas }
import ../../src/credentials { Sheet }
import ./wording { town_name, describe_leg }

pub view Evidence(sheet: Sheet, day: Day, known: Atlas) {
  <dl class="evidence">
    for i, stay in stays_of(day, sheet.stays) key i {
      <div>
        <dt>
          "{town_name(known, stay.visit.town)}, {locale.date(stay.visit.date, :month_and_day)}"
        </dt>
        if stay.testimonies.is_empty() { <dd class="status muted">{silence(sheet, stay)}</dd> }
        for j, said in stay.testimonies key j {
          <dd>
            match said.reply {
              :vouched => <span class="status success">
                "{said.keeper} of {said.hostel} vouches for it"
              </span>
              :no_record => <span class="status danger">
                "{said.keeper} of {said.hostel} has no record"
              </span>
            }
            if not said.note.is_blank() { <small class="typed">"“{said.note}”"</small> }
          </dd>
        }
      </div>
    }
  </dl>
  if sheet.walk.ruling_on(day) is some(ruling) {
    <p class="ruling">
      match ruling.verdict {
        :counted => <span class="badge success">"Counted by {ruling.by}"</span>
        :left_out => <span class="badge danger">"Left out by {ruling.by}"</span>
        :left_out_in_part(_) => <span class="badge danger">"Ways left out by {ruling.by}"</span>
      }
      if not ruling.note.is_blank() { <span class="typed">" “{ruling.note}”"</span> }
    </p>
    if ruling.verdict is :left_out_in_part(_) {
      <ul class="left-out" aria-label="Ways left out">
        for at, leg in day.legs key at {
          if ruling.verdict.leaves_out(at) { <li>{describe_leg(known, leg)}</li> }
        }
      </ul>
    }
  }
}

fn silence(sheet: Sheet, stay: Stay) -> Literal {
  if not stay.has_keeper { return "No keeper to ask" }
  match sheet.summary.stage {
    :draft | :returned => "The keeper will be asked"
    :at_desk => "Waiting for the keeper"
    :certified => "No answer came"
  }
}
