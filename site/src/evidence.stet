// What keepers have said about the stays at each end of a doubtful day.
import locale
import ../../share/days { Day }
import ../../share/testimony { Stay }
import ../../src/atlas { Atlas }
import ../../src/credentials { Sheet }
import ./wording { town_name }

pub view Evidence(sheet: Sheet, day: Day, known: Atlas) {
  <dl class="evidence">
    for i, stay in stays_of(sheet, day) key i {
      <div>
        <dt>
          "{town_name(known, stay.visit.town)}, {locale.date(stay.visit.date, :month_and_day)}"
        </dt>
        if stay.testimonies.is_empty() { <dd class="status muted">{silence(sheet, stay)}</dd> }
        for j, said in stay.testimonies key j {
          <dd>
            match said.reply {
              :vouched => <span class="status success">
                "{said.keeper} of {said.hostel} vouches for it"
              </span>
              :no_record => <span class="status danger">
                "{said.keeper} of {said.hostel} has no record"
              </span>
            }
            if not said.note.is_blank() { <small class="typed">"“{said.note}”"</small> }
          </dd>
        }
      </div>
    }
  </dl>
}

pub fn stays_of(sheet: Sheet, day: Day) -> List<Stay> {
  visits = day.doubtful_stays()
  sheet.stays.filter(stay => visits.has(stay.visit))
}

fn silence(sheet: Sheet, stay: Stay) -> Literal {
  if not stay.has_keeper { return "No keeper to ask" }
  match sheet.summary.stage {
    :draft | :returned => "The keeper will be asked"
    :at_desk => "Waiting for the keeper"
    :certified => "No answer came"
  }
}
