// A volunteer's decision on one doubtful day.
import calls
import locale
import ../../share/days { Day }
import ../../share/testimony { stays_of }
import ../../src/atlas { Atlas }
import ../../src/credentials { Sheet }
import ../../src/desk { Case }
import ./layout { Field, NoDefaultButton }
import ./wording { describe_leg }

pub view RulingControls(sheet: Sheet, day: Day, known: Atlas) {
  var is_changing = false
  live ruling = sheet.walk.ruling_on(day)
  live decision = calls.deciding_on(Case {
    id: sheet.summary.id,
    day,
    stays: stays_of(day, sheet.stays),
    ruling: @ruling,
  })

  live date = locale.date(day.date, :month_and_day)

  if @ruling is not none and not @is_changing {
    <div>
      <button class="small" aria-label="Reconsider {@date}" on.click={@is_changing = true}>
        "Reconsider"
      </button>
    </div>
  } else {
    <form
      on.submit={
        await Server.desk.rule(@decision.seen, form)
        form.reset()
        @is_changing = false
      }
    >
      <Field label="Reason, which the walker will see" aria-label="Reason for {@date}" name="note"/>
      <div class="row">
        <NoDefaultButton/>
        <button name="verdict" value="counted" aria-label="Count {@date}">"Count this day"</button>
        <button name="verdict" value="left_out" aria-label="Leave out {@date}">
          "Leave it out"
        </button>
      </div>
      if day.legs_on_foot().size > 1 { <ChooseLegs day={day} date={@date} known={known}/> }
    </form>
  }
}

view ChooseLegs(day: Day, date: Text, known: Atlas) {
  <fieldset>
    <legend>"Or leave out only some ways, and count the rest"</legend>
    // A tick mustn't pass to another leg if the day changes.
    for at in day.legs_on_foot() key (at, day.legs[at].from.town, day.legs[at].to.town) {
      <label>
        <input type="checkbox" name="verdict.left_out_in_part" value={at}/>
        {describe_leg(known, day.legs[at])}
      </label>
    }
    <div>
      <button
        name="verdict"
        value="left_out_in_part"
        aria-label="Leave out the ticked ways of {date}"
      >
        "Leave out the ticked ways"
      </button>
    </div>
  </fieldset>
}
