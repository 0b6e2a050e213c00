// The form that adds a stamp, and the row of stamps on one day.
import icons { Icon }
import locale
import tab
import time { Date }
import extra/sortable { Sortable }
import widgets/toasts
import ../../share/credential { Stamp }
import ../../share/geography { time_zone }
import ../../src/atlas { Atlas }
import ../../src/credentials { Sheet }
import ./layout { Field }
import ./pickers { TownPicker }
import ./wording { town_name }
import ../../src/stamps

pub view NewStamp(sheet: Sheet, known: Atlas) {
  var today = today_in_spain()

  // Timers stop while a device is asleep, so one that's set for midnight would run late. The date
  // is read again on each minute, on coming back into view, and as the form is filled in.
  task follow_the_date {
    run while tab.visible

    loop {
      @today = today_in_spain()
      await sleep(1m - Duration.from_ms(Clock.now().ms() % 1m.ms()))
    }
  }

  // allow(unchecked-edit): the date is only a suggestion.
  <form
    class="card new-stamp"
    on.input={@today = today_in_spain()}
    on.submit={
      await Server.stamps.add(sheet.summary.id, form)
      form.reset()
      Window.focus_match(".new-stamp input", 0)
    }
  >
    <h2>"Add a stamp"</h2>
    <TownPicker label="Town" name="town" known={known}/>
    <Field label="Date" name="date" type="date" value={next_date(sheet, @today)} required/>
    <Field label="Stamped at (optional)" name="place" placeholder="Albergue, church or bar"/>
    <label>
      <input name="is_by_ride" type="checkbox"/> "I got here by a ride, such as a bus or taxi"
    </label>
    <button class="primary">"Add stamp"</button>
    <small class="muted" role="status">
      if sheet.stamps.max_by(stamp => stamp.id) is some(last) {
        "Last added: {town_name(known, last.town)}, {locale.date(last.date)}."
      } else {
        "Begin with the town that you set out from, and skip any that isn't listed."
      }
    </small>
  </form>
}

fn today_in_spain() -> Date? { locale.local_date(Clock.now(), zone: time_zone) }

// Most people copy out one stamp a day, in order.
fn next_date(sheet: Sheet, today: Date?) -> Date? {
  last = sheet.walk.days.last()?.date else return today
  min(try last.plus_days(1), try today)
}

pub view DayStamps(id: Text, stamps: List<Stamp>, known: Atlas, may_edit: Bool) {
  if may_edit and stamps.size > 1 {
    <Sortable
      class="stamps"
      label="Stamps, in the order that you got them"
      items={stamps}
      id={stamp => stamp.id}
      name={stamp => town_name(known, stamp.town)}
      flow={:across}
      on.move={await Server.stamps.move(id, value.id, value.before)}
    >
      view row(stamp) {
        <InkStamp id={id} stamp={stamp} known={known} may_edit={true}/>
      }
    </Sortable>
  } else {
    <ul class="stamps">
      for stamp in stamps {
        <li>
          <InkStamp id={id} stamp={stamp} known={known} may_edit={may_edit}/>
        </li>
      }
    </ul>
  }
}

view InkStamp(id: Text, stamp: Stamp, known: Atlas, may_edit: Bool) {
  live town = town_name(known, stamp.town)

  <div class="ink ink-{stamp.town % 4}">
    <div>
      <strong>{@town}</strong>
      if not stamp.place.is_blank() { <small>{stamp.place}</small> }
      if stamp.is_by_ride { <small class="mark">"By a ride"</small> }
    </div>
    if may_edit {
      <button
        class="plain"
        title="Reached by a ride"
        aria-label="Reached {@town} by a ride, {locale.date(stamp.date)}"
        aria-pressed={stamp.is_by_ride}
        on.click={await Server.stamps.mark(id, stamp.id, not stamp.is_by_ride)}
      >
        <Icon name={icons.bus}/>
      </button>
      <button
        class="plain"
        aria-label="Remove {@town}, {locale.date(stamp.date)}"
        on.click={remove(id, stamp, @town)}
      >
        <Icon name={icons.x}/>
      </button>
    }
  </div>
}

// This is outside the view, so that Undo outlasts the stamp.
action remove(id: Text, stamp: Stamp, town: Text) {
  skip if running for stamp

  saved = await Server.stamps.remove(id, stamp.id)
  if await toasts.show_with_button("Removed the stamp from {town}.", "Undo") {
    await Server.stamps.put_back(id, saved else stamp)
  }
}
