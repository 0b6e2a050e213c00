// What has happened to a credential, newest first.
import locale
import ../../share/credential { Event }

pub view History(events: List<Event>) {
  if events.is_empty() { return }
  <div class="stack">
    <h2>"History"</h2>
    <ol class="list history">
      for i, event in events.reversed() key i {
        <li>
          <div>
            match event.kind {
              :sent => "{event.by} sent it to the desk."
              :taken_back => "{event.by} took it back."
              :sent_back(explanation) => "{event.by} sent it back: “{explanation}”"
              :granted => "{event.by} granted the certificate."
            }
            <small>{locale.date_time(event.at)}</small>
          </div>
        </li>
      }
    </ol>
  </div>
}
