// The certificate, to keep or to print. Its walker and the volunteers each have an address for it.
import icons { Icon }
import locale
import ../../share/certificate { Break, Certificate }
import ../../share/geography { time_zone }
import ../../src/credentials
import ../../src/desk
import ./scallop { Scallop }
import ./shell { Shell }
import ./wording { km }

view OwnCertificate(id: Text) at "/walks/{id}/certificate" in Shell {
  live sheet = await Server.credentials.sheet(id)

  <title>"Certificate of distance"</title>
  <nav class="row"><a href="/walks/{id}">"Back to the walk"</a><PrintButton/></nav>
  <Parchment granted={@sheet.certificate}/>
}

view DeskCertificate(id: Text) at "/desk/{id}/certificate" in Shell {
  live review = await Server.desk.review(id)

  <title>"Certificate of distance"</title>
  <nav class="row"><a href="/desk/{id}">"Back to the walk"</a><PrintButton/></nav>
  <Parchment granted={@review.sheet.certificate}/>
}

view PrintButton() {
  <button class="primary end" on.click={Window.print()}><Icon name={icons.printer}/>"Print"</button>
}

view Parchment(granted: Certificate?) {
  if granted is none { <p class="empty">"This walk has no certificate yet."</p> }

  Certificate { number, walker, extent, breaks, distance, by, at } = granted else return

  <article class="parchment light">
    <Scallop/>
    <h1>"Certificate of Distance"</h1>
    <p>"The pilgrims' association, having examined their credential, certifies that"</p>
    <p class="walker">{walker}</p>
    <p>"has walked"</p>
    <p class="distance">{km(distance)}</p>
    <p class="extent">
      "setting out from {extent.from} on " <time>{locale.date(extent.first, :long)}</time>
      ", and reaching {extent.to} on " <time>{locale.date(extent.last, :long)}</time>
      if breaks.is_empty() { "." } else { "," }
    </p>
    if not breaks.is_empty() { <p class="breaks">{name_breaks(breaks)}</p> }
    <p class="motto">"Ultreia et suseia"</p>
    <footer>
      <p>"No. {number.zero_pad(5)}"</p>
      <p>"Granted by {by} on " <time>{locale.moment_date(at, :long, zone: time_zone)}</time></p>
    </footer>
  </article>
}

const most_breaks_named = 3

fn name_breaks(breaks: [Break]) -> Text {
  var parts = breaks.first_items(most_breaks_named).map(it => "from {it.from} to {it.to}")
  if breaks.size > parts.size { parts.push("{breaks.size - parts.size} more") }
  last = parts.pop() else panic("there's a break to name")
  if parts.is_empty() {
    "with a break {last}."
  } else {
    "with breaks {parts.join(", ")}, and {last}."
  }
}
