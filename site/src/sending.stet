// Where a walker's credential stands, and the buttons that send it to the desk or take it back.
import calls
import icons { Icon }
import ../../src/credentials { Sheet, Summary }

pub view StageBanner(sheet: Sheet) {
  last = sheet.history.last() else return

  match last.kind {
    :sent => <AtTheDesk summary={sheet.summary}/>
    :sent_back(explanation) => <div class="alert warning banner">
      <Icon name={icons.message_square_warning}/>
      <div><strong>"{last.by} needs something more"</strong><p class="typed">{explanation}</p></div>
    </div>
    :granted => <div class="alert success banner">
      <Icon name={icons.award}/>
      <div>
        <strong>"Your certificate has been granted"</strong>
        <p>"This walk and its stamps are now final."</p>
      </div>
      <a class="button primary" href="/walks/{sheet.summary.id}/certificate">
        "Open the certificate"
      </a>
    </div>
    :taken_back => {}
  }
}

view AtTheDesk(summary: Summary) {
  <div class="alert primary banner">
    <Icon name={icons.hourglass}/>
    <div>
      <strong>"Waiting for a volunteer"</strong>
      <p>"Your stamps can't be changed while they're at the desk."</p>
    </div>
    <button on.click={await Server.credentials.take_back(summary.id)}>"Take it back"</button>
  </div>
}

pub view SendToDesk(summary: Summary) {
  live decision = calls.deciding_on(summary.version)

  <div class="card stack">
    <h2>"Finished?"</h2>
    <p class="muted">
      "A volunteer will look over your stamps."
      if summary.open_days > 0 {
        " Hostel keepers at each end of a doubtful day will be shown your name and that date, and asked to vouch for you."
      }
    </p>
    <button on.click={await Server.credentials.send(@decision.seen)}>"Send to the desk"</button>
  </div>
}
