// A keeper's list of the stays that they're asked to vouch for.
import locale
import ../../src/vouching { Request }
import ./layout { Field, NoDefaultButton }
import ./shell { Shell }

view StaysScreen() at "/stays" in Shell {
  live requests = await Server.vouching.requests()

  <title>"Stays to vouch for"</title>
  <header>
    <hgroup>
      <h1>"Stays to vouch for"</h1>
      <p>
        "Each of these pilgrims has a doubtful day, or a stay that you had no record of. Were they at your hostel on the date shown?"
      </p>
    </hgroup>
  </header>
  if @requests.is_empty() { <p class="empty">"Nobody needs your word just now."</p> }
  <ul class="requests">
    for request in @requests
        key "{request.question.walker_id} {request.question.visit.town} {request.question.visit.date}" {
      <RequestCard request={request}/>
    }
  </ul>
}

view RequestCard(request: Request) {
  var is_changing = false

  <li class="card stack">
    <hgroup>
      <h2>{request.walker}</h2>
      <p>"{request.town} · {locale.date(request.question.visit.date, :full)}"</p>
    </hgroup>
    if request.reply is some(reply) and not @is_changing {
      <div class="row">
        match reply {
          :vouched => <span class="status success">"You vouched for this stay"</span>
          :no_record => <span class="status danger">"You have no record of it"</span>
        }
        <button class="link end" on.click={@is_changing = true}>"Change"</button>
      </div>
      if not request.note.is_blank() { <p class="muted typed">"“{request.note}”"</p> }
    } else {
      <AnswerForm request={request} on.done={@is_changing = false}/>
    }
  </li>
}

view AnswerForm(request: Request, on.done) {
  // allow(unchecked-edit): this form starts out blank, and a keeper replaces only their own answer.
  <form
    on.submit={
      await Server.vouching.answer(request.question, form)
      on.done()
    }
  >
    <Field label="Note for the walker and the desk (optional)" name="note"/>
    <div class="row">
      <NoDefaultButton/>
      <button class="primary" name="reply" value="vouched">"They were here"</button>
      <button name="reply" value="no_record">"I have no record"</button>
    </div>
  </form>
}
