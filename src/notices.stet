// The mail that brings keepers and walkers back to the site. It has only a link, and says nothing
// of who walked where.
import error
import json { Json }
import smtp
import server/jobs
import server/mail
import server/saved_state { Tx }
import ./mail_settings
import ./state { database }

type News = stays_waiting | sent_back(id: Text) | granted(id: Text)

News is Json { is_saved = true }

data Notice { person_id: Text, news: News }

Notice is Json { is_saved = true }

data Notices {}

Notices is jobs.Queue {
  name = "notices"
  Value = Notice
}

// A keeper's mail waits this long, so that a rush of credentials makes just one.
const gathering_time = 10m

pub fn ask_keeper(edit tx: Tx, keeper_id: Str) {
  owner = "keeper {keeper_id}"
  if Notices {}.count_for(tx, owner) > 0 { return }
  Notices {}.add(edit tx, owner, Notice { person_id: keeper_id, news: :stays_waiting })
}

pub fn tell_sent_back(edit tx: Tx, walker_id: Str, id: Str) {
  Notices {}.add(edit tx, walker_id, Notice { person_id: walker_id, news: :sent_back(id) })
}

pub fn tell_granted(edit tx: Tx, walker_id: Str, id: Str) {
  Notices {}.add(edit tx, walker_id, Notice { person_id: walker_id, news: :granted(id) })
}

// Runs until the server stops. account_mail.stet logs what's wrong with the settings.
pub fn send_all() {
  (mailer, site) = (mail_settings.mailer(), mail_settings.site_url()) catch _ { return }
  Notices {}.run_calls(database, :one_peer, job => send(mailer, site, job))
}

fn send(mailer: mail_settings.Mailer, site: Href, job: jobs.Job<Notice>) {
  early_by = job.added_at + gathering_time - Clock.now()
  if job.value.news is :stays_waiting and early_by > 0s { fail jobs.again_in(early_by) }

  member = database.members().get(job.value.person_id) else return
  if member.disabled { return }
  address =
    smtp.Address.parse_international(member.name) else fail jobs.give_up(error.other("bad address"))
  (subject, link) = wording(job.value.news, site)
  message = smtp.Mail {
    sender: smtp.Mailbox { name: "Pilgrim Desk", address: mailer.sender },
    to: [smtp.Mailbox { name: "", address }],
    subject,
    text: "{subject}:\n\n{link}\n\nBuen Camino!\n",
  }

  with mail.Transport = mailer.relay {
    jobs.require_sent(mail.try_send(job.idempotency_key, message))
  }
}

fn wording(news: News, site: Href) -> (Text, Href) {
  match news {
    :stays_waiting => ("Please vouch for a pilgrim's stay", "{site}/stays")
    :sent_back(id) => ("The desk needs something more from you", "{site}/walks/{id}")
    :granted(id) => ("Your certificate is ready", "{site}/walks/{id}/certificate")
  }
}
