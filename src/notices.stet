// The emails that tell a label about its batches. None of them names a label.
import error
import json { Json }
import smtp
import server/backend { Tx }
import server/jobs
import server/mail
import ./mail_settings
import ./state { database, State }

pub type News = invited | confirmed | called_off

News is Json

data Notice { label_id: Text, batch_id: Text, news: News }

Notice is Json { is_saved = true }

data Notices {}

Notices is jobs.Queue {
  name = "notices"
  Value = Notice
}

// Queues one email for each label that's behind these requests.
pub fn tell(db: State, edit tx: Tx, request_ids: [Text], batch_id: Str, news: News) {
  labels = Set.of(db.requests.get_all(request_ids).map(((_, request)) => copy request.label_id))
  for label_id in labels {
    Notices {}.add(edit tx, batch_id, Notice { label_id, batch_id, news })
  }
}

// Sends the queued emails until the server stops.
pub fn send_all() {
  Notices {}.run_calls(database, :one_peer, job => send(job.value))
}

// If this fails, it's called again later.
fn send(notice: Notice) {
  member = database.members().get(notice.label_id) else return
  batch = database.state().saved_batch(notice.batch_id)
  shade = database.state().saved_shade(batch.shade_id)
  is_stale = notice.news is :invited and batch.status is not :gathering
  if member.disabled or is_stale { return }

  mailer = mail_settings.mailer()
  address =
    smtp.Address.parse_international(member.name) else fail jobs.give_up(error.other("bad address"))
  link: Href = "{mail_settings.site_url()}/batches/{notice.batch_id}"
  (subject, text) = wording(notice.news, "{shade.name}, lot {batch.lot}")
  email = smtp.Mail {
    sender: smtp.Mailbox { name: "Dye Lot Partners", address: mailer.sender },
    to: [smtp.Mailbox { name: "", address }],
    subject,
    text: "{subject}. {text}\n\n{link}\n",
  }

  jobs.require_sent(mail.try_send_smtp(mailer.relay, "", email))
}

fn wording(news: News, batch: Str) -> (Text, Text) {
  match news {
    :invited =>
      ("You're invited to {batch}", "See the terms, and the time that you have to answer:")
    :confirmed => ("The mill has confirmed {batch}", "Meet your partners:")
    :called_off => ("The mill has called off {batch}", "Your kilos are back on the board.")
  }
}
