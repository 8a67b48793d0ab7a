// Mails notices. Each is saved with the change that caused it, so a crash or an outage can't lose
// it.
import error
import json { Json }
import smtp
import server/jobs
import server/mail
import server/saved_state { Tx }
import ./mail_settings
import ./roles { Role }
import ./state { database }

// The mail links to the request if there is one, and otherwise to the home screen.
pub data Notice { subject: Text, text: Text, request_id: Text? = none }

pub Notice is Json { is_saved = true }

data Letter { person_id: Text, notice: Notice }

Letter is Json { is_saved = true }

data Outbox {}

Outbox is jobs.Queue {
  name = "notices"
  Value = Letter
}

pub fn tell(edit tx: Tx, person_id: Str, notice: Notice) {
  if person_id != tx.user_id {
    Outbox {}.add(edit tx, person_id, Letter { person_id, notice })
  }
}

pub fn tell_managers(edit tx: Tx, notice: Notice, except_id: Str = "") {
  managers = tx.members.list().items
    .filter(member => member.role >= Role.manager.rank() and member.id != except_id)
  for manager in managers { tell(edit tx, manager.id, notice) }
}

// Runs until the server stops.
pub fn send_all() { Outbox {}.run_calls(database, :one_peer, send) }

fn send(job: jobs.Job<Letter>) {
  Letter { person_id, notice } = job.value

  // A server with no mail settings says so when it starts, and works without notices.
  (mailer, site_url) = (mail_settings.mailer(), mail_settings.site_url()) catch _ { return }
  member = database.members().get(person_id) else return
  if member.disabled { return }

  address =
    smtp.Address.parse_international(member.name) else fail jobs.give_up(error.other("bad address"))
  link: Href = if notice.request_id is some(id) { "{site_url}/requests/{id}" } else { site_url }
  message = smtp.Mail {
    sender: smtp.Mailbox { name: "Covered", address: mailer.sender },
    to: [smtp.Mailbox { name: "", address }],
    subject: notice.subject,
    text: "{notice.text}\n\n{link}\n",
  }

  jobs.require_sent(mail.try_send_smtp(mailer.relay, job.idempotency_key, message))
}
