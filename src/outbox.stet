// The app's own mail. A message is queued in the change that causes it, so it only goes out if that
// change is saved, and it's tried again for three days if the relay is down.
import error
import json { Json }
import smtp
import server/jobs
import server/mail
import server/saved_state { Tx }
import ./mail_settings
import ./roles { Role }
import ./state { database }

data Recipient { user_id: Text, least_rank: Int }
Recipient is Json { is_saved = true }

// Mail that an earlier build queued has no `recipient`.
data Message { address: Text, subject: Text, text: Text, recipient: Recipient? = none }
Message is Json { is_saved = true }

data Outbox {}

Outbox is jobs.Queue {
  name = "outbox"
  Value = Message
}

pub fn mail_to(edit tx: Tx, user_id: Str, subject: Str, text: Str, least_role: Role = :tenant) {
  member = tx.members.get(user_id) else return
  if member.disabled { return }
  recipient = Recipient { user_id, least_rank: least_role.rank() }
  Outbox {}.add(edit tx, user_id, Message { address: member.name, subject, text, recipient })
}

pub fn mail_other_secretaries(edit tx: Tx, subject: Str, text: Str) {
  ids = tx.members.list().items
    .filter(member => member.role >= Role.secretary.rank() and member.id != tx.user_id)
    .map(member => member.id)
  for id in ids { mail_to(edit tx, id, subject, text, least_role: :secretary) }
}

// Runs until the server stops.
pub fn send_queued() {
  Outbox {}.run_calls(database, :one_peer, job => send(job.value, job.idempotency_key))
}

// An account can be withdrawn, disabled or demoted while its mail is waiting.
fn Recipient.has_access(self) -> Bool {
  database.members().get(@user_id) is some(member)
    and not member.disabled
    and member.role >= @least_rank
}

fn send(message: Message, key: Str) {
  if message.recipient is some(recipient) and not recipient.has_access() { return }

  mailer = mail_settings.mailer()
  address = smtp.Address.parse_international(message.address)
    else fail jobs.give_up(error.other("bad address"))
  email = smtp.Mail {
    sender: smtp.Mailbox { name: "", address: mailer.sender },
    to: [smtp.Mailbox { name: "", address }],
    subject: message.subject,
    text: "{message.text}\n\n{mail_settings.site_url()}\n",
  }

  jobs.require_sent(mail.try_send_smtp(mailer.relay, key, email))
}
