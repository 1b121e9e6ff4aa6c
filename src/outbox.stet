// The app's own mail. A message is queued in the change that causes it, so it only goes out if that
// change is saved, and it's tried again for three days if the relay is down.
//
// A queue's jobs run in any order, so each person has only one. Their later messages are held here
// until it has been sent or dropped.
part earlier_mail

import error
import json { Json }
import logging
import smtp
import server/jobs
import server/mail
import server/private_rows { Reader }
import server/rules
import server/saved_state { Tx }
import server/store
import ../share/calendar { Day }
import ./mail_settings
import ./roles { Role }
import ./state { database, State }
import ./today { today }

const time_to_try = 72h

data Recipient { user_id: Text, least_rank: Int }
Recipient is Json { is_saved = true }

// The entry in a plot's history whose letter a message is.
pub data EntryKey { tenancy_id: Text, position: Int }
pub EntryKey is Json { is_saved = true }

// Mail that an earlier release queued isn't lined up, and may have no `recipient`.
data Message {
  address: Text,
  subject: Text,
  text: Text,
  recipient: Recipient? = none,
  letter_of: EntryKey? = none,
  is_lined_up: Bool = false,
}

Message is Json { is_saved = true }

data Outbox {}

Outbox is jobs.Queue {
  name = "outbox"
  Value = Message
}

// A letter whose email didn't go. Its entry's key is all that's kept.
data Unsent {}

pub type Mailroom {
  // By reader, and place in their line.
  held: store.Table<(Text, Int), Message> = store.Table(),

  // By tenancy, and position in its history.
  unsent: store.Table<(Text, Int), Unsent> = store.Table(),
}

pub Mailroom is store.Tables

pub fn Mailroom.new() -> Mailroom { Mailroom {} }

pub fn Mailroom.mail_to(
  edit self,
  edit tx: Tx,
  user_id: Str,
  subject: Str,
  text: Str,
  least_role: Role = :tenant,
  letter_of: EntryKey? = none,
) {
  member = tx.members.get(user_id) else return @note_unsent(letter_of)
  if member.disabled { return @note_unsent(letter_of) }
  recipient = Recipient { user_id, least_rank: least_role.rank() }
  @line_up(edit tx, user_id, Message { address: member.name, subject, text, recipient, letter_of })
}

pub fn Mailroom.mail_other_secretaries(edit self, edit tx: Tx, subject: Str, text: Str) {
  ids = tx.members.list().items
    .filter(member => member.role >= Role.secretary.rank() and member.id != tx.user_id)
    .map(member => member.id)
  for id in ids { @mail_to(edit tx, id, subject, text, least_role: :secretary) }
}

pub fn Mailroom.is_unsent(self, tenancy_id: Str, position: Int) -> Bool {
  @unsent.has((tenancy_id, position))
}

pub fn Mailroom.has_unsent(self, tenancy_id: Str) -> Bool { @unsent.count_under(tenancy_id) > 0 }

fn Mailroom.note_unsent(edit self, letter_of: EntryKey?) {
  if letter_of is some(entry) { @unsent.put((entry.tenancy_id, entry.position), Unsent {}) }
}

fn Mailroom.line_up(edit self, edit tx: Tx, user_id: Str, take message: Message) {
  message.is_lined_up = true
  if Outbox {}.count_for(tx, user_id) == 0 { return Outbox {}.add(edit tx, user_id, message) }
  last_place = @held.all().under(user_id).reversed().limit(1).keys().first()?.1 else 0
  @held.insert((user_id, last_place + 1), message)
}

// This is in the change that removes the job, so no crash can leave a line without one.
fn Mailroom.finish(edit self, edit tx: Tx, message: Message, outcome: Outcome) {
  if outcome is :dropped { @note_unsent(message.letter_of) }
  user_id = message.recipient?.user_id else return
  for (key, next) in @held.all().under(user_id).limit(1).to_list() {
    @held.remove(key)
    Outbox {}.add(edit tx, user_id, next)
  }
}

// Runs until the server stops. If the queue itself gave a job up, nothing would finish it.
pub fn send_queued() {
  // allow(mass-assignment): a job is read from the store, and no caller sends one.
  Outbox {}.run(
    database,
    :one_peer,
    deliver,
    (db, tx, message, outcome) => db.mailroom.finish(edit tx, message, outcome),
    options: jobs.Options { give_up: :not_ever },
  )
}

type Outcome = sent | dropped

// Fails if the message is to be tried again.
fn deliver(job: jobs.Job<Message>) -> Outcome {
  claim if succeeds and result is :sent { mail.try_send_smtp returned :done(_) }

  if job.value.recipient is some(recipient) and not recipient.has_access() { return :dropped }

  send(job.value, job.idempotency_key) catch e {
    if Clock.now() - job.added_at < time_to_try { fail e }
    drop(e)
  }
}

fn drop(reason: error.Error) -> Outcome {
  logging.error("outbox: gave up on an email: {reason}")
  :dropped
}

// An account can be withdrawn, disabled or demoted while its mail is waiting.
fn Recipient.has_access(self) -> Bool {
  database.members().get(@user_id) is some(member)
    and not member.disabled
    and member.role >= @least_rank
}

fn send(message: Message, key: Str) -> Outcome {
  mailer = mail_settings.mailer()
  address =
    smtp.Address.parse_international(message.address) else return drop(error.other("bad address"))
  email = smtp.Mail {
    sender: smtp.Mailbox { name: "", address: mailer.sender },
    to: [smtp.Mailbox { name: "", address }],
    subject: message.subject,
    text: "{message.text}\n\n{mail_settings.site_url()}\n",
  }

  verdict = mail.try_send_smtp(mailer.relay, key, email)
  if verdict is :give_up(refusal, _) { return drop(refusal) }
  jobs.require_sent(verdict)
  :sent
}
