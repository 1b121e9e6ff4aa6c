// An earlier release gave each message a job of its own, and some may be waiting at an upgrade.
part of outbox

// Call this before the queue runs.
pub fn line_up_earlier_mail() {
  database.change(rules.no_caller(), (db, tx) => {
    for user_id in tx.members.list().items.map(member => member.id) {
      waiting = take_earlier_jobs(edit tx, user_id)
      if waiting.is_empty() { continue }

      // If the same letter went twice in a day, the later email is the later entry's.
      var letters = letters_to(db, private_rows.read_as(user_id))
      messages = waiting.reversed().map(job => Message {
        ..job.value,
        recipient: job.value.recipient else Recipient { user_id, least_rank: Role.tenant.rank() },
        letter_of: letters.swap_remove((job.value.subject, today(job.added_at))),
      })

      for message in reverse messages { db.mailroom.line_up(edit tx, user_id, message) }
    }
  })
}

// The oldest comes first, which isn't the queue's own order once one has failed.
fn take_earlier_jobs(edit tx: Tx, user_id: Str) -> List<jobs.Job<Message>> {
  var taken = List<jobs.Job<Message>>()

  // allow(mass-assignment): a job is read from the store, and no caller sends one.
  while Outbox {}.first_for(tx, user_id) is some(job) and not job.value.is_lined_up {
    Outbox {}.cancel(edit tx, job)
    taken.push(job)
  }

  taken.sorted_by(job => job.added_at)
}

// Its messages don't name their entries, so they go by the subjects that it gave, and their days.
fn letters_to(db: State, tenant: Reader) -> Map<(Text, Day), EntryKey> {
  var letters = Map<(Text, Day), EntryKey>()
  for (tenancy_id, tenancy) in db.tenancies.all_with_key(it => it.tenant, tenant.owner).to_list() {
    for position, entry in db.history(tenancy_id, tenant) {
      subject_and_day = match entry {
        :notice(it) => ("{it.step.title} about plot {tenancy.plot}", it.issued_on)
        :plan(it) => ("Plan for plot {tenancy.plot}", it.agreed_on)
        :correction(it) => ("Corrected plan for plot {tenancy.plot}", it.corrected_on)
        :inspection(_) => continue
      }

      letters[subject_and_day] = EntryKey { tenancy_id, position }
    }
  }

  letters
}
