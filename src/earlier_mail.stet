// An earlier release gave each message a job of its own, and some may be waiting at an upgrade.
part of outbox

// Call this before the queue runs.
pub fn line_up_earlier_mail() {
  database.change(rules.no_caller(), (db, tx) => {
    for user_id in tx.members.list().items.map(member => member.id) {
      for job in take_earlier_jobs(edit tx, user_id) {
        recipient = job.value.recipient else Recipient { user_id, least_rank: Role.tenant.rank() }
        db.mailroom.line_up(edit tx, user_id, Message { ..job.value, recipient })
      }
    }
  })
}

// The oldest comes first, which isn't the queue's own order once one has failed.
fn take_earlier_jobs(edit tx: Tx, user_id: Str) -> List<jobs.Job<Message>> {
  var taken = List<jobs.Job<Message>>()

  // allow(mass-assignment): a job is read from the store, and no caller sends one.
  while Outbox {}.first_for(tx, user_id) is some(job) and not job.value.is_lined_up {
    Outbox {}.cancel(edit tx, job)
    taken.push(job)
  }

  taken.sorted_by(job => job.added_at)
}
