// What the scenes share for reading emails, and for making the mail relay misbehave.
import server/scenarios { Behavior, Checkpoint, PeerResponse, checkpoint, start, wait }
import ./scene_accounts { id_of, signed_in }

// Returns each email that this causes, as its reader's name, its subject and its words.
pub fn mail_from(scene: fn()) -> List<Text> {
  wait(1m)
  since = checkpoint()
  scene()
  wait(1m)
  mail = ["ann", "bo", "sam"].flat_map(name => {
    since.outgoing_calls("MAIL {name}@example.com").map(sent => {
      words = scenarios.last_as_reply([sent]).body.lines().filter(line => not line.is_blank())
      "{name}|{sent.header("subject")}|{words.join("|")}"
    })
  })

  expect since.outgoing_calls("MAIL").size == mail.size
  mail.sorted()
}

pub fn subjects_for(name: Str, since: Checkpoint) -> List<Text> {
  since.outgoing_calls("MAIL {name}@example.com").map(sent => sent.header("subject"))
}

// Has the relay answer this way for one person's address, and take everyone else's mail.
pub fn answer_for(name: Str, response: PeerResponse) {
  behavior = Behavior { response, path: "{name}@example.com" }
  scenarios.set_peer_behavior("smtp", behavior, optional: true)
}

// Jumps ahead, and then waits for long enough that a try has ended.
pub fn pass_time(time: Duration) {
  wait(5s)
  scenarios.move_clock(time - 25m)
  wait(25m)
}

// Restarts a scene that runs `main.upgrade`, with these emails waiting for Ann.
pub fn upgrade_with_waiting(subjects: List<Text>) {
  user_id = id_of(signed_in("sec"), "ann")
  start([copy user_id] + subjects)
  start([user_id])  // or the next start would have the same arguments
}
