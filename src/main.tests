// Scenes run the real main on a simulated network, disk and clock.
import server/scenarios
import ./scene_accounts { signed_in }  // so that stet eval has it
import ./scenes                        // so that stet eval has it

// Starts the server and runs a scene.
pub fn play(scene: fn()) { scenarios.run(main, settings: scene_settings(), scene) }

// This is main, but it can be started with someone's id, and the subjects of the emails that an
// earlier release is to have left waiting for them.
pub fn upgrade() -> u8 {
  args = Env.args().map(arg => "{arg}")
  if args.first() is some(user_id) {
    outbox.queue_as_earlier_release(user_id, args[1..]) catch _ { return 1 }
  }

  main()
}

pub fn scene_settings() -> List<Text> {
  [
    "ADMIN_EMAIL=sec@example.com",
    "ADMIN_PASSWORD=a-password",
    "SMTP={scenarios.mail_relay_address("smtp")}",
    "MAIL_FROM=app@example.com",
    "SITE_URL=https://app.example",
  ]
}
