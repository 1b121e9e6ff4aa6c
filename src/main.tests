// Scenes run the real main on a simulated network, disk and clock.
import test_tabs { css, open_tab }
import server/scenarios { checkpoint }
import ./scene_accounts { mailed_code, sign_in_by_form, signed_in }  // stet eval has these too
import ./scenes                                                      // so that stet eval has it

// Starts the server and runs a scene.
pub fn play(scene: fn()) { scenarios.run(main, settings: scene_settings(), scene) }

// This is main, but it can be started with someone's id, and the subjects of the emails that an
// earlier release is to have left waiting for them.
pub fn upgrade() -> u8 {
  args = Env.args().map(arg => "{arg}")
  if args.first() is some(user_id) {
    outbox.queue_as_earlier_release(user_id, args[1..]) catch _ { return 1 }
  }

  main()
}

pub fn scene_settings() -> List<Text> {
  [
    "ADMIN_EMAIL=sec@example.com",
    "ADMIN_PASSWORD=a-password",
    "SMTP={scenarios.mail_relay_address("smtp")}",
    "MAIL_FROM=app@example.com",
    "SITE_URL=https://app.example",
  ]
}

test "README.md's example leads from the first start to a tenant's deadline"
    with scenarios, test_tabs {
  play(() => {
    (tab, since) = (open_tab("/"), checkpoint())
    sign_in_by_form(tab, "sec", "a-password")

    tab.click("People")
    tab.click("Invite someone")
    tab.type("Their name", "Ann")
    tab.type("Their email", "ann@example.com")
    tab.click("Invite")
    code = mailed_code("ann", since)

    tab.click("Plots")
    tab.type("Plot numbers", "1")
    tab.click("Add plots")
    tab.click("Let plot 1")
    tab.type("Let to", "Ann (ann@example.com)")
    tab.click("Let the plot")

    tab.click("Inspect")
    tab.click(css(".tile"))
    tab.type("Cultivated", "40")
    tab.click("Record")

    tab.click("Notices")
    tab.click("Issue friendly word for plot 1")
    tab.click("Issue it")

    tab.visit("/reset#{code}")
    tab.type("Password", "dig-for-victory")
    tab.click("Set password")
    tab.click("Sign in with it")
    sign_in_by_form(tab, "ann", "dig-for-victory")
    expect tab.is_visible("The deadline is 15 March 2027")
  })
}
