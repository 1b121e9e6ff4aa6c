# Allotment inspections

This is a web app for one allotment site. It helps the committee to warn tenants fairly about plots that aren't being cultivated.

Volunteers record how much of each plot is cultivated. If a plot falls below the pass mark, an officer can issue a friendly word, which gives its tenant a deadline. A failure after that deadline leads to a first notice, and then to a final notice. Those are the three *steps*, and the one in force is the plot's *warning*. A failure after the last deadline marks the plot "For the committee", though the app never ends a tenancy by itself. One pass clears everything, and the next failure starts again at a friendly word.

Only *growing days* count towards a deadline. Those are the days outside the winter break and any time that the secretary has excused. Each tenant sees their own results, their deadline, and a calendar of the days behind it.

For a plot that takes time, an officer can agree a *plan* with targets instead, and inspections that meet them don't count against the tenant. If its days were typed too low, an officer can *correct* them.

NOTES.md says who may do what, and has the rest of the rules.

## Try it
Start the server from this folder. The two settings add the first secretary.

    ADMIN_EMAIL=sec@example.com ADMIN_PASSWORD=try-the-allotments stet run

Leave it running. It saves in the folder data/, and prints each email in place of sending it.

1. Open http://127.0.0.1:8080, and sign in as `sec@example.com` with the password `try-the-allotments`.
2. Under **People**, press **Invite someone**. Enter the name `Ann` and the email `ann@example.com`, leave her role as Tenant, and press **Invite**.
3. Under **Plots**, type `1` and press **Add plots**. Press **Let** beside the plot, choose Ann, and press **Let the plot**.
4. Under **Inspect**, press plot 1's tile. Slide to 40%, which is below the pass mark of 75%, and press **Record**.
5. Under **Notices**, press **Issue friendly word**, and then **Issue it**. The server prints Ann's letter.
6. Further up in what the server printed, find "You're invited". Open the link below it, which starts with `http://127.0.0.1:8080/reset#`, and leave out its quotes. Type the password `dig-for-victory`, and press **Set password**.
7. Press **Sign in with it**, and sign in as `ann@example.com` with that password.

Ann's page now gives her deadline, which is 14 days from today. If today is 1 March 2027, it says "The deadline is 15 March 2027".

To start again, stop the server with Ctrl-C and delete data/.

## Running a real site
First put the app online, as the end of this file says. Then invite everyone under **People**, let the plots under **Plots**, and set the winter break, the pass mark and the grace periods under **Rules**. From then on, volunteers work under **Inspect**, officers under **Notices**, and the secretary answers tenants' requests under **Time off**.

Nobody can join uninvited. Any secretary can demote or disable another, so a new one can take over from one who has left.

A tenant is emailed each step, each plan or correction, and each answer to a request. The secretary is emailed each new request. An email that can't be sent is tried for three days, and then dropped. It's dropped at once if the relay refuses it for good, as with "552 Mailbox full" or an unknown address. Nothing is sent to someone who has lost access, as when their account is disabled.

If a warning's or a plan's email is lost in one of those ways, officers see "Email not sent", and the plot's page says which letter to print. Its days count all the same.

## Limits
- A pass that's typed up after a later failure is refused. To get it in, withdraw the failure, and record both in order.
- No email is sent when a pass is withdrawn, a plot goes to the committee or a tenancy is ended.
- A plan can't be shortened, and it goes on even if the inspection that led to it is withdrawn.
- A slip in a winter break can be permanent as soon as it's saved, since no deadline may come forward.
- An email address can't be changed. If a plot was let to the wrong person, the right tenancy can't be given its true first day.
- The volunteer's slider may miss a letter's pass mark that isn't a multiple of 5.
- A secretary can help their own plot in three ways. They can add a winter break before a failure is typed up, lower the pass mark for a day, or end the tenancy behind a mistaken pass.
- Among decided requests, searching for "approved" works, but "Excused" finds none.
- An email's three days only start when its turn comes. So in a long outage, each email that's ahead of a warning can put off "Email not sent" by up to three more days.
- The app can't see a bounce that comes after the relay has taken an email.

## What's proved and what's only tested
A rule that's proved holds for every input. One that's only tested has held for the cases that the tests tried.

The proofs are about the server: how it works out where a plot stands, and what it can save. They trust Stet's store, and are about calls that don't panic. A rule about what's saved covers every change that this build makes, but not rows that another build saved.

Three things are only tested for all of the rules.
- **Screens and emails.** What a report, a row of the board or a letter holds is proved as the server builds it. It's only tested that this is then shown, printed or mailed, with its dates spelled rightly and no plot or request left out. The order in which emails are sent is only tested too.
- **Forms.** It's only tested that a proper form is accepted and saved as it was typed, that one which is out of date is refused, and that a refusal gives the right reason.
- **Dates and order.** Tests alone check which day it is in England, which day a form suggests, and that a history is read back in the order that it was saved. An inspection's date is taken from the volunteer's form, so no proof says that it's the day of the visit.

In the lists below, everything is proved apart from the sentences *in italics*. A step is "set aside" when it stops counting, as when time is excused afterwards or its inspection is withdrawn. A plot's "report" is what its page is drawn from, and "the board" is the officers' list under Notices.

### Warnings
- A deadline is the growing day that completes the grace period. It skips every winter day and every day that's excused for that tenant, and no other. *The count of days left is only tested.*
- More time off never makes a step's deadline sooner. If it sets the step aside, the plot goes back to an earlier step, whose deadline may have passed.
- The steps go in order. Each needs a failure from the 28 days before it's issued, with no pass in between. That holds even for a step that an earlier build saved. Only that tenancy's own history counts.
- A warning advances only on a failure that's dated after the tenant has had all of its growing days. Such a failure always counts, until it lapses or is withdrawn, or is followed by a pass, a plan, a correction or an inspection that's on track.
- Only the step that's due can be issued, and then nothing is due. So two officers can't issue the same step twice, unless it has been set aside or a pass has cleared it. *It's only tested that a step which has been set aside never counts again.*
- A step is dated today. It gets the site's grace period, unless the same step had a longer one since the last pass, when it gets the longest. *It's only tested that it takes the right one of the site's three grace periods.*
- An inspection is judged by the site's pass mark, or by a lower one if the plot's warning or its plan's last target has one. A warning's mark is that of the failure that it was issued for, or of the one that its letter now cites if that's lower. *It's only tested that the letter gives that mark and cites the right failure. The mark for a step that an earlier build saved is only tested too.*

### Plans
- Only an officer agrees a plan, dated today, for someone else's running tenancy that isn't in good order and has had no plan since its last pass.
- A plan has one to four targets, whose percentages and days both rise. The last is the plot's pass mark, and the others are positive multiples of 5. *The form's suggestions and dates are only tested.*
- A plan removes any step that's due, leaves the warning as it is, and lasts until a pass.
- Under a plan, an inspection fails only if it's below both the pass mark and the latest target whose growing days had all gone by. Any other leaves nothing due, unless it's withdrawn. *It's only tested that the history names the target that it was held to.*
- Only an officer corrects a plan, dated today, on someone else's running tenancy, and no later than its first target's date. *It's only tested that the page offers "Correct the days" to just those officers, and just until then.*
- A correction raises at least one figure and lowers none, and the days still rise. It changes no percentage and no warning. From then on, inspections are held to its targets. *It's only tested that it changes no earlier result, removes no due step, and is mailed once.*

### What people are told
- A plot's report has the step that's due, the warning in force, its deadline, the mark for the next inspection, and the day of a failure that's now too old for a step. *The history that it lists is only tested.*
- The report has every target of the plan, as last corrected, each dated on the growing day that completes its days. *Tests alone check which target it calls next, and whether it says that the plot is behind its plan.*
- A row of the board has the same warning and deadline, and the first target whose date hasn't passed. *The rest of the row is only tested, including its status and "Has asked for time".*
- On a running tenancy, the report and the board's row tell an officer "Email not sent" just when the letter of the warning in force, or of the plan as last corrected, is noted as unsent. Its tenant is never told that. An email only counts as sent if the relay took it. *It's only tested that each letter whose email was dropped or never queued is noted, and no other.*
- When a step is offered to an officer, it's the one that's due, with the deadline that it would set. *It's only tested that each due step is offered on the board and the plot's page.*
- On a running tenancy, every warning has a letter with its deadline, and every plan has one with the report's targets. *The letters' other words are only tested.*
- A request comes to the secretary with a forecast for each of that tenant's plots that has a warning or a plan. *The steps and dates in that forecast are only tested.*

### Who may do and see what
- Nobody inspects their own plot, warns themselves or decides their own request. Nor do they end their own tenancy while it has a warning or a plan, or is due a warning.
- No tenancy is ended while approving all of its tenant's waiting requests would undo "For the committee", or change the step that's due. *It's only tested that no other request holds an ending up, and that this covers a request which would save the plot by itself.*
- Only a secretary changes the plots, tenancies, winter breaks, pass mark or grace periods. *It's only tested that nobody else invites people or gives roles, and that an invitation never renames someone or changes their role.*
- An inspection is recorded within 14 days of its date, which is within the tenancy and after the last one that stands. Nobody records more than 20 of one tenancy in a day. *It's only tested that the right ones count towards the 20, including those that were withdrawn.*
- A volunteer withdraws only their own inspection, on the day that they recorded it. Nobody withdraws a pass after the day that it was recorded, or once anything has followed it.
- The server finds a volunteer's latest inspection of a plot that they recorded today and that stands, whatever has followed it. *It's only tested that their tile shows it, and leads to its withdrawal.*
- A history is only added to, apart from marking an inspection as withdrawn. A tenancy can be ended, but not otherwise changed or removed.
- An answer doesn't change a request's tenant, days or reason. Excused time is never taken back, and nor is a winter day that has begun. *It's only tested that winters don't overlap, that a request overlaps none of its tenant's that are waiting or approved, and that a tenant has at most three waiting.*
- The check on a winter break or excused time accepts just those of 1 to 184 days that start within 366 days of today. *It's only tested that every new or changed period is put through that check.*
- A plot's history and its report go only to its tenant or an officer, and the tenant's report leaves each inspector blank, whatever their role. A request's reason goes only to its tenant or a secretary, though officers see the excused days. A volunteer gets no findings but their own. *It's only tested that nothing else in a reply, a refusal or an email gives a secret away, such as a plot's warning or plan to a volunteer.*

### What's checked on every change
These rules aren't wholly proved, but the server refuses any change that would break one.
- A plot has one tenant at a time.
- Only the secretary sets someone else's name.
- Changing or removing a winter break never brings a deadline or a plan's date forward. It's proved that the check covers every running tenancy, and refuses an earlier date. It's only tested that it compares the right calendars.
- No secretary undoes a step against themselves by changing the winter break. It's proved that the check covers each plot that they rent, and refuses any change to its warning, its due step or "For the committee". It can't cover a visit that hasn't been typed up yet.

For those last two, it's only tested that harmless changes are allowed, and that the check also covers a warning or a plan that would come back if today's pass were withdrawn.

### How the rest is tested
- **src/model.tests** plays generated seasons on the real server and on a plain model. They have to agree on which calls succeed, and on the step and the deadline in each report, letter and row of the board. They also have to agree on the pass mark, on a plan's dates and status, and on who is emailed that a warning was set aside or a plan corrected. No notice's deadline or target's date may ever come sooner.
- **src/access.tests** tries each route as each role, apart from inviting, which src/people.tests tries. It also compares outsiders' replies with a secret and without it: a result, a warning, a letter's lower pass mark, a plan, its correction, an earlier inspection's day, who inspected, who rents a plot, excused days, their reason and an email address.
- **src/mail_faults.tests** plays generated changes against a relay that's down, puts mail off, loses its replies or refuses it. Each tenant's emails have to come in order, even across a restart, and officers have to be told of just those letters that apply and didn't go.
- **src/state.tests** breaks each rule in src/rules.stet and src/rules/ on purpose.
- **Scenes** run the real page against the real server, with a simulated browser, network and clock. They cover the example above, the mail, each step's letter, a plan's and a correction's word for word, mail that's waiting at an upgrade, the page, screens that are out of date, forms that are left open or opened with no signal, lost replies and restarts. Those for races and crashes try only some orders and faults.
- **test/large_site.py** runs 500 warned plots, 500 with the longest plans, and one plan with the most corrections that it can have, through the built server. It reads their emails' order, and then ends 500 tenancies whose warnings couldn't be emailed.

## Working on the code
    stet test     # runs the tests
    stet prove    # proves the rules

To have the page follow your edits, add `--watch` to the command under Try it, and open http://127.0.0.1:8081. The tests and `--watch` need Node 22.15 or later.

The server is in src/, the page is in site/, and what both use is in share/. Start reading at share/calendar.stet, which counts the days, and src/ladder.stet, which finds the step that's due from a plot's history. src/inspections.stet, warnings.stet, plans.stet and corrections.stet each add one kind of entry to that history, and src/outbox.stet sends the emails. src/rules.stet and the folder src/rules/ say how saved data may change, and src/access.stet says who may see it. AGENTS.md has the habits to keep.

### Stet's parts
The page uses the starter's look, data_table, dialog, toasts, tabs, menus, tooltips, combobox, avatar and icons. The months behind a deadline are drawn by hand, since they're a picture with nothing for data_table to sort or filter. A plan's targets are a plain list, since there are at most four, in a fixed order. Inspections have no photos, so uploads is unused: this copy of Stet can't strip the location from one.

## Putting it online
For a hosting service, run `stet release --verify --target x86_64-linux-gnu` and then `stet deploy docker`, which adds a Dockerfile and out/backup. Ship everything in out/, and give it these settings. `stet doc DEPLOY BACKUPS` has the rest.
- HOST=0.0.0.0 serves other machines, and PORT is 8080 by default. HOSTS lists the names that people call it by, separated by commas, such as notes.example.com or a router's nas.lan or nas.fritz.box. The server refuses any other, apart from an address or a local name such as localhost.
- STET_BEHIND_PROXY=https says that a proxy in front of it handles TLS. With no proxy, as on a local network, set it to `none`. Passwords and cookies then travel unencrypted.
- DATA is the folder that it saves in, which has to be on a disk that lasts. After the first start, set DATA_THERE=1, so that it won't start empty if that disk is missing. An earlier release may refuse what a later one has saved, so back it up before you upgrade. Do that with `out/backup --from FOLDER --to NEW_FOLDER`, and never with cp.
- ADMIN_EMAIL and ADMIN_PASSWORD add the first secretary. Use an address that's yours, since its mail can reset the password. If no secretary can sign in, a new address adds another.
- SMTP is the mail relay's HOST:PORT, and SMTP_LOGIN is user:password@HOST if it needs a login. MAIL_FROM is the sender's address, and SITE_URL is where a mail's links lead.
