# Allotment inspections

A web app for one allotment site. Volunteers record how much of each plot is cultivated, and the app works out whether a plot is due a friendly word, a first notice or a final notice. Only growing days count towards a deadline, so the winter break and excused time never do. Each tenant sees their own results, their deadline, and a calendar of the days behind it. For a plot that takes time, an officer can agree a plan with targets instead, and inspections that meet them don't count against the tenant. If its days were typed too low, an officer can correct them. NOTES.md has the rules, and who may do what.

    ADMIN_EMAIL=you@example.com ADMIN_PASSWORD=… stet run --watch    # http://127.0.0.1:8081
    stet test
    stet prove

Those settings add the first secretary. Sign in as them, invite everyone under People, let the plots under Plots, and set the winter break under Rules. Nobody can join uninvited, and `stet run` prints the mail that it would send. Any secretary can demote or disable another. The tests and `--watch` need Node 22.15 or later.

A step's days count even if its email is lost. An email that can't be sent is dropped after three days, and no officer is told. The tenant's page still has the letter, which an officer can print.

Start reading at share/calendar.stet, which counts the days, and src/ladder.stet, which finds the step that's due. A plan is an entry in a plot's history, which src/plans.stet adds, and so is each correction, from src/corrections.stet. src/rules.stet says how saved data may change, and src/access.stet who may see it. The page is in site/.

## What's proved
These trust Stet's store, and are about calls that don't panic. A rule about saved data covers every mutation of this build, but not rows that another build saved. Each proof stops where the right-hand column begins.

| Proved | Only tested |
|-|-|
| A deadline is the growing day that completes the grace period. It skips every winter day and every day that's been approved for that tenant, and no other. More time off never makes the same notice's deadline sooner. That leaves out one that's set aside, or issued afresh. | Which day it is in England, and the count of days left |
| A step is due only after a failed inspection with no pass since, and for 28 days after it. The steps go in order, and none is in force unless a failure before it was at most 28 days old when it was issued, whichever build saved it. If there's already a warning, the tenant must have had all of its growing days before the day of that inspection. A failure that does come after them always counts, until it lapses, or a plan, its correction or an inspection that's on track removes it. This goes by all of that tenancy's entries, and no others. | That the entries are read back in order |
| No mutation can save any step but the one that's due, and once that's issued, nothing is due. So two officers can't issue the same step twice, unless it has been set aside or a pass has cleared it. A step is dated today, and gets the longest of the site's grace period and those that it has had since the last pass. | Which of the site's three grace periods a step takes, and that issuing a step that's due succeeds |
| A step saves the pass mark of the failure that it's for. While it's in force, an inspection is recorded under the lowest of that mark, the site's, and that of the failure which its letter now cites. With no warning, it's recorded under the site's. During a plan, its last target is used if that's lower still. | That the letter prints that mark, and which failure it cites. For a step that an earlier build saved, that the mark is no higher than the one that was mailed |
| Under a plan, an inspection is a failure only if it's below both the pass mark and the latest target whose growing days had all gone by. Any other leaves nothing due, unless it's withdrawn. Agreeing a plan removes what's due, leaves the warning as it is, and the plan lasts until a pass. | The target that the history says each inspection was held to. That a step which has been set aside never counts again: every withdrawal is proved to make that check, but not that the check is right |
| No mutation can save a plan unless it's an officer's, is dated today, and is for someone else's running tenancy that isn't in good order and has had no plan since its last pass. It has one to four targets, whose percentages and days both rise, in multiples of 5 up to the last, which is the plot's pass mark. Its entry is never changed or removed. | That agreeing a proper plan succeeds, the reasons for a refusal, and the form's suggestions and dates |
| No mutation can save a correction unless it's an officer's, is dated today, and is for the plan on someone else's running tenancy, up to its first target's date. A report offers one in just those cases. Its days still rise, and at least one figure is higher. It changes no percentage, brings no date forward, and leaves the warning as it is. From then on, inspections are held to its targets. | That a proper correction succeeds and is mailed once, that a form which is out of date is refused, the reasons for a refusal, and what the form and the history show. That it changes no earlier result, and never finds a due step to remove |
| A plot's report has every target of its plan, as it was last corrected, each dated on the growing day that completes its days. A row of the board has the first of those whose date hasn't passed. Every plan on a running tenancy has a letter, which lists those same targets. | Which target the plot's page calls next, whether the latest inspection has put the plot behind its plan, how a target is spelled, that the letter is what's mailed and printed, and what a step's letter says about targets |
| A plot's report has the step that's due, the warning in force, its deadline, the mark for the next inspection, and the day of a failure that has lapsed. A row of the board has that same warning and deadline. A step that's due is proposed to any officer but the tenant, with the deadline that it would set. | That the board and a tenant's own list leave out no plot, and the rest of what they show, such as "Has asked for time" |
| Every warning on a running tenancy has a letter, which asks for the plot to be put right by that warning's deadline. | How a date is spelled, the letter's other words, which inspection it cites, and that it's what is mailed and printed |
| What the secretary decides a request by has an outlook for each of that tenant's plots that has a warning or a plan. | The steps and dates in an outlook, and that the inbox has every waiting request |
| Nobody inspects their own plot, warns themselves, decides their own request, or ends their own tenancy while it has a warning or a plan, or is due a warning. Only a secretary changes the plots, tenancies, winters or standard. | Who may invite people and give roles, and that an invitation never renames someone or changes their role |
| An inspection is recorded within 14 days, and is dated within its tenancy and after the last one. Nobody records more than 20 of one tenancy in a day. A volunteer withdraws only their own, on the day that they recorded it. A pass is withdrawn only on that day, and while nothing has followed it. | That a call within those limits succeeds, and which inspections count towards the 20 |
| A history is only added to, apart from marking an inspection as withdrawn. A tenancy is only ever ended. An answer doesn't change a request's tenant, days or reason. Excused time is never taken back, and nor is a winter day that has begun. | That requests don't overlap, nor winters, and that only three requests wait |
| The check on a period accepts just those of 1 to 184 days that start within 366 days of today. | That each route makes that check |
| Histories and requests are private rows, which only the rules and six functions can open. Four of those give a whole history only to its tenant or an officer, a request only to its tenant or a secretary, and a volunteer no findings but their own. The other two give a plot's pass mark, and its warning and whether it has a plan. They, and the one that finds an inspection to withdraw, can only be used in recording, withdrawing and setting a winter break. A report goes only to its tenant or an officer, and the tenant's copy leaves each inspector blank, whatever their role. | That nothing else in a reply, a refusal or a mail gives a secret away |

## What's checked on every change
- A plot has one tenant at a time.
- Only the secretary sets someone else's name.
- Changing or removing a winter break never brings a deadline or a plan's date forward. It's proved that this check looks at every running tenancy, and that its comparison refuses an earlier deadline for the warning in force, and an earlier date for any target of the plan. That it's given the right calendars, and sees past a pass that can still be withdrawn, is only tested.
- No secretary undoes a step against themselves by changing the winter break. It's proved that this check looks at each plot that they rent, and refuses any change to its warning, its due step or "For the committee". That it sees past a pass that can still be withdrawn, and allows the other changes, is only tested.

## How the rest is tested
- **src/model.tests** plays generated seasons on the real server and on a plain model. They have to agree on which calls succeed, and on the step and the deadline in each report, letter and row of the board. They also have to agree on the pass mark, on a plan's dates and status, and on who is emailed that a warning was set aside or a plan corrected. No notice's deadline or target's date may ever come sooner.
- **src/access.tests** tries each route as each role, apart from inviting, which src/people.tests tries. It also compares outsiders' replies with a secret and without it: a result, a warning, a letter's lower pass mark, a plan, its correction, an earlier inspection's day, who inspected, who rents a plot, excused days, their reason and an email address.
- **src/state.tests** breaks each rule in src/rules.stet on purpose.
- **Scenes** cover the mail, each step's letter, a plan's and a correction's word for word, the page, screens that are out of date, forms that are left open, lost replies and restarts. Those for races and crashes try only some orders and faults.
- **test/large_site.py** runs 500 warned plots, 500 with the longest plans, and one plan with the most corrections that it can have, through the built server.

## Stet's parts
The page uses the starter's look, data_table, dialog, toasts, tabs, menus, tooltips, combobox, avatar and icons. The months behind a deadline are drawn by hand, since they're a picture with nothing for data_table to sort or filter. A plan's targets are a plain list, since there are at most four, in a fixed order. Inspections have no photos, so uploads is unused: this copy of Stet can't strip the location from one.

## Putting it online
For a hosting service, run `stet release --verify --target x86_64-linux-gnu` and then `stet deploy docker`, which adds a Dockerfile and out/backup. Ship everything in out/, and give it these settings. `stet doc DEPLOY BACKUPS` has the rest.
- HOST=0.0.0.0 serves other machines, and PORT is 8080 by default. HOSTS lists the names that people call it by, separated by commas, such as notes.example.com or a router's nas.lan or nas.fritz.box. The server refuses any other, apart from an address or a local name such as localhost.
- STET_BEHIND_PROXY=https says that a proxy in front of it handles TLS. With no proxy, as on a local network, set it to `none`. Passwords and cookies then travel unencrypted.
- DATA is the folder that it saves in, which has to be on a disk that lasts. After the first start, set DATA_THERE=1, so that it won't start empty if that disk is missing. An earlier release may refuse what a later one has saved, so back it up before you upgrade. Do that with `out/backup --from FOLDER --to NEW_FOLDER`, and never with cp.
- ADMIN_EMAIL and ADMIN_PASSWORD add the first secretary. Use an address that's yours, since its mail can reset the password. If no secretary can sign in, a new address adds another.
- SMTP is the mail relay's HOST:PORT, and SMTP_LOGIN is user:password@HOST if it needs a login. MAIL_FROM is the sender's address, and SITE_URL is where a mail's links lead.
