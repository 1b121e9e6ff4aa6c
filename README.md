# Allotment inspections

A web app for one allotment site. Volunteers record how much of each plot is cultivated, and the app works out whether a plot is due a friendly word, a first notice or a final notice. Only growing days count towards a deadline, so the winter break and excused time never do. Each tenant sees their own results, their deadline, and a calendar of the days behind it. NOTES.md has the rules, and who may do what.

    ADMIN_EMAIL=you@example.com ADMIN_PASSWORD=… stet run --watch    # http://127.0.0.1:8081
    stet test
    stet prove

Those settings add the first secretary. Sign in as them, invite everyone under People, let the plots under Plots, and set the winter break under Rules. Nobody can join uninvited, and `stet run` prints the mail that it would send. Any secretary can demote or disable another. The tests and `--watch` need Node 22.15 or later.

Start reading at share/calendar.stet, which counts the days, and src/ladder.stet, which finds the step that's due. src/rules.stet says how saved data may change, and src/access.stet who may see it. The page is in site/.

## What's proved
These trust Stet's store, and are about calls that don't panic.

- A deadline is the growing day that completes the grace period, with every winter day and every excused day left out. More time off never makes a step's deadline sooner.
- A step is due only after a failed inspection with no pass since, and the steps go in order. If there's already a warning, the tenant must have had all of its growing days before the day of that inspection. A failure that does come after them always counts.
- No mutation can save any step but the one that's due, and once that's issued, nothing is due. So two officers can't issue the same step twice. A step is dated today, and gets its full grace period.
- Nobody inspects their own plot, warns themselves or decides their own request.
- A history is only added to, apart from marking an inspection as withdrawn. Excused time is never taken back, and nor is a winter day that has begun.
- Histories and requests are private rows, which only the rules and four functions can open. Those give a whole history only to its tenant or an officer, a request only to its tenant or a secretary, and a volunteer no findings but their own.

## What's checked on every change
- A plot has one tenant at a time.
- A change to the winter break never brings a deadline forward.

## What's only tested
- Which day it is in England, which of the site's three grace periods a step takes, and that a history is read back whole and in order.
- That no route passes on what it has read to the wrong person. src/access.tests tries each route as each role, and compares outsiders' replies with a secret and without it.
- That the right person's call succeeds, and the limits on dates and withdrawals.
- Races, screens that are out of date, lost replies, crashes and restarts.
- The mail, the letters and everything that the page shows.

## Stet's parts
The page uses the starter's look, data_table, dialog, toasts, tabs, menus, tooltips, combobox, avatar and icons. The months behind a deadline are drawn by hand, since they're a picture with nothing for data_table to sort or filter. Inspections have no photos, so uploads is unused: this copy of Stet can't strip the location from one.

## Putting it online
For a hosting service, run `stet release --verify --target x86_64-linux-gnu` and then `stet deploy docker`, which adds a Dockerfile and out/backup. Ship everything in out/, and give it these settings. `stet doc DEPLOY BACKUPS` has the rest.
- HOST=0.0.0.0 serves other machines, and PORT is 8080 by default. HOSTS lists the names that people call it by, separated by commas, such as notes.example.com or a router's nas.lan or nas.fritz.box. The server refuses any other, apart from an address or a local name such as localhost.
- STET_BEHIND_PROXY=https says that a proxy in front of it handles TLS. With no proxy, as on a local network, set it to `none`. Passwords and cookies then travel unencrypted.
- DATA is the folder that it saves in, which has to be on a disk that lasts. After the first start, set DATA_THERE=1, so that it won't start empty if that disk is missing. Back it up with `out/backup --from FOLDER --to NEW_FOLDER`, and never with cp.
- ADMIN_EMAIL and ADMIN_PASSWORD add the first secretary. Use an address that's yours, since its mail can reset the password. If no secretary can sign in, a new address adds another.
- SMTP is the mail relay's HOST:PORT, and SMTP_LOGIN is user:password@HOST if it needs a login. MAIL_FROM is the sender's address, and SITE_URL is where a mail's links lead.
