# Reviews

## 8 January 2027, at d6b3bc6
I read the server and the page, and tried them in scenes, in Chromium and as the built server with a local mail relay.

These went as they should: a stranger, a neighbour and a volunteer asking for someone else's plot; 16 calls at once to issue a step, agree a plan or correct it; a correction repeated across a kill and a restart; a correction's form that was out of date, offline, hidden or cancelled; odd days, dates, addresses, plot numbers and notes; the board's search and sorting; and random clicking on five screens. I found no wrong deadline or step for the dates that were recorded, no leak and no lost data.

All dates below are in 2027, and the standard is the default one unless it says otherwise.

### Bugs
**1. After a short mail outage, a tenant's last email can say that they have no warning when they have one.**
- **Input:** On 8 January Bo fails at 40%, and is emailed a friendly word. The mail relay goes down. An officer withdraws the inspection, since it should have been 30%. Two minutes later the 30% is recorded and the friendly word is issued again, and then the relay comes back.
- **Right answer:** Bo's last email is the friendly word, with the deadline 22 January. NOTES.md says that the email about a step that's set aside gives "the warning and deadline that now stand".
- **What it did:** It sent the new friendly word first. Seven seconds later, and dated so, it sent "The friendly word of 8 January 2027 about plot 2 no longer counts. The plot now has no warning or deadline." That names the day of the warning that's in force, whose days are running. Only Bo's page says otherwise. Seen on the built server.
- **Plans too:** With the relay down, agree 25% in 3 days on 1 March, and correct that to 30. "Corrected plan for plot 1" was sent first, and then "Plan for plot 1" with the slip, after each of six outages from two minutes to two hours. Of two corrections, to 13 days and then 30, the later email gave 14 March, though the target is 31 March.

**2. With no signal, the inspection form suggests the day on which the round was last loaded, and saves it.**
- **Input:** Ann has a friendly word with the deadline 15 March. A volunteer opens Inspect on 13 March, and leaves the tab in the background. On 20 March, with no signal, they return to it, open plot 1 and choose 40%. The signal comes back, and they press Record.
- **Right answer:** The inspection is dated 20 March, and a first notice is due. NOTES.md says that "the form suggests the day on which it was opened".
- **What it did:** The form suggested 13 March, and kept that once the round behind it said 20 March. The page had said only that it "couldn't be brought up to date", and that notice had gone by then. The visit was saved as made on 13 March, so it's "Below, but still had time", and nothing is due. The same happens overnight, from 15 to 16 March. With a signal, the day was right. Seen in a scene.

### For the owner to decide
I tried each of these. They follow from what README.md or NOTES.md says, but could hurt someone.
1. **A pass that's typed up late is lost.** Ann's friendly word ends on 15 March. She's at 80% on 10 March, and 70% on 16 March. If the second visit is typed up first, the pass is refused, and she's due a first notice where it would have been a friendly word.
2. **A tenancy can be ended while a request that would undo its notices is waiting.** Ann asks on 1 March for 2 March to 30 April, and by 13 May is "For the committee". The board says "Has asked for time", but the secretary's "End it" question doesn't, and can't be undone. Approving afterwards sets both notices aside, and the tenancy stays ended.
3. **A tenant may never be told of a step.** After an outage of over three days, the friendly word was never sent, no officer was told, and the first notice came due as usual. A tenant whose account is disabled gets no email and can't sign in, though the correction's form tells the officer that they "will be emailed".
4. **Withdrawing a pass brings a warning back with no email.** Ann sees "In good order" on her first notice's last day. The pass is withdrawn that day, and the deadline is back without her being told.
5. **A correction can't lower a figure,** as the open question in NOTES.md says. After 160 is typed for 60, the plan keeps 160.
6. **A letter's pass mark may not be on the volunteer's slider.** Ann is warned at a mark of 66%, which the secretary then raises to 75%. Her page says 66%, but the slider now goes from 65% to 70%. A plot at 67% that's put down as 65% is due a first notice.
7. **A secretary can head off their own step before the visit is typed up.** Their deadline is 15 March, and their plot fails on 17 March. On 20 March they add a winter break for 2 to 4 March. When the visit is recorded, it's within their time. Rule 13 would have refused that break once it was recorded.
8. **A plan outlives the mistake that led to it.** Ann passes at 90%, someone else's 10% is put against her plot, and an officer agrees a plan. Once that's withdrawn, she's still "On a plan", with a target of 25%, until she passes again.

## 8 January 2027, at 21dddcf
The code is the same as above, so I looked at what that review left: accounts, the secretary's screens, printing, a relay that refuses some mail, and the saved data. I used scenes, Chromium, and the built server with a local relay.

These went as they should:
- **Accounts:** 200 invitations in a row, odd addresses and names, two secretaries demoting each other at once, a restart after the first secretary was disabled, an officer who is demoted with a plot's page open, and a session that ends during an inspection.
- **Screens:** two secretaries editing the standard or a winter break at once, a double click on Approve, a request whose reply is lost, a plot that's let again while its form is open, a round left open over midnight in summer time, the secretary's screens on a small phone, and printing a two-page letter in dark mode.
- **Mail and data:** 185 good addresses behind 15 bad ones, an upgrade from 50783b6 with a warning and its email waiting, a second server on the same data, a data file that's cut short, and a missing data folder.

I found no wrong deadline or step, no leak and no lost data. I didn't try `out/backup`, or time a site with years of history.

### Bugs
The first is a new way into the last review's first bug. The other two are small.

**1. Emails go out in the wrong order with no outage, if the relay puts off just one.**
- **Input:** Ann fails, and is issued a friendly word. The relay answers that email once with "451 4.7.1", as for greylisting, and accepts everything afterwards. A minute later the inspection is withdrawn.
- **Right answer:** Her last email says that the friendly word no longer counts, since she has no warning.
- **What it did:** It sent "Friendly word about plot 1 no longer counts" at once, and "Friendly word about plot 1" four minutes after that. Seen on the built server.

**2. A volunteer can't see or withdraw today's slip once someone else's visit has followed it.**
- **Input:** On 1 March Val types up 10% for 27 February, against the wrong plot. Someone else then records that plot for 1 March, and Val opens Inspect.
- **Right answer:** Val can withdraw it. NOTES.md says that volunteers see what they recorded today, and withdraw their own on that day. Its exception for one that has been followed is only for a figure that reaches a mark.
- **What it did:** The tile says "Done today" and is disabled, and her 10% is nowhere on the page, so it takes an officer to withdraw it. The server accepts the same withdrawal from Val if it's called directly. Seen in a scene.

**3. Searching the decided requests for "Excused" finds none.**
- **Input:** The secretary approves Ann's request and declines Bo's. Under Time off, they search Decided for "Excused", or "ann excused".
- **Right answer:** Ann's row, whose Answer reads "Excused". Searching for "Declined" finds Bo's.
- **What it did:** It said "No results". Her row is found by "approved", which the table never shows. Seen in a scene.

### For the owner to decide
I tried each of these. None is in the list above.
1. **Some emails get one try, and not three days.** After "552 5.2.2 Mailbox full", or "550 relay not permitted" from a relay that's set up wrongly, the friendly word was dropped at once, and only the log said so. Its days still count. That's usual for such replies, but NOTES.md and README.md say three days. Refusals that named a quota or the sender were tried again.
2. **A plot can go to the committee on an excused day, and its tenant isn't told.** Ann is at 70% on 10 May, and her final notice ends on 12 May. She's excused from 13 May to 31 August for an operation. At 20% on 20 August she's "For the committee". She gets no email about that, or when the tenancy is then ended.
3. **A slip in a winter break can be permanent as soon as it's saved.** On 20 October, with one friendly word running until 3 November, the secretary types 1 November to 28 April for 28 February. Changing it straight afterwards is refused, so every tenant's clock stops for two more months. The form doesn't show which deadlines it will move.
4. **A secretary can be rid of their own final notice in two ways.** They can lower the pass mark to 40% for the day of their visit, and then put it back. Their 40% passes, and by the next day can't be withdrawn. Or if a pass is put against their plot by mistake, they can end the tenancy and let the plot to themselves again. An officer can't then withdraw that pass, even on the same day, though rule 13 does look behind such a pass.
5. **An email address can't be changed.** If Cy is invited at a mistyped address and let a plot, Cy's warnings are mailed there, with their name and results, though nobody has accepted. Withdrawing the invitation means ending the tenancy, and a new one starts with no warning.
6. **A plot that's let to the wrong person can't be given its true first day.** After that tenancy is ended, the right tenant's can't start before today: "The last tenancy ran until 1 March 2027."
