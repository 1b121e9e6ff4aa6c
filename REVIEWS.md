# Reviews

## 8 January 2027, at d6b3bc6
I read the server and the page, and tried them in scenes, in Chromium and as the built server with a local mail relay.

These went as they should: a stranger, a neighbour and a volunteer asking for someone else's plot; 16 calls at once to issue a step, agree a plan or correct it; a correction repeated across a kill and a restart; a correction's form that was out of date, offline, hidden or cancelled; odd days, dates, addresses, plot numbers and notes; the board's search and sorting; and random clicking on five screens. I found no wrong deadline or step for the dates that were recorded, no leak and no lost data.

All dates below are in 2027, and the standard is the default one unless it says otherwise.

### Bugs
**1. After a short mail outage, a tenant's last email can say that they have no warning when they have one.**
- **Input:** On 8 January Bo fails at 40%, and is emailed a friendly word. The mail relay goes down. An officer withdraws the inspection, since it should have been 30%. Two minutes later the 30% is recorded and the friendly word is issued again, and then the relay comes back.
- **Right answer:** Bo's last email is the friendly word, with the deadline 22 January. NOTES.md says that the email about a step that's set aside gives "the warning and deadline that now stand".
- **What it did:** It sent the new friendly word first. Seven seconds later, and dated so, it sent "The friendly word of 8 January 2027 about plot 2 no longer counts. The plot now has no warning or deadline." That names the day of the warning that's in force, whose days are running. Only Bo's page says otherwise. Seen on the built server.
- **Plans too:** With the relay down, agree 25% in 3 days on 1 March, and correct that to 30. "Corrected plan for plot 1" was sent first, and then "Plan for plot 1" with the slip, after each of six outages from two minutes to two hours. Of two corrections, to 13 days and then 30, the later email gave 14 March, though the target is 31 March.

**2. With no signal, the inspection form suggests the day on which the round was last loaded, and saves it.**
- **Input:** Ann has a friendly word with the deadline 15 March. A volunteer opens Inspect on 13 March, and leaves the tab in the background. On 20 March, with no signal, they return to it, open plot 1 and choose 40%. The signal comes back, and they press Record.
- **Right answer:** The inspection is dated 20 March, and a first notice is due. NOTES.md says that "the form suggests the day on which it was opened".
- **What it did:** The form suggested 13 March, and kept that once the round behind it said 20 March. The page had said only that it "couldn't be brought up to date", and that notice had gone by then. The visit was saved as made on 13 March, so it's "Below, but still had time", and nothing is due. The same happens overnight, from 15 to 16 March. With a signal, the day was right. Seen in a scene.

### For the owner to decide
I tried each of these. They follow from what README.md or NOTES.md says, but could hurt someone.
1. **A pass that's typed up late is lost.** Ann's friendly word ends on 15 March. She's at 80% on 10 March, and 70% on 16 March. If the second visit is typed up first, the pass is refused, and she's due a first notice where it would have been a friendly word.
2. **A tenancy can be ended while a request that would undo its notices is waiting.** Ann asks on 1 March for 2 March to 30 April, and by 13 May is "For the committee". The board says "Has asked for time", but the secretary's "End it" question doesn't, and can't be undone. Approving afterwards sets both notices aside, and the tenancy stays ended.
3. **A tenant may never be told of a step.** After an outage of over three days, the friendly word was never sent, no officer was told, and the first notice came due as usual. A tenant whose account is disabled gets no email and can't sign in, though the correction's form tells the officer that they "will be emailed".
4. **Withdrawing a pass brings a warning back with no email.** Ann sees "In good order" on her first notice's last day. The pass is withdrawn that day, and the deadline is back without her being told.
5. **A correction can't lower a figure,** as the open question in NOTES.md says. After 160 is typed for 60, the plan keeps 160.
6. **A letter's pass mark may not be on the volunteer's slider.** Ann is warned at a mark of 66%, which the secretary then raises to 75%. Her page says 66%, but the slider now goes from 65% to 70%. A plot at 67% that's put down as 65% is due a first notice.
7. **A secretary can head off their own step before the visit is typed up.** Their deadline is 15 March, and their plot fails on 17 March. On 20 March they add a winter break for 2 to 4 March. When the visit is recorded, it's within their time. Rule 13 would have refused that break once it was recorded.
8. **A plan outlives the mistake that led to it.** Ann passes at 90%, someone else's 10% is put against her plot, and an officer agrees a plan. Once that's withdrawn, she's still "On a plan", with a target of 25%, until she passes again.
