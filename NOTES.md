# Notes

## Open questions
There are none.

## Rules that must always hold
### Warnings
1. Warnings go in order: a friendly word, a first notice, a final notice. None is skipped.
2. Nobody is warned without a failed inspection.
3. A warning advances only after a failed inspection made once its grace period has run out.
4. Winter days and excused days never count towards a grace period.
5. Two officers can't issue the same step twice.
6. The deadline that a tenant is shown is the last day of their grace period. While a step is in force, its deadline can move later, but never earlier.
7. Excused time is never taken back, and nor is a winter day that has already begun.
8. A plot's history is never rewritten. A mistaken inspection is marked as withdrawn, and stays in it. A tenancy can be ended, but never removed or handed to someone else.
9. Nobody inspects their own plot, warns themselves or decides their own request. Nor do they end their own tenancy while it has a warning or is due one.
10. A plot has one tenant at a time.
11. While a tenant has a warning, they're never judged by a higher pass mark than its letter gave.
12. No step counts against a tenant without a failure from the 28 days before it was issued.
13. No secretary can undo a step against themselves by changing the winter break.

### Plans
14. No inspection that meets a plan's target counts against its tenant.
15. While a tenant has a plan, its dates can move later, but never earlier.
16. A tenancy gets only one plan between passes, and nobody agrees their own.
17. After a correction, the tenant's page, their printed plan and the board give the same dates, and the tenant is held to those.
18. A correction changes no percentage, and no warning or its deadline.
19. Nobody corrects their own plan.

### Emails
20. Nobody gets an older email about their plot after a newer one.
21. If the email of a tenant's warning or plan was given up, the officers can see that.

### Ending a tenancy
22. Nobody loses their plot while a request that would undo the committee's case is waiting.

### Who may see and do what
Each role includes those before it, and anyone may also rent a plot.

| Role | Sees | Does |
|-|-|-|
| Tenant | Only their own inspections, warnings, plans and requests, and not those of their plot's earlier tenants. The site's pass mark, grace periods and winter breaks | Asks for time to be excused, and cancels a request that's still waiting |
| Volunteer | Which plots are let, when each was last inspected, and what they recorded themselves today. No tenants' names, warnings or plans | Records inspections, and withdraws their own on the day that they recorded it |
| Officer | Every plot's history and deadline, and which days are excused, but never why | Issues the step that's due, agrees a plan, corrects its days, and withdraws a mistaken inspection |
| Secretary | Why time was asked for, and email addresses | Decides requests, sets the winter break, the pass mark and the grace periods, lets plots, and invites and names people |

## Other rules that a user would notice
- A day is a day in England, whatever the clock on someone's device says.
- A grace period starts on the day after its step is issued. The deadline day is the tenant's too, so only an inspection on a later day can advance the warning.
- A plot passes if it's cultivated to the pass mark or more. An inspection keeps the pass mark that it was recorded under, and a step keeps the grace period that it was issued with.
- While a plot has a warning, its inspections are recorded under the lower of the site's mark and the mark in that warning's letter. Its page gives that mark, but the volunteers' form always shows the site's. If a withdrawal leaves the letter citing an earlier failure, the lower of the two letters' marks applies. An earlier release didn't save a letter's mark, so its letters are taken to have given the lowest that they could have.
- A step needs a failure that was made at most 28 calendar days before it's issued, counting winter and excused days. After that nothing is due, and the plot is "Ready to inspect", with any warning and deadline unchanged. Its page says why. A step that was issued in time stands however old it grows. One without such a failure is set aside, even if it was saved before this rule. An upgrade sends no email.
- A secretary whose plot has failed needs a pass before they can end their own tenancy, even once that failure has lapsed. So does one who has a plan.
- An inspection on a winter or excused day counts. Those days only stop the grace period.
- Time that's excused afterwards, or a winter break that's entered late, sets aside a notice that came too soon, with any step that was built on it. The plot goes back to its earlier step and that step's deadline.
- A step that was set aside, and is issued again with no pass in between, gets the longest grace period that it has had since the last pass, or the site's if that's longer.
- A final notice leads only to the committee: one more failure after its deadline marks the plot "For the committee", which never lapses. The app never ends a tenancy by itself.
- One pass clears everything, and the next failure starts again at a friendly word.
- The inspection form opens with no figure, and is refused until one is chosen.
- An inspection can be typed up for 14 days. It has to be dated within the tenancy, and later than the plot's last one, so a pass that's typed up after a later failure is refused.
- The inspection form suggests the day on which it was opened, even if it's sent on a later one, and never any other. If it can't tell which day that is, the date starts empty, and the form is refused until one is chosen. A date that's showing never changes by itself. The form that lets a plot does the same.
- One person may record 20 inspections of one tenancy in a day, counting those that were withdrawn. The next is refused.
- A pass can only be withdrawn on the day that it was recorded, and while nothing has followed it, since the tenant will rely on it. Until then, the winter break can't be changed in a way that would bring forward the deadline that it cleared.
- A volunteer's tile shows the latest inspection that they recorded there today and that still stands, and lets them try to withdraw it, whatever has followed. It offers to record a later one unless the plot has been inspected today.
- Once another inspection has followed theirs, a volunteer can't withdraw a figure that reaches any mark that the tenancy has been recorded under, or that the secretary has raised since plans came in, whether or not it passed. Otherwise the answer would give a warning or a plan away. An officer can still withdraw it if it failed.
- A secretary's change to the winter break is refused if it would set aside their own notice, or remove their own due step or "For the committee". That includes one behind a pass that can still be withdrawn, but not a due step that a plan or an "On track" inspection has removed. Another secretary has to make the change, or they can start the break today. A change that only moves their deadline later is allowed.
- Only another secretary decides a secretary's request. If there's none who can sign in, the Time off page says so to a secretary who has a plot or a waiting request.
- Excused time covers all of a tenant's plots.
- A request that's waiting stops no clock and holds up no step, or asking again and again would stall a warning for good. Officers see "Has asked for time" if approving the tenant's waiting requests would change the step that's due, or undo "For the committee".
- Ending a tenancy is refused while the board would show "Has asked for time" for it, whether that's beside a due step or "For the committee". The refusal names the tenant, and says to decide their request under Time off first. No other request holds it up.
- Before deciding a request, the secretary sees which deadlines and targets it would move, and any step, due step or "For the committee" that it would undo.
- A winter break or an excused period lasts six months (184 days) at most, and starts within a year of today. Each winter is entered by its dates, and none repeats by itself.
- A tenant isn't told which volunteer inspected their plot, even if that tenant is an officer.
- A tenant can have three requests waiting, and none may overlap another that's waiting or approved. The secretary can also excuse time for a tenant who asked in person.
- 7a and 07A are the same plot. The register keeps whichever was added first, in capitals.
- An email address belongs to one person, even before they've accepted. Inviting it again under another name or role is refused.
- A tenant is emailed each step and each answer to a request, and the secretary each new request. After a tenant's 20th try in a day, theirs only show under Time off. No email has the reason for a request.
- Each person's emails go out in the order of the changes that caused them, even across a restart. A later one waits until the earlier is sent or dropped. It holds up nobody else's, and no invitation or password reset.
- An email that can't be sent is tried for three days from when its turn comes. It's dropped sooner if the relay refuses it for good, or its reader loses access.
- When a withdrawal or a change to the winter break sets aside the warning in force, its tenant gets one email for that plot. It names the plot, the step that no longer counts, and the warning and deadline that now stand, or says that there's none. If there's a plan, it says that this goes on. It gives no reason and names no inspector.
- If the email of the warning in force, or of the running plan as last corrected, was dropped or never sent, officers see "Email not sent" on the board and the plot's page. The page says which letter to print. That lasts as long as that letter applies, even once it's printed, and comes back if it applies again. It doesn't show while the email is waiting or being tried, for one that an earlier release sent or dropped, or to the plot's own tenant. It gives no address, and none of the relay's words.
- A step's days count even if its email is lost.

### Plans
- An officer can agree a plan for any running tenancy that isn't their own or "In good order". It's dated today, lasts until the next pass, and can't be taken back or replaced. Only its days can be corrected. It removes any due step or "For the committee", but a warning stays, with its deadline.
- It has one to four targets, each a percentage and 1 to 180 growing days, counted from the next day. Both rise from target to target. The last percentage is the plot's pass mark that day, and the others are positive multiples of 5. The form suggests 25% in 30 days and 50% in 60, where those are below the pass mark, and then the pass mark in 90. It shows their dates first.
- A target's date is the growing day that completes its days, so winter and excused days move it. A change to the winter break that would bring one forward is refused, even behind a pass that can still be withdrawn.
- During a plan, the pass mark is never above the last target. An inspection is held to the latest target that's dated before the day on which it was made. A pass clears any warning, and ends the plan.
- Below the pass mark, an inspection is "On track" if it meets that target, or none applies yet. That removes any due step or "For the committee", but clears no warning, and it can be withdrawn like a failure. Any other is a failure under all the usual rules, and the plan goes on.
- A visit from before the plan, but typed up after it, comes under the plan. So it's "On track", or it passes and ends the plan.
- Time that's excused afterwards, or a late winter, can turn a failure into "On track". That sets aside any step that was built on it, even a friendly word.
- Withdrawing an "On track" inspection brings back the failure before it, unless that would also bring back a step that has been set aside, whose deadline could be earlier than the one in force (rule 6). That failure then carries no step, and a plot with no warning or later inspection is "Ready to inspect".
- The plot is "On a plan", or "Ready to inspect" once a target's date has passed with no inspection made after it. While its latest inspection under the plan is a failure, it has the usual status instead.
- The board counts the plots that are "On a plan", and gives each plan's next target, which is the first whose date hasn't passed. The plot's page lists every target and its date, and while it's "On a plan", leads with the next one and the growing days left. The history shows the plan, its officer, and the target that each inspection was held to.
- The tenant is emailed the targets and dates, and that letter can be printed while the plan lasts. A step's letter gives the target that was missed and those after it, and says that keeping to them avoids the next step. If the step came before the plan, its letter now gives all of them.

### Correcting a plan's days
- The plot's page offers "Correct the days" to any officer but its tenant, up to and including the date of the plan's first target. That's the date as it now stands, so a correction, a winter or excused time moves the limit too, even once it has passed.
- The form lists each target with its growing days filled in, and shows the resulting dates first. The days are still counted from the day after the plan was agreed. Each figure is from 1 to 180, they rise from target to target, and none may be lower than it is now (rule 15), even if it was typed too high. The number of targets stays as agreed.
- A correction that changes nothing is refused. So is one from a form that was opened before someone else's correction, or before a change to the tenant's winter or excused days, until the officer has seen that. Every refusal says why, and nothing is saved or mailed.
- It's the same plan, and its corrected days are used wherever it is. The tenant gets one email, "Corrected plan for plot 1", with every target and its date. That letter, with the correction's day and officer, becomes the one that's printed.
- The history shows the plan as it was agreed, and then each correction, with its day, its officer and its targets. Winter and excused days move the dates in all of them.
