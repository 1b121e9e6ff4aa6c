# Notes

## Open questions
There are none.

## Rules that must always hold
### Warnings and plans
1. Warnings go in order: a friendly word, a first notice, a final notice. None is skipped, and two officers can't issue the same step twice.
2. No step counts against a tenant without a failed inspection from the 28 days before it was issued.
3. A warning advances only after a failed inspection made once its grace period has run out.
4. Winter days and excused days never count towards a grace period. Excused time is never taken back, and nor is a winter day that has already begun.
5. The deadline that a tenant is shown is the last day of their grace period. While a step or a plan is in force, its dates can move later, but never earlier.
6. While a tenant has a warning, they're never judged by a higher pass mark than its letter gave.
7. No inspection that meets a plan's target counts against its tenant.
8. A tenancy gets only one plan between passes.
9. A correction changes no percentage, and no warning or its deadline. Afterwards the tenant's page, their printed plan and the board give the same dates, and the tenant is held to those.

### Tenancies
10. A plot has one tenant at a time.
11. A plot's history is never rewritten. A mistaken inspection is marked as withdrawn, and stays in it. A tenancy can be ended, but never removed or handed to someone else.
12. Nobody loses their plot while approving their waiting requests would undo "For the committee", or change the step that's due.
13. Nobody acts in their own case. They don't inspect their own plot, warn themselves, agree or correct their own plan, or decide their own request. Nor does a secretary undo a step against themselves by changing the winter break, or end their own tenancy while it has a warning, a plan or a failure since its last pass, even one that has lapsed.

### Emails
14. Nobody gets an older email after a newer one, even across a restart. Each waits until that person's earlier one is sent or dropped. It holds up nobody else's, and no invitation or password reset.
15. If the email of a tenant's warning or plan was given up, the officers can see that, for as long as its letter applies.

### Who may see and do what
Each role includes those before it, and anyone may also rent a plot.

| Role | Sees | Does |
|-|-|-|
| Tenant | Only their own inspections, warnings, plans and requests, and not those of their plot's earlier tenants. The site's pass mark, grace periods and winter breaks | Asks for time to be excused, and cancels a request that's still waiting |
| Volunteer | Which plots are let, when each was last inspected, and what they recorded themselves today. No tenants' names, warnings or plans | Records inspections, and withdraws their own on the day that they recorded it |
| Officer | Every plot's history and deadline, and which days are excused, but never why | Issues the step that's due, agrees a plan, corrects its days, and withdraws a mistaken inspection |
| Secretary | Why time was asked for, and email addresses | Decides requests, sets the winter break, the pass mark and the grace periods, lets plots, and invites and names people |

## Other rules that a user would notice
These are the ones that neither SPEC.md nor README.md gives.

### Inspections
- A day is a day in England, whatever the clock on someone's device says.
- A plot passes if it's cultivated to the pass mark or more. An inspection keeps the pass mark that it was recorded under, and a step keeps the grace period that it was issued with.
- An inspection on a winter or excused day counts. Those days only stop the grace period.
- A plot's page gives the mark that it will be judged by, but the volunteers' form always shows the site's. An earlier release didn't save a letter's mark, so its letters are taken to have given the lowest that they could have.
- The inspection form opens with no figure, and is refused until one is chosen.
- The inspection form suggests the day on which it was opened, even if it's sent on a later one, and a date that's showing never changes by itself. The date starts empty, and has to be chosen, if there's no signal, if the server doesn't answer within ten seconds, or in the first ten seconds after midnight. The form that lets a plot does the same.
- A volunteer's tile that shows their own record offers to record a later one, unless the plot has been inspected today.
- Once another inspection has followed theirs, a volunteer can't withdraw a figure that reaches any mark that the tenancy has been recorded under, or that the secretary has raised since plans came in, whether or not it passed. Otherwise the answer would give a warning or a plan away. An officer can still withdraw it if it failed.

### Warnings
- A grace period starts on the day after its step is issued. The deadline day is the tenant's too, so only an inspection on a later day can advance the warning.
- The 28 days for issuing a step include winter and excused days. After that the failure has lapsed: nothing is due, and the plot is "Ready to inspect", with any warning and deadline unchanged. Its page says why. A step that was issued in time never lapses, and nor does "For the committee".
- Time that's excused afterwards, or a winter break that's entered late, sets aside a notice that came too soon, with any step that was built on it. Under a plan, it can also turn a failure into "On track", which can set aside even a friendly word.

### Time off and winter breaks
- Excused time covers all of a tenant's plots. The secretary can also excuse time for a tenant who asked in person.
- A request that's waiting stops no clock and holds up no step, or asking again and again would stall a warning for good. Officers see "Has asked for time" just when rule 12 applies. Its refusal names the tenant, and says to decide their request under Time off first.
- Before deciding a request, the secretary sees which deadlines and targets it would move, and any step, due step or "For the committee" that it would undo.
- If no other secretary can sign in to decide a secretary's request, the Time off page says so to a secretary who has a plot or a waiting request.
- Each winter is entered by its dates, and none repeats by itself.
- When rule 13 refuses a change to the winter break, another secretary has to make it, or the break can start today. A change is allowed if it only moves the secretary's deadline later, or only affects a due step that a plan or an "On track" inspection has removed.

### Plans
- A plan can't be taken back or replaced. It removes "For the committee", as it does a due step.
- A target has 1 to 180 growing days, counted from the day after the plan was agreed, even once it's corrected. The form suggests 25% in 30 days and 50% in 60, where those are below the pass mark, and then the pass mark in 90. It shows their dates first.
- An inspection that's below the pass mark but doesn't fail is "On track". That removes "For the committee" too, but clears no warning, and it can be withdrawn like a failure. After a failure, the plan goes on.
- A visit from before the plan, but typed up after it, comes under the plan. So it's "On track", or it passes and ends the plan.
- Withdrawing an "On track" inspection brings back the failure before it, unless that would also bring back a step that has been set aside, whose deadline could be earlier than the one in force (rule 5). That failure then carries no step, and a plot with no warning or later inspection is "Ready to inspect".
- The plot is "On a plan", or "Ready to inspect" once a target's date has passed with no inspection made after it. While its latest inspection under the plan is a failure, it has the usual status instead.
- The board counts the plots that are "On a plan". A plot's page lists every target and its date, and while it's "On a plan", leads with the next one and the growing days left.
- The history shows the plan as it was agreed, and then each correction, with its day, its officer and its targets. Winter and excused days move the dates in all of them.
- The last day for a correction is the first target's date as it now stands. So a correction, a winter or excused time moves that limit, even once it has passed.
- The form for a correction has each target's days filled in, and shows the resulting dates first. The number of targets stays as agreed. It's refused if it was opened before someone else's correction, or before a change to the tenant's winter or excused days, until the officer has seen that.

### Emails and letters
- After a tenant's 20th try in a day, their requests aren't emailed to the secretary, and only show under Time off. No email has the reason for a request.
- When a withdrawal or a change to the winter break sets aside the warning in force, its tenant gets one email for that plot. It names the plot, the step that no longer counts, and the warning and deadline that now stand, or says that there's none. If there's a plan, it says that this goes on. It gives no reason and names no inspector.
- A plan's letter gives its targets and dates, and can be printed while the plan lasts. After a correction it's "Corrected plan for plot 1", with the correction's day and officer.
- Under a plan, a step's letter gives the target that was missed and those after it, and says that keeping to them avoids the next step. If the step came before the plan, its letter now gives all of them.
- "Email not sent" stays even once the letter is printed, and comes back if that letter applies again. It doesn't show while the email is waiting or being tried, or for one that an earlier release sent or dropped. It gives no address, and none of the relay's words.
- A step that an earlier release issued too late for rule 2 is set aside with no email.

### Plots and people
- 7a and 07A are the same plot. The register keeps whichever was added first, in capitals.
- An email address belongs to one person, even before they've accepted. Inviting it again under another name or role is refused.
