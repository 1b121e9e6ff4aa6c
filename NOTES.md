# Notes

## Open questions
The brief is silent on these. Each line says what the app does today.

- **Should a warned tenant be judged by the pass mark in their letter?** They're judged by the mark on the day that an inspection is recorded. If it's raised from 75% to 90% after their deadline, a plot at 80% is due its next step, with no growing days to meet the new mark. An earlier visit that's typed up afterwards fails too.
- **What if time is excused after a notice has gone out?** A tenant in hospital can only ask afterwards. If the notice then turns out to have come too soon, it's set aside, with any step that was built on it. The plot goes back to its earlier step and that step's deadline, and the notice can be issued afresh if it falls due again. The same goes for a winter break that's entered late.
- **Should a notice that's issued afresh keep its first deadline, if that was later?** It takes the grace period of the day. If the secretary has shortened that, being excused can leave a tenant with an earlier deadline than their first letter gave.
- **Does an inspection that's made on a winter or excused day count?** Yes. Those days only stop the grace period, so such an inspection can lead to a friendly word, or advance a warning whose time had already run out.
- **Should an old failure lapse?** It doesn't. A notice can go out in September for an inspection in January.
- **Should a pass count if it's typed up after a later failure?** It's refused, so the warning that it would have cleared can advance. An officer has to withdraw the failure, and have both recorded in order.
- **What follows a final notice?** One more failed inspection after its deadline marks the plot "For the committee". The app never ends a tenancy by itself. Officers aren't told if a waiting request would undo that mark.
- **Does one pass wipe the slate?** Yes. The next failure starts again at a friendly word.
- **Should a step's days count if the tenant never hears of it?** They do, and the officer isn't told that its email was dropped. Nor is a tenant emailed when a withdrawal or a late winter sets their notice aside.
- **Who decides the secretary's own request for time?** Another secretary, so a site whose secretary has a plot needs two. With only one, the request waits unseen.
- **Should a late winter that sets aside the secretary's own notice need a second secretary?** It doesn't, since a winter is everyone's and everyone can see it. It may be in any month.
- **Should a volunteer's corrections be limited?** They aren't. Each withdrawn inspection is kept, so a volunteer with a script could make a tenant's page too large to load.

## Rules that must always hold
### Warnings
1. Warnings go in order: a friendly word, a first notice, a final notice. None is skipped.
2. Nobody is warned without a failed inspection.
3. A warning advances only after a failed inspection made once its grace period has run out.
4. Winter days and excused days never count towards a grace period.
5. Two officers can't issue the same step twice.
6. The deadline that a tenant is shown is the last day of their grace period. While a step is in force, its deadline can move later, but never earlier.
7. Excused time is never taken back, and nor is a winter day that has already begun.
8. A plot's history is never rewritten. A mistaken inspection is marked as withdrawn, and stays in it. A tenancy can be ended, but never removed or handed to someone else.
9. Nobody inspects their own plot, warns themselves or decides their own request. Nor do they end their own tenancy while it has a warning or is due one.
10. A plot has one tenant at a time.

### Who may see and do what
Each role includes those before it, and anyone may also rent a plot.

| Role | Sees | Does |
|-|-|-|
| Tenant | Only their own inspections, warnings and requests, and not those of their plot's earlier tenants. The site's pass mark, grace periods and winter breaks | Asks for time to be excused, and cancels a request that's still waiting |
| Volunteer | Which plots are let, when each was last inspected, and what they recorded themselves today. No tenants' names or warnings | Records inspections, and withdraws their own on the day that they recorded it |
| Officer | Every plot's history and deadline, and which days are excused, but never why | Issues the step that's due, and withdraws a mistaken inspection |
| Secretary | Why time was asked for, and email addresses | Decides requests, sets the winter break, the pass mark and the grace periods, lets plots, and invites and names people |

## Other rules that a user would notice
- A day is a day in England, whatever the clock on someone's device says.
- A grace period starts on the day after its step is issued. The deadline day is the tenant's too, so only an inspection on a later day can advance the warning.
- A plot passes if it's cultivated to the pass mark or more. An inspection keeps the pass mark that it was recorded under, and a step keeps the grace period that it was issued with.
- An inspection can be typed up for 14 days. It has to be dated within the tenancy, and later than the plot's last one. The form suggests the day on which it was opened, even if it's sent on a later one.
- A pass can only be withdrawn on the day that it was recorded, and while nothing has followed it, since the tenant will rely on it. Until then, the winter break can't be changed in a way that would bring forward the deadline that it cleared.
- Excused time covers all of a tenant's plots.
- A request that's waiting stops no clock and holds up no step, or asking again and again would stall a warning for good. The officer is told if it could change the step.
- A winter break or an excused period lasts six months (184 days) at most, and starts within a year of today. Each winter is entered by its dates, and none repeats by itself.
- A tenant isn't told which volunteer inspected their plot, even if that tenant is an officer.
- A tenant can have three requests waiting, and none may overlap another that's waiting or approved. The secretary can also excuse time for a tenant who asked in person.
- 7a and 07A are the same plot. The register keeps whichever was added first, in capitals.
- An email address belongs to one person, even before they've accepted. Inviting it again under another name or role is refused.
- A tenant is emailed each step and each answer to a request, and the secretary each new request. After a tenant's 20th try in a day, theirs only show under Time off. No email has the reason for a request. An email that can't be sent is tried for three days, and is dropped if its reader loses access meanwhile.
