# Notes

## Open questions about the spec
- **Is someone who has declined still "available"?** We say yes. A day that only lacks their yes is shown as "Declined", and never as "Uncoverable". It can't be approved either way.
- **Who signs a manager's leave?** We say another manager, so a department with one manager needs a deputy.
- **What if cover breaks after approval,** through sickness, a leaver or a changed duty? We keep the leave approved, ask new stand-ins, and show the managers any day that's left open.
- **May leave be approved on a day that already has an unrelated gap?** We say no: every duty has to be filled.

## Rules that always hold

### Cover
1. Nobody covers two duties on one day.
2. A duty only goes to someone who is trained for it and is at work that day.
3. A day is called uncoverable only when no assignment of the available people fills every duty.
4. Leave is approved only if, counting all other approved leave, every duty is filled on each of its working days, by its usual holder or by a stand-in who has agreed. So two requests that together leave a gap are never both approved.
5. Nobody accepts or declines in someone else's name.
6. A stand-in can't back out once an absence relies on them.
7. Nothing that an employee does opens a gap on a day that was covered.
8. Nobody is the usual holder of two duties.

### Requests
9. Nobody asks for leave in someone else's name, or twice for the same day.
10. Only a manager approves or turns down a request, and never their own.
11. A request never gains days or changes hands, and one that's closed stays closed.
12. Leave isn't asked for or approved once its first day has passed.

### Who may see and do what
| Who | Sees | Does |
|-|-|-|
| A visitor | The sign-in form | Nothing. People join only by invitation |
| An employee | The duties, and the calendar with who is away, has asked to be, or stands in. Their own requests, and what they've been asked to cover | Asks for leave and withdraws it. Accepts or declines cover. Changes their own name and password |
| A manager | Also every request with its notes, and everyone's email address | Also edits the duties and the working days, decides requests, records unplanned absences, and invites or disables employees |
| An admin | The same | Also gives out roles, and can demote or disable managers and other admins |

13. A request's note, and the manager's reply, are read only by the person whose leave it is and by managers.
