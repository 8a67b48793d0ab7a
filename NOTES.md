# Notes

## Open questions about the spec
- **Should a yes that's waiting for another also outlast a colleague's becoming free in some other way?** Rule 23 is only about taking back a no. Say that Ann has agreed to move to Payroll, and Cy is still being asked for her Reception. If Flo is then trained for Payroll, or comes back from an absence, she's asked instead, since that takes fewer moves, and Ann is let off. We left that as it was.

## Rules that always hold

### Cover
1. Nobody is on two duties on one day, as holder, partner or stand-in, or is booked for two.
2. A duty only goes to someone who is trained for it and is at work that day. From today on, nobody else is booked for it, and it has one booking at most. Nobody is asked, booked or counted as cover on their day off.
3. A day is called uncoverable only when no assignment of the available people fills every duty. Someone who has declined is still available, so a day that only lacks their yes is shown as "Declined".
4. Leave is approved only if, counting all other approved leave, every duty is filled on each of its working days, by its usual holder or by a stand-in who has agreed. Its person's days off aren't among those days. So it isn't approved on a day that has an unrelated gap, and two requests that together leave a gap are never both approved. Reopening a day or adding a weekday never opens a day from today on that's uncoverable but wouldn't be with those on approved leave at work. Both halves of that test count days off, and leave out unplanned absences.
5. Nobody accepts or declines in someone else's name, or accepts what they aren't being asked or offered.
6. A stand-in can't back out once they're booked, though a colleague can take over the day (18). While someone can still do the duty that they're on and it needs doing, they're moved off it only if it's filled without them, or to go back to their own duty when that has nobody, even from covering approved leave. This holds on a day that has a gap too.
7. Nothing that an employee does opens a gap on a day that was covered. Nor, on a day that was being worked, does anything that a manager does, except recording an absence on that day, changing who is off on it, marking someone as having left, or adding or editing a duty. When one of those breaks the cover of approved leave, the leave stays approved, new stand-ins are asked, and the managers are shown any day that's left open.
8. Nobody holds or shares more than one duty. A duty's partner is one of its trained people. On the holder's days off the partner is its usual holder, in all of these rules, and on other days an ordinary stand-in.

### Requests
9. Nobody asks for leave in someone else's name, or twice for the same day.
10. Only a manager approves or turns down a request, and never their own, so another manager signs a manager's leave. Nobody records their own absence for a day more than 13 days ahead.
11. A request never gains days or changes hands, and one that's closed stays closed.
12. Leave isn't asked for or approved once its first day has passed.

### Who may see and do what
| Who | Sees | Does |
|-|-|-|
| A visitor | The sign-in form | Nothing. People join only by invitation |
| An employee | The duties, and the calendar with who is off, is away, has asked to be, stands in or has declined. Their own requests and days off, what they've been asked to cover, and the offers that they've made or been made | Asks for leave and withdraws it. Accepts or declines cover. Offers a booked day to a colleague. Changes their own name and password |
| A manager | Also every request with its notes, and everyone's email address and days off | Also edits the duties and the working days, decides requests, records unplanned absences, sets other people's days off, and invites or disables employees |
| An admin | The same | Also gives out roles, and can demote or disable managers and other admins |

13. A request's note, and the manager's reply, are read only by the person whose leave it is and by managers.
14. No renaming or invitation gives someone a name that anyone else on the People screen has, leavers included. Capitals, spaces at either end and repeated spaces are ignored.

### Regular days off
15. Only a manager sets someone's days off, and never their own. Any manager may set an admin's.
16. Past days keep the days off that they had.
17. Changing days off never makes a working day uncoverable that could be filled before, however far ahead. That counts approved leave and everyone's days off, and leaves out unplanned absences.

### Handing over a booked day
18. Nobody takes over a booked day without their own yes.
19. Making, declining or taking back an offer changes no booking.
20. A booking has one offer at a time. Only its stand-in makes it or takes it back, and only the colleague whom it names answers it. It ends when its booking does, or when its day has passed.

### Asking and telling
21. No change tells someone that they aren't needed for a duty on a day when it's still theirs.
22. Once stand-ins are being asked for a day, the asking doesn't stop while a duty is empty and a trained colleague, at work and on no duty, hasn't declined it.
23. Taking back a no costs no colleague a yes or a booking that can still be used.

## Other rules that a user would notice
- The app asks as few people as it can, so it uses those who have already said yes where that takes no more asking. It goes in the order listed on the duty, but avoids anyone who wants that day off or has answered about another duty on it.
- A no is for one duty. On a day that's declined or uncoverable, as many duties are filled as can be without a no, so someone who has declined one may be asked for another. The duty that they declined then shows "Nobody", and the day keeps its verdict. This goes for a waiting request's declined days too.
- Each waiting request is planned against approved leave and absences, and not against other waiting requests. Two clash only if together they'd make a day uncoverable, and not if they'd need someone who has declined.
- A request that can't be covered can still be sent, in case things change. Nobody is asked about its uncoverable days.
- A yes is for one duty on one day, whoever's absence needs it, and is final once it's booked for any. It's forgotten within the hour, and usually at once, when none could need it.
- A holder or a booked stand-in may be asked to move to another duty. Their yes is on hold, and can be taken back, until someone else takes over the first. Meanwhile the calendar shows the move that's proposed, and who is on each duty for now. A holder can be sent back to their own duty without being asked. Someone who is booked so that a holder can move may stay booked though the holder declines.
- A booked day, from today on, can be offered to a colleague who is trained for the duty, at work, on no duty that day and not its holder. Any other offer is refused, so two people can't trade duties on one day. An earlier no doesn't stop an offer, and a yes replaces it. The offer ends if the colleague stops being able to take it.
- A yes to an offer books the colleague and lets off the first stand-in, whatever the order listed on the duty, and no manager signs. A no leaves them booked, isn't remembered or shown, and answers no other question about that day.
- A booking that's been handed over is like any other. So the first stand-in can be asked about that day again, and on a day that has a gap the colleague may at once be relieved, or asked to move. Their yes is refused if they'd be sent straight back to their own duty and leave this one empty (6).
- A no to a question is remembered for that duty and day until it's taken back, though it isn't shown to a partner who has since become that day's usual holder. A new holder still sees theirs.
- Someone who takes back a no is asked in their turn, unless that would cost a colleague's yes. Then they're asked once that yes can't be used, which is when keeping it would leave more duties empty. They can also be asked in place of someone who is passed over, if the yes can stay.
- The person who asked, or a manager, can pass over a stand-in who hasn't answered. That's refused if there's nobody else to ask. Once everyone who could be asked has been passed over, the question goes to the one whose latest passing over is the oldest, counting every request for that day, and they can be passed over again. Where cover takes several people, the app does without the latest if it can, then the one before, and so on.
- Going round again never asks someone who has declined. Nor does it put anyone in the place of a colleague who has said yes, while that yes can still be used, even if it's on hold.
- A request is for whole days, lasts up to 366 of them, begins within two years and has at least one working day that isn't its person's day off. It can't be edited.
- A request or an absence skips its person's days off. They aren't counted, nobody is asked or passed over on them for its sake, and they can't cause a clash or hold up the approval. Two of one person's requests still can't share such a day (9). A waiting request that's left with no working day is ready to sign.
- A request lapses if its first day passes undecided, even if that isn't a working day, or while its person is marked as having left. Neither they nor the managers are mailed about that. Asking again for any of its days withdraws it.
- Leave that has begun can be ended from today, and keeps the days already taken.
- An unplanned absence begins today or within a week, needs no approval, and can be ended by its person or a manager. A manager may record their own, and a further one if they're still ill. The other managers are then mailed the name and the dates. Colleagues see only that someone is away.
- A job share outlasts its holder. A leaver's days off are kept until the duty has a new holder, so the partner still has it on those days, and is an ordinary stand-in on the others.
- If a duty's holder has left, stand-ins are asked 14 days ahead, and for any later day that a request touches. So they are if the holder is off, and there's no partner or the partner is off too or has left. A duty can be edited without replacing a holder or a partner who has left, but a leaver can't be newly named as either.
- Days off are whole weekdays, from a first day between today and two years ahead, and choosing none makes someone full-time. Saving replaces whatever was set from that day on. They can't take all of the department's working weekdays, though a later change to the working week isn't held to that.
- A refusal to change days off saves nothing, and names the earliest day that would be uncoverable, and who would be off or on approved leave then, other than leavers. Any other change is accepted, even if a covered day then lacks a yes. Anyone booked on a new day off is let off, and waiting requests are planned afresh.
- People see their own days off on their home screen, if they have any now or to come. A manager's save is stopped if someone else has changed that person's days off since they looked. A save that changes nothing isn't mailed.
- The calendar shows someone as "Off" on their day off, and not as "Away", even during their leave or an absence. From today on, its weeks name a partner on the days when the duty is theirs.
- A refusal to open a day saves nothing, and names the earliest such day and who has approved leave on it, other than leavers and those who are off. Whether a day has passed goes by the time zone that's being saved. A day that only lacks a yes is opened, and its stand-ins are asked. So is one that days off alone make uncoverable.
- A past day shows who was off or away, but not who covered. A request's count of working days follows the present working week.
- People who already share a name keep it, and can respell it or be invited again under it. Withdrawing an invitation frees its name. An admin whom ADMIN_EMAIL adds is always called "Admin" at first, even if that's taken.
- A note or a reply that's being typed isn't stored on the device, so a reload loses it.
- "Today" is the date in the department's time zone, which is UTC until a manager sets it.
- Stand-ins are mailed when they're asked, confirmed or let off, or let off and at once asked again. One who becomes the duty's usual holder, as its new holder or as its partner, is told that instead, for each day that they had agreed to. A request's person is mailed when it's decided, ended by a manager or gets stuck, and managers when one becomes ready to sign, whatever made it so, or a day has nobody left to ask. Someone whose days off change is mailed the present ones and each change to come. Nobody is mailed about their own action, and notes are never mailed.
- A colleague is mailed an offer. Its stand-in is mailed when it's accepted or declined, or the colleague can no longer take it. The colleague isn't mailed when it's taken back or ends.
- A partner is mailed when they're named or dropped, as they are when the duty is removed, and when the holder's days off change, as they may with a new holder. The mail gives the weekdays on which the duty is now theirs, and each change to come. Those are the working weekdays that the holder has off and the partner doesn't. A change to the working week, or to the partner's own days off, sends no such mail.
