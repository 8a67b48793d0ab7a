# Notes

## Rules that always hold
Comments in the code cite these by number, so keep the numbers as they are.

### Cover
1. Nobody is on two duties on one day, as holder, partner or stand-in, or is booked for two.
2. A duty only goes to someone who is trained for it and is at work that day. From today on, nobody else is booked for it, and it has one booking at most. Nobody is asked, booked or counted as cover on their day off.
3. A day is called uncoverable only when no assignment of the available people fills every duty. Someone who has declined is still available, so a day that only lacks their yes is shown as "Declined".
4. Leave is approved only if, counting all other approved leave, every duty is filled on each of its working days, by its usual holder or by a stand-in who has agreed. Its person's days off aren't among those days. So it isn't approved on a day that has an unrelated gap, and two requests that together leave a gap are never both approved. Reopening a day or adding a weekday never opens a day from today on that's uncoverable but wouldn't be with those on approved leave at work. Both halves of that test count days off, and leave out unplanned absences.
5. Nobody accepts or declines in someone else's name, or accepts what they aren't being asked or offered.
6. A stand-in can't back out once they're booked, though a colleague can take over the day (18). While someone can still do the duty that they're on and it needs doing, they're moved off it only if it's filled without them, or to go back to their own duty when that has nobody, even from covering approved leave. This holds on a day that has a gap too.
7. Nothing that an employee does opens a gap on a day that was covered. Nor, on a day that was being worked, does anything that a manager does, except recording an absence on that day, changing who is off on it, marking someone as having left, or adding or editing a duty. When one of those breaks the cover of approved leave, the leave stays approved, new stand-ins are asked, and the managers are shown any day that's left open.
8. Nobody holds or shares more than one duty. A duty's partner is one of its trained people. On the holder's days off the partner is its usual holder, in all of these rules, and on other days an ordinary stand-in.

### Requests
9. Nobody asks for leave in someone else's name, or twice for the same day.
10. Only a manager approves or turns down a request, and never their own, so another manager signs a manager's leave. Nobody records their own absence for a day more than 13 days ahead.
11. A request never gains days or changes hands, and one that's closed stays closed.
12. Leave isn't asked for or approved once its first day has passed.

### Who may see and do what
| Who | Sees | Does |
|-|-|-|
| A visitor | The sign-in form | Nothing. People join only by invitation |
| An employee | The duties, and the calendar with who is off, is away, has asked to be, stands in or has declined. Their own requests and days off, what they've been asked to cover, and the offers that they've made or been made | Asks for leave and withdraws it. Accepts or declines cover. Offers a booked day to a colleague. Changes their own name and password |
| A manager | Also every request with its notes, and everyone's email address and days off | Also edits the duties and the working days, decides requests, records unplanned absences, sets other people's days off, and invites or disables employees |
| An admin | The same | Also gives out roles, and can demote or disable managers and other admins |

13. A request's note, and the manager's reply, are read only by the person whose leave it is and by managers.
14. No renaming or invitation gives someone a name that anyone else on the People screen has, leavers included. Capitals, spaces at either end and repeated spaces are ignored.

### Regular days off
15. Only a manager sets someone's days off, and never their own. Any manager may set an admin's.
16. Past days keep the days off that they had.
17. Changing days off never makes a working day uncoverable that could be filled before, however far ahead. That counts approved leave and everyone's days off, and leaves out unplanned absences.

### Handing over a booked day
18. Nobody takes over a booked day without their own yes.
19. Making, declining or taking back an offer changes no booking.
20. A booking has one offer at a time. Only its stand-in makes it or takes it back, and only the colleague whom it names answers it. It ends when its booking does, or when its day has passed.

### Asking and telling
21. No change tells someone that they aren't needed for a duty on a day when it's still theirs.
22. Once stand-ins are being asked for a day, the asking doesn't stop while a duty is empty and a trained colleague, at work and on no duty, hasn't declined it.
23. Taking back a no costs no colleague a yes or a booking that can still be used.

## Other rules that a user would notice

### Who is asked
- The app asks as few people as it can, and then moves as few as it can. It goes in the order listed on the duty, but avoids anyone who wants that day off or has answered about another duty on it. src/preference.stet has the whole order of preference.
- A yes that's waiting for another gives way if a colleague becomes free, and asking them takes fewer moves. Say that Ann has agreed to move to Payroll, and Cy is still being asked for her Reception. If Flo is then trained for Payroll, or comes back from an absence, she's asked instead, Ann is let off and Cy's question goes. Only taking back a no is different (23).
- If a duty's usual holder that day has left or is off, stand-ins are asked 14 days ahead, and for any later day that a request touches.
- The person who asked for leave, or a manager, can pass over a stand-in who hasn't answered, unless there's nobody else to ask. Once everyone has been passed over, the question goes round again. It goes to the one whose latest passing over is the oldest, counting every request for that day. Where cover takes several people, the app does without the latest if it can, then the one before, and so on. Going round again never asks someone who has declined, or displaces a yes that can still be used, even one that's on hold.

### Answers
- A yes is for one duty on one day, whoever's absence needs it, and is final once it's booked for any. It's forgotten within the hour, and usually at once, when none could need it.
- A holder or a booked stand-in may be asked to move to another duty. Their yes is on hold, and can be taken back, until someone else takes over the first. A holder can be sent back to their own duty without being asked. Someone who is booked so that a holder can move may stay booked though the holder declines.
- A no is for one duty on one day, and is remembered until it's taken back. It's hidden only from a partner who has since become that day's usual holder.
- On a day that's declined or uncoverable, or that a waiting request would make declined, as many duties are filled as can be without a no. So someone who has declined one may be asked for another. The duty that they declined then shows "Nobody", and the day keeps its verdict.
- Someone who takes back a no is asked in their turn, unless that would cost a colleague's yes (23). Then they're asked once keeping that yes would leave more duties empty. They can also be asked in place of someone who is passed over, if the yes can stay.

### Offers
- A booked day, from today on, can be offered only to a colleague who is trained for the duty, at work, on no duty that day and not its holder. So two people can't trade duties on one day. An earlier no doesn't stop an offer. The offer ends if the colleague stops being able to take it.
- A yes to an offer books the colleague and lets off the first stand-in, whatever the order listed on the duty. It replaces an earlier no, and no manager signs. It's refused if the colleague would be sent straight back to their own duty and leave this one empty (6). Afterward the first stand-in can be asked about that day again, and on a day that has a gap the colleague may at once be relieved, or asked to move.
- A no to an offer isn't remembered or shown, and answers no other question about that day.

### Leave and absences
- A request is for whole days, lasts up to 366 of them, begins within two years and has at least one working day that isn't its person's day off. It can't be edited. Leave that has begun can be ended from today, and keeps the days already taken.
- Each waiting request is planned against approved leave and absences, and not against other waiting requests. Two clash only if together they'd make a day uncoverable, and not if they'd need someone who has declined. One that can't be covered can still be sent, but nobody is asked about its uncoverable days.
- A request lapses if its first day passes undecided, even if that isn't a working day, or while its person is marked as having left. Asking again for any of its days withdraws it.
- An unplanned absence begins today or within a week, needs no approval, and can be ended by its person or a manager. A manager may record their own, and a further one if they're still ill. Colleagues see only that someone is away.
- A note or a reply that's being typed isn't stored on the device, so a reload loses it.

### Days off and job shares
- Days off are whole weekdays, from a first day between today and two years ahead, and choosing none makes someone full-time. They can't take all of the department's working weekdays, though a later change to the working week isn't held to that.
- Saving replaces whatever was set from its first day on, and is stopped if someone else has changed that person's days off since the manager looked. Anyone booked on a new day off is let off, and waiting requests are planned afresh, even if a covered day then lacks a yes.
- A request or an absence skips its person's days off, except under rule 9. They aren't counted, nobody is asked or passed over on them for its sake, and they can't cause a clash or hold up the approval. A waiting request that's left with no working day is ready to sign.
- A duty can be edited without replacing a holder or a partner who has left, but a leaver can't be newly named as either. Until it has a new holder, the partner still has it on the leaver's days off.

### Working days
- "Today" is the date in the department's time zone, which is UTC until a manager sets it. When a day is being opened, whether it has passed goes by the time zone that's being saved.
- A refusal to open a day (4) or to change days off (17) saves nothing, and names the earliest day that would be uncoverable. The first names who has approved leave then, other than those who are off. The second names who would be off or on approved leave. Neither names a leaver.

### Names
- People who already share a name keep it, and can respell it or be invited again under it. Withdrawing an invitation frees its name. An admin whom ADMIN_EMAIL adds is always called "Admin" at first, even if that's taken.

### The screens
- The calendar shows someone as "Off" on their day off, and not as "Away", even during their leave or an absence. People also see their own days off on their home screen, if they have any now or to come.
- From today on, the calendar's weeks name a partner on the days when the duty is theirs. While a move is only proposed, they show it, and who is on each duty for now. A past day shows who was off or away, but not who covered.
- A request's count of working days follows the present working week.

### Mail
- Nobody is mailed about their own action, and no note or reply is ever mailed.
- A stand-in is mailed when they're asked, confirmed or let off, when they're let off and at once asked again, and when a booking comes to depend on a manager's decision. One who becomes the duty's usual holder, as its new holder or as its partner, is told that instead, for each day that they had agreed to.
- A colleague is mailed an offer, but not its taking back or its end. Its stand-in is mailed when it's accepted or declined, or the colleague can no longer take it.
- A request's person is mailed when it's decided, is ended by a manager or gets stuck, and managers when it becomes ready to sign, whatever made it so. Neither is mailed when it lapses.
- Managers are also mailed when a day has nobody left to ask, and the name and the dates when another manager records their own absence.
- Someone whose days off change is mailed the present ones and each change to come. A save that changes nothing isn't mailed.
- A partner is mailed only when they're named or dropped, as they are when the duty is removed, and when the holder's days off change, as they may with a new holder. The mail gives the weekdays on which the duty is now theirs, and each change to come. Those are the working weekdays that the holder has off and the partner doesn't.
