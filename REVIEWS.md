# Reviews

## January 8, 2027, at a2750a7
Three bugs were found. All are about days that have a gap, and none breaks a claim.

**What was tried.** 1,360 random stories of 150 steps went through the built server, with leave, sickness, days off, job shares, leavers and some 10,000 offers answered or taken back. After each step the calendar, the questions and the bookings were compared with a separate matcher. So were 24,000 random days with two or three people sick. By hand: a visitor and a bystander on the offer calls, a forged offer, a repeated yes before and after a kill, 57 three-way races of a yes, a no and a taking back, changes of time zone, the calendar's first and last years, odd names, the mail, and the offer screens on a desktop and a phone.

No call got a 500, no day had the wrong verdict, and making, declining or taking back an offer never changed a booking. With 80 people and 50 duties, and everyone asking for the same three weeks, the slowest call took 1.6 s. For the same three months it took 8.4 s.

The cases below start on Monday, March 1, 2027. Unless one lists its own duties, Reception is Ann's, with Cy and then Di trained, Payroll is Bo's, with Ann trained, and Post is Ed's, with Cy trained. The admin is the manager.

### Bugs, worst first

**1. A duty is left empty though a free, trained colleague was never asked about it.**
- Input: Ann and Ed are recorded as absent on March 2. Cy is asked for Post, and declines. Di is asked for Reception, and declines.
- Right: Cy is asked for Reception. He's at work, on no duty and first on its list, and an answer is for one duty (NOTES.md). His yes would leave one duty empty instead of two.
- Seen: nobody is asked anything more, even hours later. Both duties stay empty, and the managers' only mail says "There's nobody left to ask".
- It also happens on an uncoverable day. Train Cy and then Bo for Reception, and record the same absences. Cy declines Reception, and is never asked for Post, which shows "Nobody". If Bo isn't trained for Reception, Cy is asked for Post at once.
- About one in fifty of the random sick days ended like this.

**2. A yes is thrown away, and the same question comes back each time that it's accepted.**
- Input: add these duties in this order. Reception is Ann's and Payroll is Bo's, each with Di and then Ed trained. Post is Cy's, with Flo and then Di. Phones is Di's, with Flo and then Ed. Ann, Bo and Cy are recorded as absent on March 2. Di is asked "Can you cover Payroll?", and presses Accept.
- Right: her yes is on hold until someone takes over Phones (NOTES.md), and she's then booked.
- Seen: the call succeeds, with no message, and the question is still there, however often she accepts. Once Ed has accepted Reception and Flo Phones, Di has no duty and Payroll has nobody. She isn't mailed again, and is booked only if she comes back and accepts once more.
- This is rare: 2 of the 24,000 random sick days had it.

**3. Managers are never mailed about a day that has nobody left to ask, if that comes about more than 14 days ahead.**
- Input: Flo is a second manager. Ed is given Fridays off from March 22. The admin marks Cy as having left, so nobody can do Post on any Friday from March 26.
- Right: Flo is mailed, at the latest when March 26 comes within 14 days. NOTES.md says that managers are mailed when "a day has nobody left to ask", and she is if Ed's Fridays begin on March 8.
- Seen: no mail at all, then or on any day up to March 27. The calendar does show March 26 as uncoverable, and the home screen lists such a day once it's within 14 days.

### For the owner to decide
Each of these was seen, and README.md or NOTES.md allows it.

1. **A yes to an offer can give the day to a third person.** The ticket says that the colleague is booked, and the page says "A yes is final at once". Train Cy, Di and Flo for Reception, and only Flo for Post. Cy is booked for Ann's leave on March 2, asks for that day off, and Di says yes to covering for him. Ed is recorded as absent, and Flo doesn't answer about Post. Cy offers the day to Flo, who accepts. Di is booked, Flo isn't, and nothing tells Flo why. In other stories, the stand-in who had just handed over a day was at once asked for the same duty again. Should a handover stand on a day that has a gap?
2. **A partner can be counted on for a weekday after being mailed that it isn't theirs.** Di is Reception's partner, and has Fridays off. Ann is given Fridays off, and Di is mailed "Reception isn't yours on any weekday". Di is then made full-time, and is mailed only "You now work full-time". Cy is let off, and Friday is "Covered" by Di. Adding a weekday that the holder has off does the same, with no mail at all. Should the partner be told?
3. **A stand-in stays booked for a holder who is at work with nothing to do.** Bo is recorded as absent on March 2. Cy accepts Reception, so that Ann can move to Payroll, and Ann declines. Cy stays booked, and his offer of the day to Ann is refused with "They're its usual holder that day". Should he be let off, or be able to hand it back? NOTES.md's line on who can be offered a day doesn't mention that refusal.
4. **Two people can't trade duties on one day.** With Cy booked on Reception and Di on Post, and both trained for both, Cy's offer gets "They already have a duty that day". This is the open question in NOTES.md.
5. **An employee can take what looks like a colleague's name.** Bo renamed himself "Cy" with a zero-width space, a soft hyphen or a Cyrillic C. Offers and the calendar show people by name alone.
6. **Two approved requests can end up leaving a gap together.** Ann and Bo both have leave on a closed day, so reopening it is refused. It's accepted while Cy and Ed are marked as having left, and once they're brought back the day is uncoverable because of that leave alone. The managers are shown it. Reopening yesterday and then moving the time zone back also gets round the check, though the page doesn't offer that reopening.
7. **A past day still says only "Ann off",** without the partner who had her duty. The ticket asks for the partner's name on those days, and doesn't say whether that includes the past.

## January 8, 2027, at a43ae97: a second review
Five more bugs were found, and none breaks a claim. The code is the same as in the review above, whose findings aren't repeated here.

**What was tried.** This review looked where the first didn't: at passing over, taking back a no, changing a duty's holder, whether each mail is true, and departments in which the same people can do many duties.
- 2,448 random stories of up to 60 steps went through the built server. No call got a 500, no request that was ready to sign was refused, and everyone whose yes a request waited for had been asked.
- Mail went through a real SMTP relay that was down, refused one address or put it off, with a kill in between. Mail that was put off arrived later, and one bad address held up nobody else.
- Data from the release at 6caa0fa opened with its bookings, questions, sessions and unsent mail. That release then refused the data once it had days off, as README.md says.
- Nothing turned up in managers acting on their peers and on admins, odd addresses, ADMIN_EMAIL naming an existing account, a page left open past midnight, two edits of one duty, 900 random steps on the manager's screens, or a seven-day week.

The cases use the same date and department as above, and Flo is an employee with no duty. Bug 5 and the second case of bug 3 were run on the real clock, with other dates.

### Bugs, worst first

**1. A stand-in who is first on many duties' lists can't accept or decline anything.**
- Input: 80 people and 50 duties. The 30 who hold no duty are trained for all 50, and are listed in the same order on each. The 50 holders each ask for the same two weeks, as at Christmas. The first of the 30 opens their home screen, and accepts one day of one duty.
- Right: the yes is saved in a second or two. In that department, editing a duty replans every day, and takes about 2 s.
- Seen: `stand_ins/mine`, which the home screen waits for, takes 21 to 23 s. The answer runs for 10 s and is refused with a 422: "this needs more CPU time than a request's limit of 10000 ms: nothing was saved, so ask for less at once". One day is the least that can be asked, and a no is refused too. A colleague who asked for leave meanwhile waited 9 s.
- It also happens if the holders ask for three weeks each, starting on five successive Mondays. With only 10 of the 30 trained, that answer goes through in 4 s.

**2. A stand-in who is made the duty's holder is mailed that they're no longer needed for it.**
- Input: Ann's leave for March 10 and 11 is approved, with Cy booked on Reception. The admin edits Reception, and makes Cy its holder.
- Right: Cy isn't told that he's free, since he's still on Reception on both days. A partner who becomes a day's holder is told "you're now the usual holder".
- Seen: his only mail says "You're no longer needed for Reception on Wed, Mar 10", and the same for March 11. The days go from his home screen, and nothing is mailed about his holding the duty. The calendar calls both days covered, by him.
- Giving a leaver's duty to whoever has been covering it does the same. Cy was told that he wasn't needed on each of the 11 days that he was booked for, that very day included.

**3. Taking back a no throws away a colleague's yes, or their booking.**
- Input: train Ann and then Flo for Payroll. Bo asks for March 10. Flo is asked, and declines. Ann accepts Payroll, and Cy is asked for Reception. Flo presses "I'm free after all".
- Right: Ann's yes stands, and Cy is still asked. NOTES.md says of a no that "Taking it back displaces nobody", and that those who have said yes are used first.
- Seen: Ann's yes is deleted, and she's mailed "You're no longer needed for Payroll". Cy's question goes too, though Flo has agreed to nothing. If Flo declines again, Ann has to be asked afresh.
- A booking goes the same way. Record Bo as absent instead. Flo declines, and Cy accepts Reception and is booked, while Ann has yet to answer. Flo takes back her no, and Cy is let off.
- In about one in twenty of the random stories, taking back a no cost someone else their yes.

**4. Managers aren't mailed that a request is ready to sign, if an absence that ends early makes it so.**
- Input: Ed is recorded as absent for March 1 to 12, and Cy declines Post. Di asks for March 10, which is held up by that gap. On March 3, Ed presses "Back at work today".
- Right: the admin is mailed that Di's request is ready to sign, as NOTES.md says. That mail is sent if Ed ends the absence on March 1.
- Seen: the request becomes "Ready to sign", and nobody is mailed, then or later. Unless a manager happens to look, it lapses on March 11.

**5. After a short mail outage, a booked stand-in's last mail can say that they aren't needed.**
- Input: Cy is booked for Ann's leave on March 10. The relay answers 421 for 20 seconds, and in that time Ann cancels. Once it's back she asks again, Cy accepts and the admin approves, before the first mail has been retried.
- Right: Cy's mails come in the order of the changes, or the stale one isn't sent.
- Seen: "Can you cover Reception", then "You're confirmed", and last "You're no longer needed for Reception" on that day. He's booked. It went the same way with outages of 60 and 100 seconds. The second change has to come before the retry, which in another trial took five minutes.

### For the owner to decide
Each of these was seen, and NOTES.md allows it.

1. **Nobody tells a person that their request has lapsed, and it can lapse before its first working day.** Ann asks for Saturday, March 6 to Friday, March 12, and Cy accepts. It's ready to sign, but lapses on Sunday, so it can't be signed on Monday morning. Cy is mailed that he's let off, and neither Ann nor a manager is mailed. Should she be, and should it last until its first working day?
2. **Two requests that rest on the same stand-in show no clash if the only other one has declined.** Ann asks for March 10 and passes over Cy, Di declines, and Cy accepts Reception. Ed asks for that day, and Cy accepts Post too. Both are "Ready to sign", with no warning. Once Ann's is approved, Ed's is "Stand-ins declined". No gap opens, but the manager has chosen between them without knowing it. Should that count as a clash?
3. **A new holder's home screen still shows their old no.** Cy declines Reception for a day of Ann's leave, and is then made its holder. He's counted on for that day, and still sees it as "Declined". NOTES.md hides such a no only from a partner.
