# Reviews

## January 8, 2027, at a2750a7
Three bugs were found. All are about days that have a gap, and none breaks a claim.

**What was tried.** 1,360 random stories of 150 steps went through the built server, with leave, sickness, days off, job shares, leavers and some 10,000 offers answered or taken back. After each step the calendar, the questions and the bookings were compared with a separate matcher. So were 24,000 random days with two or three people sick. By hand: a visitor and a bystander on the offer calls, a forged offer, a repeated yes before and after a kill, 57 three-way races of a yes, a no and a taking back, changes of time zone, the calendar's first and last years, odd names, the mail, and the offer screens on a desktop and a phone.

No call got a 500, no day had the wrong verdict, and making, declining or taking back an offer never changed a booking. With 80 people and 50 duties, and everyone asking for the same three weeks, the slowest call took 1.6 s. For the same three months it took 8.4 s.

The cases below start on Monday, March 1, 2027. Unless one lists its own duties, Reception is Ann's, with Cy and then Di trained, Payroll is Bo's, with Ann trained, and Post is Ed's, with Cy trained. The admin is the manager.

### Bugs, worst first

**1. A duty is left empty though a free, trained colleague was never asked about it.**
- Input: Ann and Ed are recorded as absent on March 2. Cy is asked for Post, and declines. Di is asked for Reception, and declines.
- Right: Cy is asked for Reception. He's at work, on no duty and first on its list, and an answer is for one duty (NOTES.md). His yes would leave one duty empty instead of two.
- Seen: nobody is asked anything more, even hours later. Both duties stay empty, and the managers' only mail says "There's nobody left to ask".
- It also happens on an uncoverable day. Train Cy and then Bo for Reception, and record the same absences. Cy declines Reception, and is never asked for Post, which shows "Nobody". If Bo isn't trained for Reception, Cy is asked for Post at once.
- About one in fifty of the random sick days ended like this.

**2. A yes is thrown away, and the same question comes back each time that it's accepted.**
- Input: add these duties in this order. Reception is Ann's and Payroll is Bo's, each with Di and then Ed trained. Post is Cy's, with Flo and then Di. Phones is Di's, with Flo and then Ed. Ann, Bo and Cy are recorded as absent on March 2. Di is asked "Can you cover Payroll?", and presses Accept.
- Right: her yes is on hold until someone takes over Phones (NOTES.md), and she's then booked.
- Seen: the call succeeds, with no message, and the question is still there, however often she accepts. Once Ed has accepted Reception and Flo Phones, Di has no duty and Payroll has nobody. She isn't mailed again, and is booked only if she comes back and accepts once more.
- This is rare: 2 of the 24,000 random sick days had it.

**3. Managers are never mailed about a day that has nobody left to ask, if that comes about more than 14 days ahead.**
- Input: Flo is a second manager. Ed is given Fridays off from March 22. The admin marks Cy as having left, so nobody can do Post on any Friday from March 26.
- Right: Flo is mailed, at the latest when March 26 comes within 14 days. NOTES.md says that managers are mailed when "a day has nobody left to ask", and she is if Ed's Fridays begin on March 8.
- Seen: no mail at all, then or on any day up to March 27. The calendar does show March 26 as uncoverable, and the home screen lists such a day once it's within 14 days.

### For the owner to decide
Each of these was seen, and README.md or NOTES.md allows it.

1. **A yes to an offer can give the day to a third person.** The ticket says that the colleague is booked, and the page says "A yes is final at once". Train Cy, Di and Flo for Reception, and only Flo for Post. Cy is booked for Ann's leave on March 2, asks for that day off, and Di says yes to covering for him. Ed is recorded as absent, and Flo doesn't answer about Post. Cy offers the day to Flo, who accepts. Di is booked, Flo isn't, and nothing tells Flo why. In other stories, the stand-in who had just handed over a day was at once asked for the same duty again. Should a handover stand on a day that has a gap?
2. **A partner can be counted on for a weekday after being mailed that it isn't theirs.** Di is Reception's partner, and has Fridays off. Ann is given Fridays off, and Di is mailed "Reception isn't yours on any weekday". Di is then made full-time, and is mailed only "You now work full-time". Cy is let off, and Friday is "Covered" by Di. Adding a weekday that the holder has off does the same, with no mail at all. Should the partner be told?
3. **A stand-in stays booked for a holder who is at work with nothing to do.** Bo is recorded as absent on March 2. Cy accepts Reception, so that Ann can move to Payroll, and Ann declines. Cy stays booked, and his offer of the day to Ann is refused with "They're its usual holder that day". Should he be let off, or be able to hand it back? NOTES.md's line on who can be offered a day doesn't mention that refusal.
4. **Two people can't trade duties on one day.** With Cy booked on Reception and Di on Post, and both trained for both, Cy's offer gets "They already have a duty that day". This is the open question in NOTES.md.
5. **An employee can take what looks like a colleague's name.** Bo renamed himself "Cy" with a zero-width space, a soft hyphen or a Cyrillic C. Offers and the calendar show people by name alone.
6. **Two approved requests can end up leaving a gap together.** Ann and Bo both have leave on a closed day, so reopening it is refused. It's accepted while Cy and Ed are marked as having left, and once they're brought back the day is uncoverable because of that leave alone. The managers are shown it. Reopening yesterday and then moving the time zone back also gets round the check, though the page doesn't offer that reopening.
7. **A past day still says only "Ann off",** without the partner who had her duty. The ticket asks for the partner's name on those days, and doesn't say whether that includes the past.
