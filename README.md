# Covered

A time-off planner for a department whose duties must be filled on every working day. When someone asks for leave, it matches the remaining people to the duties, moving several of them if it has to, and asks the stand-ins. They accept or decline day by day. A manager then signs, looking at a calendar of cover, and is warned of requests that clash. A booked stand-in can hand a day to a colleague. It also plans around part-time weeks and job shares, finds cover for sickness, and mails people when it's their turn.

    ADMIN_EMAIL=you@example.com ADMIN_PASSWORD=a-long-password stet run

Open http://127.0.0.1:8080 and sign in. Then invite your people and list the duties. `stet run` prints the mail that it would send, including each invitation's link. The tests need Node 22.15 or later, and two scripts need Python.

    stet prove --thorough && stet test --thorough --scripts

NOTES.md has the rules, and who may see and do what. Any admin can demote or disable another.

## What's proved, and what isn't
The numbers are those of the rules in NOTES.md. Throughout, a duty's holder is its partner on the holder's days off (8), and a request's working days leave out its person's days off. A day is *covered* if every duty has its holder or a stand-in who has agreed, and each of them is trained, at work and on no other duty. It's *uncoverable* if no assignment of the available people could fill every duty, even if they all agreed.

**Proved, for the plan of any day,** as it stands or with a request's person away. The proof starts from the saved duties, people, days off, leave and answers (src/matching.stet, cover.stet and schedule.stet):
- Nobody is on two duties, as holder, partner or stand-in. Everyone on a duty is trained for it and at work, so it isn't their day off (1, 2).
- A day is called uncoverable exactly when it is (3).
- A day is called covered exactly when the holders and those who have said yes can fill every duty. An approval is refused for lack of cover exactly when that fails on one of the request's working days.

**Proved, for every change that the server makes** (src/rules.stet and cover_rules.stet). Here a stand-in counts only once they're booked:
- Nobody is booked for two duties on one day, and no duty has two bookings (1). From today on, nobody stays booked who is off, is away, has left or isn't trained, and nobody is asked about their day off (2).
- Leave is approved only if each of its working days is then covered, counting all other leave and absences. So of two requests that together leave a gap, the second is refused (4).
- Reopening a day or adding a weekday is refused for lack of cover exactly when approved leave is what would make a day uncoverable, from today on (4). So an opened day may still lack a yes, or have a gap through sickness, days off or a leaver. A day is checked only as it's opened, and not again if a leaver returns or a change of time zone brings it back from the past.
- Nobody accepts or declines in someone else's name, a yes only follows a question or an offer to that person, and a booking never turns into a no (5). So nobody takes over a booked day without their own yes to that duty on that day (18).
- While a duty needs doing and its booked stand-in can do it, the booking ends only if the duty is filled without them, or they go to another duty (part of 6). For a yes to an offer, this is checked on every call, and the yes is refused if it fails.
- A covered working day stays covered, whoever acts, unless the change records an absence on it, changes who is off on it, marks someone as having left, or adds or edits a duty (7).
- Only its stand-in offers a booking, to one colleague at a time. No change leaves an offer whose booking has ended or whose day has passed, or one to a colleague who is off, is away, has left or isn't trained (2, 20).
- People ask for leave and withdraw it only for themselves. Only a manager decides, and never their own request (9, 10).
- Nobody records their own absence for a day more than 13 days ahead (10).
- A request never gains days, changes hands or reopens. Leave isn't asked for or approved once its first day has passed (11, 12).
- Only a manager changes the duties or the working days, adds a person, marks them as having left or brings them back, or records an absence.
- Only a manager sets days off, and never their own. Past days keep those that they had (15, 16).
- A change of days off is refused for lack of cover exactly when it would make a working day uncoverable that could be filled before, however far ahead. That counts approved leave, and leaves out unplanned absences (17). Saving gives the person just the chosen weekdays off from its first day on, and changes nobody else's.
- A request's notes are opened only for its person and for managers, and only to show or decide a request (13).
- No renaming or invitation gives someone a name that a colleague or a leaver has (14), and no other name is refused as taken. Two names can still look the same, through an invisible character or a letter such as a Cyrillic A.

**Proved, for offers** (src/offers.stet):
- Making, declining or taking back an offer changes nothing but the offers, so no booking changes and the no isn't saved (19).
- Taking an offer back is refused for anyone but its stand-in, and answering it for anyone but the colleague whom it names (20).
- A stand-in may offer a day exactly when it's today or later, they're booked for it and it isn't on offer already. The colleague has to be trained, at work, on no duty and not that day's holder of this one.
- A yes begins by swapping the stand-in's booking for the colleague's, and that step touches no other booking or answer. It isn't proved that the colleague stays booked, since the day is then replanned. On a covered day that's tested. On a day that has a gap, the duty may go straight to someone else who has said yes, or to its holder.

**Proved, for replanning,** which books and lets off stand-ins after a change (src/moves.stet and replanning.stet):
- Even on a day that has a gap, nobody is moved off a duty that would then be empty, except a holder who goes back to their own because it would have nobody (6).

**Proved, for the mail** (src/notices.stet):
- "You're no longer needed" is never chosen for someone to whom that duty falls on that day, and who is at work (21). That the mail then has those words, and that a new holder is told so, are only tested.

**Where the proofs stop.** They don't say that a day with a gap is made the best of. On such a day a yes can be lost, and a stand-in can stay booked while the holder has no duty.

These are only tested:
- Working out today's date, which days are working days, and which spellings count as one name. The code and the claims share those three functions.
- That a manager's own absence is accepted if it's within its limit.
- The limits on the first day of someone's days off and on how many they take, and which day and people a refusal names.
- That a request gets nobody asked, and causes no clash, on its person's day off.
- Turning a plan into a calendar, a request's stage or a mail.
- That the search and the replanning end, that everyone whom a plan needs is asked, that a yes is booked on a day that still has another gap, and that no more people are asked, or stay booked, than have to.
- That the asking doesn't stop while a free colleague could fill an empty duty (22), and that taking back a no costs nobody a yes that can still be used (23).
- That a yes which isn't booked yet is kept while it's needed, and that a no to a question is remembered until it's taken back.
- That an offer is saved for the chosen colleague and shown to just those two, that a yes to it goes through, and that it ends on a no or when it's taken back, but not early.
- Who is asked after someone is passed over.
- Who may give out roles, and demote or disable whom.
- That the two exports which open notes do so as the real caller, and pass the text to nobody else. The leak tests change a request's note, a manager's reply, an absence's note or an email address, and compare what a colleague and a visitor are then sent.

The proofs trust Stet's store. They're about this program's changes, and say nothing of rows that got there another way, as from an older release.

**Checked on every change, and not proved.** A change that breaks one of these saves nothing:
- Nobody asks twice for one day (9).
- Nobody holds or shares more than one duty, or is the partner of one that they aren't trained for (8).
- Nobody is left with a yes that's on hold for their day off (2).
- A no is noted as taken back only in the name of whoever is acting.

The rules that are proved for every change, or for replanning, are checked in this way too, by code that doesn't use the planner. The exceptions are those about opening a day, about days off making one uncoverable, and about an offer's day and colleague.

**Only tested:** everything else, including the screens and the mail. The tests compare the planner with trying every assignment, race two managers, race a yes with its offer's taking back, lose replies and crash the server. They play random stories in random departments, where people fall ill, leave or change their days off, duties are edited or shared, days are closed and bookings are handed over, and some of those compare the mail with the calendar. A thousand shorter stories, each about one day, check rules 22 and 23. test/large_department.py runs 80 people and 50 duties through the built program. test/crowded_lists.py does so with 30 stand-ins who are on every list, and allows no call more than three seconds.

## Known limits
REVIEWS.md has the steps for the first three.
- On a day that isn't covered, a yes is occasionally thrown away, and the same question may come back each time that it's accepted. That's nearly always an uncoverable day on which several people are away.
- Managers may never be mailed about a day that has nobody left to ask, if that comes about more than 14 days ahead. The calendar shows it, and the home screen does once it's within 14 days.
- After a mail outage, mails can arrive out of order. So a booked stand-in's last one may be an old "You're no longer needed". The home screen is right.
- Rule 23 isn't airtight. Taking back a no may rightly end one yes, or get another booked, and the replanning that follows can then drop a further one. That's about one in 100,000 on drawn days. In src/asking.tests, which runs the first thousand, seeds 6358 and 12708 show it.
- Answering takes longer the more requests its days have, and the longer the lists. With 50 holders asking for the same two weeks, it takes half a second if 30 spares are on every list, but 7 seconds if all 80 people are. A call is refused after 10.

## Reading the code
In src/, read matching, cover and noes, which plan one day, and moves, which says how much of a plan is acted on. Then read state and rules, and then replanning, which asks, books and lets off the stand-ins, and offers, which hands a booking to a colleague. rota_terms and cover_rules say what's proved of the bookings, and you can skip the files whose names end in _proof. access says who may do what. Most other files export what the screens in site/src/ call, and office.tests has the department that most tests are set in.

The page uses Stet's look, data table, dialogs, toasts, tabs, menus, tooltips and comboboxes. The calendar's weeks are drawn by hand, since this copy of Stet has no part for them. We left out extra/sortable, since a duty's few stand-ins are put in order as they're chosen, and widgets/shortcuts, since a visit is usually one or two clicks.

## Putting it online
Stet's pages are experimental, and `stet doc KNOWN.pages` lists their known bugs.

For a hosting service, run `stet release --verify --target x86_64-linux-gnu` and then `stet deploy docker`, which adds a Dockerfile and out/backup. Ship everything in out/, and give it these settings. `stet doc DEPLOY BACKUPS` has the rest.
- HOST=0.0.0.0 serves other machines, and PORT is 8080 by default. HOSTS lists the names that people call it by, separated by commas, such as notes.example.com or a router's nas.lan or nas.fritz.box. The server refuses any other, apart from an address or a local name such as localhost.
- STET_BEHIND_PROXY=https says that a proxy in front of it handles TLS. With no proxy, as on a local network, set it to `none`. Passwords and cookies then travel unencrypted.
- DATA is the folder that it saves in, which has to be on a disk that lasts. After the first start, set DATA_THERE=1, so that it won't start empty if that disk is missing. Back it up with `out/backup --from FOLDER --to NEW_FOLDER`, and never with cp.
- Data from before days off, job shares and offers opens with everyone full-time, no partners and no offers. An older release refuses data that has any of those, or a no that was taken back after a colleague's yes, so back up before you upgrade.
- ADMIN_EMAIL and ADMIN_PASSWORD add an admin. Without them the server starts, but nobody can sign in. Use an address that's yours, since its mail can reset the password. If no admin can sign in, a new address adds another.
- SMTP is the mail relay's HOST:PORT, and SMTP_LOGIN is user:password@HOST if it needs a login. MAIL_FROM is the sender's address, and SITE_URL is where a mail's links lead.
