# Covered

A time-off planner for a department whose duties must be filled on every working day. When someone asks for leave, it matches the remaining people to the duties, moving several of them if it has to, and asks the stand-ins. They accept or decline day by day. A manager then signs, looking at a calendar of cover, and is warned of requests that clash. A booked stand-in can hand a day to a colleague. It also plans around part-time weeks and job shares, finds cover for sickness, and mails people when it's their turn.

    ADMIN_EMAIL=you@example.com ADMIN_PASSWORD=a-long-password stet run

Open http://127.0.0.1:8080 and sign in. Then invite your people and list the duties. `stet run` prints the mail that it would send, including each invitation's link. The tests need Node 22.15 or later, and one script needs Python.

    stet prove --thorough && stet test --thorough --scripts

NOTES.md has the rules, and who may see and do what. Any admin can demote or disable another.

## What's proved, and what isn't
The numbers are those of the rules in NOTES.md. Throughout, a duty's holder is its partner on the holder's days off (8), and a request's working days leave out its person's days off.

**Proved, for the plan of any day,** as it stands or with a request's person away. The proof starts from the saved duties, people, days off, leave and answers (src/matching.stet, cover.stet and schedule.stet):
- Nobody is on two duties, as holder, partner or stand-in. Everyone on a duty is trained for it and at work, so it isn't their day off (1, 2).
- A day is called uncoverable exactly when no assignment of the available people fills every duty (3).
- A day is called covered exactly when the usual holders and those who have said yes can fill every duty. The check of cover before an approval passes exactly when that's so on each of the request's working days.

**Proved, for every mutation and job** (src/rules.stet and cover_rules.stet). Here a day is covered if each duty has a booked stand-in, or else its holder, who is trained, at work and on no other duty:
- No change books a person for two duties on one day, or two people for one duty (1). From today on, none leaves a person booked who is off, is away, has left or isn't trained, or leaves them with a question about their day off (2).
- Leave is approved only if each of its working days is then covered, counting all other leave and absences. So two requests that together leave a gap are never both approved (4).
- No change opens a day, from today on, that those who aren't off could fill, but not without someone who has approved leave on it (4). The check before opening a day refuses no other, so it may still lack a stand-in's yes, or have a gap through sickness, days off or a leaver. A day that had passed when it was opened isn't checked, even if a later change of time zone makes it today again.
- Nobody accepts or declines in someone else's name, a yes only follows a question or an offer to that person, and a booking never turns into a no (5). So nobody takes over a booked day unless they've already said yes to it, or make that change themselves (18).
- While a duty needs doing and its booked stand-in can do it, the booking ends only if the duty is filled without them, or they go to another duty (part of 6). For a yes to an offer, that holds because it's checked on every call, after replanning.
- A covered working day stays covered, whoever acts, unless the change records an absence on it, changes who is off on it, marks someone as having left, or adds or edits a duty (7).
- Only its stand-in offers a booking, which has one offer at a time. No change leaves an offer whose booking has ended or whose day has passed, or one to a colleague who is off, is away, has left or isn't trained (2, 20).
- People ask for leave and withdraw it only for themselves. Only a manager decides, and never their own request (9, 10).
- Nobody records their own absence for a day more than 13 days ahead (10).
- A request never gains days, changes hands or reopens. Leave isn't asked for or approved once its first day has passed (11, 12).
- Only a manager changes the duties, the working days or who works here, or records an absence.
- Only a manager sets days off, and never their own. Past days keep those that they had (15, 16).
- No change of days off makes a working day uncoverable that could be filled before, however far ahead, counting approved leave and leaving out unplanned absences (17). The check before such a change refuses no other. Saving gives the person just the chosen weekdays off from its first day on, and changes nobody else's.
- A request's notes belong to its person. It's also proved that they're opened only for that person and for managers, and only to show or decide a request (13).
- No renaming or invitation gives someone a name that a colleague or a leaver has (14), and the check of a name refuses no other. Letters that only look alike, such as a Latin and a Cyrillic A, count as different, and an invisible character can make a name different too.

**Proved, for offers** (src/offers.stet):
- Making, declining or taking back an offer changes nothing but the offers, so no booking changes and the no isn't saved (19).
- Only its stand-in takes an offer back, and only the colleague whom it names accepts or declines it (20).
- An offer is made exactly when the day is today or later, its stand-in is booked and hasn't an offer open for it, and the colleague is trained, at work, on no duty and not that day's holder of this one.
- Handing over books the colleague, lets off the stand-in and touches no other booking or answer. The day is then replanned, which is outside this claim.

**Proved, for replanning,** which is the only other code that books anyone (src/moves.stet and replanning.stet):
- Even on a day that has a gap, nobody is moved off a duty that would then be empty, except a holder who goes back to their own because it would have nobody (6).

**Where the proofs stop.** These are only tested:
- Working out today's date, which days are working days, and which spellings count as one name. The code and the claims share those three functions.
- That a manager's own absence is accepted if it's within its limit.
- The limits on the first day of someone's days off and on how many they take, and which day and people a refusal names.
- That a request gets nobody asked, and causes no clash, on its person's day off.
- Turning a plan into a calendar, a request's stage or a mail.
- That the search and the replanning end, that everyone whom a plan needs is asked, that a yes is booked on a day that still has another gap, and that no more people are asked, or stay booked, than have to.
- That a no to a question is remembered until it's taken back.
- That a yes to an open offer goes through, and that on a covered day replanning then leaves the colleague booked. That an offer doesn't end early, and who is shown it.
- Who is asked after someone is passed over.
- That the two exports which open notes do so as the real caller, and pass the text to nobody else. The leak tests change a request's note, a manager's reply, an absence's note or an email address, and compare what a colleague and a visitor are then sent.

The proofs trust Stet's store. They're about this program's changes, and say nothing of rows that got there another way, as from an older release.

**Checked on every change, and not proved:** nobody asks twice for one day (9), holds or shares more than one duty, or is the partner of one that they aren't trained for (8), or is left with a yes that's on hold for their day off (2). A change that fails saves nothing. The rules that are proved for every mutation, or for replanning, are checked in this way too, by code that doesn't use the planner, except those about opening a day, about days off making one uncoverable, and about an offer's day and colleague.

**Only tested:** everything else, including the screens and the mail. The tests compare the planner with trying every assignment, race two managers, race a yes with its offer's taking back, lose replies and crash the server. They play random stories in random departments, where people fall ill, leave or change their days off, duties are edited or shared, days are closed and bookings are handed over. test/large_department.py runs 80 people and 50 duties through the built program.

## Reading the code
In src/, read matching and cover, which plan one day, and moves, which says how much of a plan is acted on. Then read state and rules, and then replanning, which asks, books and lets off the stand-ins, and offers, which hands a booking to a colleague. rota_terms and cover_rules say what's proved of the bookings, and you can skip the files whose names end in _proof. access says who may do what. Most other files export what the screens in site/src/ call, and office.tests has the department that most tests are set in.

The page uses Stet's look, data table, dialogs, toasts, tabs, menus, tooltips and comboboxes. The calendar's weeks are drawn by hand, since this copy of Stet has no part for them. We left out extra/sortable, since a duty's few stand-ins are put in order as they're chosen, and widgets/shortcuts, since a visit is usually one or two clicks.

## Putting it online
Stet's pages are experimental, and `stet doc KNOWN.pages` lists their known bugs.

For a hosting service, run `stet release --verify --target x86_64-linux-gnu` and then `stet deploy docker`, which adds a Dockerfile and out/backup. Ship everything in out/, and give it these settings. `stet doc DEPLOY BACKUPS` has the rest.
- HOST=0.0.0.0 serves other machines, and PORT is 8080 by default. HOSTS lists the names that people call it by, separated by commas, such as notes.example.com or a router's nas.lan or nas.fritz.box. The server refuses any other, apart from an address or a local name such as localhost.
- STET_BEHIND_PROXY=https says that a proxy in front of it handles TLS. With no proxy, as on a local network, set it to `none`. Passwords and cookies then travel unencrypted.
- DATA is the folder that it saves in, which has to be on a disk that lasts. After the first start, set DATA_THERE=1, so that it won't start empty if that disk is missing. Back it up with `out/backup --from FOLDER --to NEW_FOLDER`, and never with cp.
- Data from before days off, job shares and offers opens with everyone full-time, no partners and no offers. An older release refuses data that has any of those, so back up before you upgrade.
- ADMIN_EMAIL and ADMIN_PASSWORD add an admin. Without them the server starts, but nobody can sign in. Use an address that's yours, since its mail can reset the password. If no admin can sign in, a new address adds another.
- SMTP is the mail relay's HOST:PORT, and SMTP_LOGIN is user:password@HOST if it needs a login. MAIL_FROM is the sender's address, and SITE_URL is where a mail's links lead.
