# Covered

Covered is a time-off planner for a department whose duties must be filled on every working day. When someone asks for leave, it works out who could do their duty, moving several people if it has to, and asks them. Once they've agreed, a manager signs, looking at a calendar of cover, and is warned of requests that clash. It also plans around part-time weeks and job shares, finds cover for sickness, and mails people when it's their turn.

## Try it
This example goes from an empty department to one approved request. Start the server in this folder, where it saves its data in data/:

    ADMIN_EMAIL=you@example.com ADMIN_PASSWORD=a-long-password stet run

1. Open http://127.0.0.1:8080, and sign in with that address and password. You're the department's manager.
2. Under **People**, press **Invite someone**, and invite Ann at ann@example.com. Then invite Cy at cy@example.com. The server prints each mail instead of sending it, so both invitations appear in your terminal, each with a link.
3. Under **Duties**, press **Add a duty**. Name it Reception, say that it's usually done by Ann, choose Cy under **Who else can do it**, and press **Save**.
4. Open the link in Ann's invitation, set a password such as another-long-password, press **Sign in with it** and sign in as ann@example.com. Press **Ask for leave**, choose next Wednesday as the first and the last day, and press **Send request**. The page says "This needs a yes from Cy."
5. Open the link in Cy's invitation, and sign in as cy@example.com in the same way. His home screen asks "Can you cover Reception?" Press **Accept**.
6. Sign out, and sign in as you@example.com again. Under **For you to decide**, open Ann's request and press **Approve**. The calendar now shows that Wednesday as "Covered", with "Ann away" and "Cy on Reception".

NOTES.md has all the rules, and says who may see and do what. Any admin can demote or disable another.

## The words it uses
- A duty's **holder** is the person who usually does it. In a job share, a **partner** is its holder on the other's **days off**, which are the weekdays that a part-timer doesn't work.
- A **stand-in** is a trained colleague who is asked to do a duty for a day, and says yes or no.
- A stand-in who has said yes is **booked** once the day relies on them, as when the leave is approved. They can't then back out, but they can **offer** the day to a colleague.
- An **absence** is unplanned, such as sickness. A manager records it, and it needs no approval.
- A day is **covered** if the holders and the stand-ins who have agreed can fill every duty, one each. It's **uncoverable** if the people at work couldn't fill every duty even if they all agreed. A day that isn't covered has a **gap**.
- A manager, or the person who asked for leave, can **pass over** a stand-in who doesn't answer, so that someone else is asked.

## What's proved, and what's only tested
This command proves the claims and runs the tests. They need Node 22.15 or later, and two scripts need Python.

    stet prove --thorough && stet test --thorough --scripts

### Proved
- **Each day's plan is sound.** Nobody is on two duties, and everyone on a duty is trained for it and at work. A day is called covered, or uncoverable, exactly when it is.
- **So are the bookings.** Nobody is booked twice on one day, and no duty has two bookings. From today on, nobody stays booked who isn't at work or isn't trained, and nobody is asked about their day off.
- **Leave is approved only with cover.** An approval is refused for lack of cover just when one of its working days wouldn't be covered, counting all other approved leave and absences. So of two requests that together leave a gap, the second is refused.
- **A working day that its holders and bookings cover stays covered,** unless a change records an absence on it, changes who is off on it, marks someone as having left, or adds or edits a duty.
- **New working days and days off are checked first.** Opening a day from today on is refused for lack of cover just when approved leave is what would make it uncoverable. New days off are refused for it just when they'd make a working day uncoverable that could be filled before, however far ahead. Neither check counts absences. A day is checked only as it's opened, and not again if a leaver returns or the time zone changes.
- **Nobody answers for anyone else.** A yes only follows a question or an offer to that person, and a booking never turns into a no. While its stand-in can do the duty and it needs doing, a booking ends only if the duty is filled without them, or they go to another. For a yes to an offer, that last rule is checked on every call.
- **Replanning doesn't empty a duty.** Nobody is moved off one that would then have nobody, except a holder who goes back to their own because that would have nobody.
- **An offer changes no booking until it's accepted.** Only the booked stand-in makes it or takes it back, and only the colleague whom it names answers it. That colleague has to be trained, at work and on no duty. No change leaves an offer whose booking has ended or whose day has passed.
- **People act only within their roles.** They ask for and withdraw only their own leave. Only a manager changes the duties, the working days or who works here, or records an absence. Only a manager decides a request or sets days off, and never their own. Nobody records their own absence for more than 13 days ahead.
- **Requests and past days aren't rewritten.** A request never gains days, changes hands or reopens, and leave isn't asked for or approved once its first day has passed. Past days keep the days off that they had.
- **A request's notes are opened only for its person and for managers.**
- **No renaming or invitation gives someone a colleague's name,** though two names can still look alike, as with a Cyrillic A.
- **The mail that says "You're no longer needed" is never chosen** for someone who is at work and still has that duty that day.

The proofs trust Stet's store. They're about this program's changes, and say nothing of data that got there another way, as from an older release. They don't say that a day with a gap is made the best of. On such a day a yes can be lost, and a stand-in can stay booked while the holder has no duty.

### Checked on every change, but not proved
A change saves nothing if it would have someone ask twice for one day, hold or share two duties, be the partner of a duty that they aren't trained for, keep a yes for their day off, or take back someone else's no. Most of the proved rules about changes are checked in this way too, by code that doesn't use the planner.

### Only tested
Everything else is only tested. That includes:
- The screens, each request's stage, who is mailed, the mail's words, and which day and people a refusal names.
- Working out today's date, which days are working days, and which spellings count as one name. The proofs rely on those three.
- Who is asked, including after a passing over. That everyone who is needed is asked, that no more are asked or booked than have to be, and that the planning ends.
- That a yes is kept while it's needed, that a no is remembered, and that taking back a no costs nobody a yes.
- That an offer is shown to just its two people, and that the colleague who accepts it stays booked. On a day with a gap they may not.
- Who may give out roles or disable whom, and that a note which is opened reaches nobody else.

The tests compare the planner with trying every assignment, race people against each other, lose replies and crash the server. They play random stories in random departments, and compare the screens and the mail with a model after each step. Two scripts in test/ run 80 people and 50 duties through the built program.

## Known limits
- **On a day with a gap, a yes is occasionally thrown away,** and the same question may come back each time that it's accepted. That's nearly always an uncoverable day on which several people are away. For example, Reception is Ann's and Payroll is Bo's, each with Di and then Ed trained. Post is Cy's, with Flo and then Di, and Phones is Di's, with Flo and then Ed. With Ann, Bo and Cy absent, Di accepts Payroll and is asked again. She can be booked by accepting once more after Ed and Flo have.
- **Managers may never be mailed about a day that has nobody left to ask,** if that comes about more than 14 days ahead. For example, a holder's Fridays off begin in three weeks, and their only stand-in leaves today. The calendar shows those Fridays as uncoverable, and the home screen lists each once it's within 14 days.
- **After a mail outage, mails can arrive out of order.** If a stand-in is let off during the outage, and is booked again before that mail is retried, their last mail is the old "You're no longer needed". Their home screen is right.
- **Taking back a no can, very rarely, cost a colleague a yes that could still be used,** which rule 23 in NOTES.md forbids. It may rightly end one yes, or get another booked, and the replanning that follows can then drop a further one. That happens about once in 100,000 takings back on random days. Seeds 6358 and 12708 of src/asking.tests show it, and that test runs only the first thousand.
- **Answering is slow when a day has many requests and the duties' lists are long.** With 50 holders asking for the same two weeks, an answer takes half a second if 30 spare people are on every list, but 7 seconds if all 80 people are. A call is refused after 10 seconds.

## Reading the code
The server is in src/, and is best read in this order:
1. matching, cover, preference and noes plan one day, and preference gives the order in which people are chosen. moves says how much of a plan is acted on.
2. state and rules say what's saved and how it may change, and access says who may do what.
3. replanning asks, books and lets off the stand-ins, and offers hands a booking to a colleague.
4. notices works out who has to hear of a change, and the two files whose names end in _news have much of the wording.

Most other files export what the screens in site/src/ call. rota_terms and cover_rules state what's proved of the bookings, and you can skip the files whose names end in _proof. office.tests has the department that most tests are set in, and the random stories begin at stories/story.tests.

The page uses Stet's look, data table, dialogs, toasts, tabs, menus, tooltips and comboboxes. The calendar's weeks are drawn by hand, since this copy of Stet has no part for them. We left out extra/sortable, since a duty's few stand-ins are put in order as they're chosen, and widgets/shortcuts, since a visit is usually one or two clicks.

## Putting it online
Stet's pages are experimental, and `stet doc KNOWN.pages` lists their known bugs.

For a hosting service, run `stet release --verify --target x86_64-linux-gnu` and then `stet deploy docker`, which adds a Dockerfile and out/backup. Ship everything in out/, and give it these settings. `stet doc DEPLOY BACKUPS` has the rest.
- HOST=0.0.0.0 serves other machines, and PORT is 8080 by default. HOSTS lists the names that people call it by, separated by commas, such as notes.example.com or a router's nas.lan or nas.fritz.box. The server refuses any other, apart from an address or a local name such as localhost.
- STET_BEHIND_PROXY=https says that a proxy in front of it handles TLS. With no proxy, as on a local network, set it to `none`. Passwords and cookies then travel unencrypted.
- DATA is the folder that it saves in, which has to be on a disk that lasts. After the first start, set DATA_THERE=1, so that it won't start empty if that disk is missing. Back it up with `out/backup --from FOLDER --to NEW_FOLDER`, and never with cp.
- Data from before days off, job shares and offers opens with everyone full-time, no partners and no offers. An older release refuses data that has any of those, or a no that was taken back after a colleague's yes, so back up before you upgrade.
- ADMIN_EMAIL and ADMIN_PASSWORD add an admin. Without them the server starts, but nobody can sign in. Use an address that's yours, since its mail can reset the password. If no admin can sign in, a new address adds another.
- SMTP is the mail relay's HOST:PORT, and SMTP_LOGIN is user:password@HOST if it needs a login. MAIL_FROM is the sender's address, and SITE_URL is where a mail's links lead.
