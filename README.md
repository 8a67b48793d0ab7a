# Covered

A time-off planner for a department whose duties must be filled on every working day. When someone asks for leave, it matches the remaining people to the duties, moving several of them if it has to, and asks the stand-ins. They accept or decline day by day. A manager then signs, looking at a calendar of cover, and is warned of requests that clash. It also finds cover for sickness, and mails people when it's their turn.

    ADMIN_EMAIL=you@example.com ADMIN_PASSWORD=a-long-password stet run

Open http://127.0.0.1:8080 and sign in. Then invite your people and list the duties. `stet run` prints the mail that it would send, including each invitation's link. The tests need Node 22.15 or later, and one script needs Python.

    stet prove --thorough && stet test --thorough --scripts

NOTES.md has the rules, and who may see and do what. Any admin can demote or disable another.

## What's proved, and what isn't
**Proved, for the plan of any day** (src/matching.stet and src/cover.stet):
- Nobody is on two duties, and everyone on a duty is at work and trained for it.
- A day is called uncoverable exactly when no assignment of the available people fills every duty.
- A day is called covered only if each duty has its usual holder or someone who has said yes to it.

Gathering a day's facts from the saved data, and showing its plan, are only tested. So is that the search ends, and that it asks no more people than it has to.

**Proved, for every mutation and job** (src/rules.stet):
- Nobody accepts or declines in someone else's name, and a booking never turns into a no.
- People ask for leave and withdraw it only for themselves. Only a manager decides, and never their own request.
- A request never gains days, changes hands or reopens. Leave isn't asked for or approved once its first day has passed. Working out today's date is only tested.
- Only a manager changes the duties, the working days or who works here, or records an absence.

It's also proved that a request's notes are opened only for its person and for managers. That each export asks as the real caller, and passes the text to nobody else, is tested.

**Checked on every change,** by code that reads the saved bookings and doesn't use the planner. A change that fails saves nothing:
- Leave is approved only if every duty is then filled on each of its working days. So two requests that together leave a gap are never both approved.
- Nothing that an employee does opens a gap.
- Nobody asks twice for one day, or is the usual holder of two duties.

**Only tested:** everything else, including the screens and the mail. The tests compare the planner with trying every assignment, play random stories, race two managers, lose replies and crash the server. test/large_department.py runs 80 people and 50 duties through the built program.

## Reading the code
In src/, read matching and cover, which plan one day, then state and rules, and then replanning, which asks, books and lets off the stand-ins. access says who may do what. Most other files export what the screens in site/src/ call, and office.tests has the department that the tests are set in.

The page uses Stet's look, data table, dialogs, toasts, tabs, menus, tooltips and comboboxes. The calendar's weeks are drawn by hand, since this copy of Stet has no part for them. We left out extra/sortable, since a duty's few stand-ins are put in order as they're chosen, and widgets/shortcuts, since a visit is usually one or two clicks.

## Putting it online
Stet's pages are experimental, and `stet doc KNOWN.pages` lists their known bugs.

For a hosting service, run `stet release --verify --target x86_64-linux-gnu` and then `stet deploy docker`, which adds a Dockerfile and out/backup. Ship everything in out/, and give it these settings. `stet doc DEPLOY BACKUPS` has the rest.
- HOST=0.0.0.0 serves other machines, and PORT is 8080 by default. HOSTS lists the names that people call it by, separated by commas, such as notes.example.com or a router's nas.lan or nas.fritz.box. The server refuses any other, apart from an address or a local name such as localhost.
- STET_BEHIND_PROXY=https says that a proxy in front of it handles TLS. With no proxy, as on a local network, set it to `none`. Passwords and cookies then travel unencrypted.
- DATA is the folder that it saves in, which has to be on a disk that lasts. After the first start, set DATA_THERE=1, so that it won't start empty if that disk is missing. Back it up with `out/backup --from FOLDER --to NEW_FOLDER`, and never with cp.
- ADMIN_EMAIL and ADMIN_PASSWORD add an admin. Without them the server starts, but nobody can sign in. Use an address that's yours, since its mail can reset the password. If no admin can sign in, a new address adds another.
- SMTP is the mail relay's HOST:PORT, and SMTP_LOGIN is user:password@HOST if it needs a login. MAIL_FROM is the sender's address, and SITE_URL is where a mail's links lead.
