# Called It

A forecasting tournament for one company. A moderator posts yes or no questions, and employees enter private probabilities and revise them as news arrives. Once the outcome is recorded, each day's standing forecast is scored by its squared error. Everyone then sees the histories, a leaderboard and charts of confidence against results. NOTES.md has the rules.

    stet build
    ADMIN_EMAIL=you@example.com ADMIN_PASSWORD=… SMTP=log tmp/main

Open http://127.0.0.1:8080, sign in, and invite your colleagues under People. With `SMTP=log`, each invitation is printed instead of mailed. The server starts with no settings too, but nobody can sign in until it has an admin. Admins give out roles, and can demote or disable each other.

## What's proved

For every mutation, in `State.rules`:

- A forecast is never changed or removed. A new one goes at the end of its author's own history, is dated by the server, and is only saved while its question is open.
- Only moderators post, edit, clarify or rule on questions. A question is never removed or reopened, and isn't reworded once it has a forecast.
- Rulings and clarifications are only added, in their maker's name. An outcome's day is between the day its question was posted and the day it closed.

For the functions that decide:

- Someone else's saved forecast can be read only while its question is resolved. The compiler checks that just the rules and two functions in src/access.stet can look inside one. That each query passes them the real user, and gives nothing away in another way, is only tested.
- The number of days that a forecast counts for is exactly the number on which it stood before the outcome was known. It's none if the forecast was replaced the same day, or entered on or after the known day.
- A day's error is the squared miss, and for one day, saying what you believe has the best expected points.

## What's only tested

That a valid forecast or ruling is accepted, which day a moment falls on in a time zone, adding the days up into scores, the ranks, the confidence figures, accounts, and everything on the page. Totals are compared with scoring one day at a time. Scenes read back the tables and charts, and cover races, stale screens, lost replies and crashes. One plays the same scene with different forecasts, and checks that nobody else is sent anything different.

Whoever runs the server can read its data folder, including the open forecasts. Its log shows who forecast and when.

## Working on it

    stet run --watch                  # serves it at http://127.0.0.1:8081 (needs Node 22.15 or later)
    stet prove --thorough
    stet test --thorough --scripts
    stet accept                       # records the saved types, after they change

Start at src/rows.stet and src/state.stet for the data and its rules, src/access.stet for who sees what, and src/scoring.stet and share/points.stet for the scores. The page is in site/src/.

The page uses Stet's look, data tables, tabs, dialogs, menus, toasts, tooltips and combobox. Stet has no charts, so those are drawn here. Questions are cards and a history is a list, and not data tables, since they're read as prose and have one natural order.

## Putting it online
Stet's pages are experimental, and `stet doc KNOWN.pages` lists their known bugs.

For a hosting service, run `stet release --verify --target x86_64-linux-gnu` and then `stet deploy docker`, which adds a Dockerfile and out/backup. Ship everything in out/, and give it these settings. `stet doc DEPLOY BACKUPS` has the rest.
- HOST=0.0.0.0 serves other machines, and PORT is 8080 by default. HOSTS lists the names that people call it by, separated by commas, such as notes.example.com or a router's nas.lan or nas.fritz.box. The server refuses any other, apart from an address or a local name such as localhost.
- STET_BEHIND_PROXY=https says that a proxy in front of it handles TLS. With no proxy, as on a local network, set it to `none`. Passwords and cookies then travel unencrypted.
- DATA is the folder that it saves in, which has to be on a disk that lasts. After the first start, set DATA_THERE=1, so that it won't start empty if that disk is missing. Back it up with `out/backup --from FOLDER --to NEW_FOLDER`, and never with cp.
- ADMIN_EMAIL and ADMIN_PASSWORD add an admin. Use an address that's yours, since its mail can reset the password. If no admin can sign in, a new address adds another.
- SMTP is the mail relay's HOST:PORT, and SMTP_LOGIN is user:password@HOST if it needs a login. MAIL_FROM is the sender's address, and SITE_URL is where a mail's links lead.
