# Called It

Called It is a forecasting tournament for one company. A moderator posts yes or no questions, and employees enter private probabilities and revise them as news arrives. Once the outcome is recorded, every day's forecast is scored, and everyone sees the histories, a leaderboard and whose confidence was justified. NOTES.md has the exact rules.

## Scoring your first question

Build the server and start it. This adds an admin, keeps its data in the folder data/, and prints each email instead of sending it.

    stet build
    ADMIN_EMAIL=you@example.com ADMIN_PASSWORD=lantern-otter-42 SMTP=log tmp/main

1. Open http://127.0.0.1:8080, and sign in with that address and password.
2. Press **Post a question**. Type "Will it rain tomorrow?", choose tomorrow under **Answer expected by**, and press **Post question**.
3. Set the chance of yes to 80, and press **Save forecast**. You can revise it until the question closes, and nobody else can see it until it's resolved.
4. Come back tomorrow, since the day that the answer becomes known isn't scored. You can stop the server meanwhile, and start it again with the same command.
5. Open the question, and press **Record outcome**. Choose **Yes, it happened**, give that day's date under **Day it became known**, and press **Save ruling**.
6. The question's page and the **Leaderboard** now show you with **+21.00** points.

A day earns 25 points, less 100 times its squared error. Your 80% missed by 0.2, so it earned 25 − 100 × 0.04 = 21, and a no would have cost you 39. Saying 50% earns nothing either way. The days add up, so a long question weighs more than a short one.

To add a colleague, invite them under **People**, and give them the link that the server prints. To hold a contest, press **New season** on the leaderboard, and give each question that season and a weight as you post it. A season has its own leaderboard, and has winners once an admin finishes it.

## What's proved

The proofs are about what the server saves and sends.

- **Forecasts stay private.** The only functions that can open a forecast for a reply give it to its author, or to anyone while its question is resolved.
- **The past can't be rewritten.** No forecast, ruling or clarification is changed or removed. Each is dated by the server, and saved in its maker's name. A closed question never reopens or takes a forecast, and a question's wording, season and weight are fixed once it has one.
- **A forecast is saved as it was sent.** It's refused only if its question has closed or changed, its author has used up their allowance, or the server's clock has gone back. A ruling that's accepted is saved as it was sent too.
- **The points are right.** On a question, on a record and in "All time", someone's score is what scoring one day at a time gives under the latest ruling. A running season's points are the weighted sum over its questions, and someone's rows there add up to their total.
- **The ranks are right.** Everyone with a scored day is listed once. More points mean a better rank, and equal points share one.
- **The scoring is fair.** A forecast that's entered on or after the known day, or replaced the same day, changes no score. For one day, saying what you believe has the best expected points.
- **A finished season is final.** It's saved with the leaderboard that it then had, and never while a question is open. Its name and its figures never change.
- **Verdicts follow their tests.** Given how sure someone was and how often right, they're "Overconfident" or "Too modest" just when the tests in NOTES.md say so. Nobody is newly called "Justified" while one of their bands is overconfident and another is too modest.
- **Roles are kept.** Only moderators and admins change questions or seasons, and only admins finish a season, or disable or enable an account.
- **Names are distinct and can be seen.** No person or season is given another's name, and no new name, title, clarification or required reason is blank.

The proofs begin once a call has been signed in and decoded, and say nothing of one that panics or runs out of time or disk. They trust Stet's store and the server's clock, and no rule is checked again on data from a backup or another release. That only a moderator can set someone else's name isn't proved, but is checked on every change.

## What's only tested

- **The confidence figures are only tested,** as are the other verdicts, that each person is judged on their own forecasts, and how a score is split among someone's forecasts. Random tournaments are played on the server and on a plain model, and their figures are compared.
- **That no reply hints at a hidden forecast is only tested.** Code that can't open a forecast can still count it or see whose it is. So tests play a scene twice with different forecasts, and check that nobody else is sent anything different.
- **The proofs rely on some tested code.** It says what day it is in a time zone, whether a season is running, which names count as the same or sort first, and which characters are invisible.
- **The rest of what the server does is only tested.** That includes accounts and invitations, the names, dates and statuses in replies, and that a moderator's valid request is accepted. It also includes that a finished season's rows agree with its total, and that older data still opens.
- **Races, stale screens, lost replies and crashes are simulated,** in a sample of the possible orders.
- **The page is only tested,** apart from a proof that a history's chart keeps to its days. Tests fill in the forms and read back the tables, charts and winners, and Chromium checks that the longest text fits a laptop and a phone. Colors, and the order in which a tooltip is drawn, were only checked by eye.

## Limits

Admins and whoever runs the server are trusted, and shouldn't compete for a prize. An admin can disable a rival, whose forecasts go on being scored. Moderators may compete, but one who does can decide a season, since they choose its questions, their weights and their outcomes. Whoever runs the server can read its data folder, including the open forecasts. Its log shows who forecast and when.

Two people can't have the same name, but some look-alikes aren't caught, such as letters from another alphabet, a 1 for an l, or a name that's typed backward and shown right to left. Anyone who is signed in can learn that a name is in use, even by an invitee, by trying to take it.

If a name or a title changes while someone is editing it, Stet's own message quotes the new one. site/catalogs/en.json sets that apart, but can't drop characters from it, so one that's built to break out of an isolate can still turn that sentence around.

A finished season keeps its figures even if one of its questions is later canceled. If it had few questions, they can still show what someone said on that one, as everyone could see while it was resolved. So can someone's total, however many questions there were: less their other rows, it leaves their points on the ones that are hidden.

The test for luck is approximate, and takes the questions to be independent. It's weakest near 100% on a few questions: someone whose 97% is exactly right has a one in six chance of being "Overconfident" after six.

"Uneven" only catches opposite mistakes that are in different bands, and that each pass the tests by themselves. So someone can still be "Justified" if their mistakes cancel within one band, as between yes and no, or if those on either side are on under three questions, could be luck, or are spread thinly over several bands. Wrong twice at 100% and right five times at 51% is "Justified". A season that finished before there was such a verdict keeps those that it had.

Once a season has been started, a release from before seasons won't start on the data. Nor can one from before "Uneven" read a finished season that has that verdict.

Keep the server's clock right. Someone who forecast while it was days fast can't revise until that date comes. A slow clock can backdate a forecast as far as its author's last one, or the question's first day if they have none. A ruling on a slow clock closes its question early for good: no correction can give a later known day, so forecasts from that day on never count.

The leaderboard is worked out from every forecast on a resolved question. With 300,000 of those it takes at least a third of a second. A running season of that size takes as long, on its page, for each record, and each time that someone else's points are picked. A finished one takes almost none. A question's results come in one reply, which loaded with 33 MB of reasons and failed with 128 MB.

## Working on it

    stet run --watch                  # serves it at http://127.0.0.1:8081 (needs Node 22.15 or later)
    stet prove --thorough
    stet test --thorough --scripts
    stet accept                       # records the saved types, after they change

AGENTS.md says where things are, and what to keep true.

The page uses Stet's look, data tables, tabs, dialogs, menus, toasts, tooltips and combobox. Stet has no charts, so those are drawn here. Questions are cards and a history is a list, and not data tables, since they're read as prose and have one natural order. Seasons are offered in a menu of links, and not in tabs, since there's no limit to how many there are. "Whose points" is the browser's own select, and not the combobox, since it's read in the standings' order and isn't part of a form.

## Putting it online
Stet's pages are experimental, and `stet doc KNOWN.pages` lists their known bugs.

For a hosting service, run `stet release --verify --target x86_64-linux-gnu` and then `stet deploy docker`, which adds a Dockerfile and out/backup. Ship everything in out/, and give it these settings. `stet doc DEPLOY BACKUPS` has the rest.
- HOST=0.0.0.0 serves other machines, and PORT is 8080 by default. HOSTS lists the names that people call it by, separated by commas, such as notes.example.com or a router's nas.lan or nas.fritz.box. The server refuses any other, apart from an address or a local name such as localhost.
- STET_BEHIND_PROXY=https says that a proxy in front of it handles TLS. With no proxy, as on a local network, set it to `none`. Passwords and cookies then travel unencrypted.
- DATA is the folder that it saves in, which has to be on a disk that lasts. After the first start, set DATA_THERE=1, so that it won't start empty if that disk is missing. Back it up with `out/backup --from FOLDER --to NEW_FOLDER`, and never with cp.
- ADMIN_EMAIL and ADMIN_PASSWORD add an admin. Use an address that's yours, since its mail can reset the password. If no admin can sign in, a new address adds another.
- SMTP is the mail relay's HOST:PORT, and SMTP_LOGIN is user:password@HOST if it needs a login. MAIL_FROM is the sender's address, and SITE_URL is where a mail's links lead.
