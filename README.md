# Called It

A forecasting tournament for one company. A moderator posts yes or no questions, and employees enter private probabilities and revise them as news arrives. Once the outcome is recorded, each day's standing forecast is scored by its squared error. Everyone then sees the histories, a leaderboard and charts of confidence against results. Questions can be given weights in seasons, each of which has its own leaderboard and, once an admin finishes it, its winners. A season's page shows how anyone who is ranked earned their points. NOTES.md has the rules.

    stet build
    ADMIN_EMAIL=you@example.com ADMIN_PASSWORD=… SMTP=log tmp/main

Open http://127.0.0.1:8080, sign in, and invite your colleagues under People. With `SMTP=log`, each invitation is printed instead of mailed. The server starts with no settings too, but nobody can sign in until it has an admin. Moderators start seasons from the leaderboard. Only admins finish them, give out roles, and disable or enable people, including each other.

## What's proved

The proofs are about what the server saves and sends. How the page shows it is only tested, apart from one claim that keeps the steps of a history's chart within its days.

For every change that the server saves (`State.rules`):

- A forecast is never changed or removed. A new one goes at the end of its author's own history, and is only saved while its question is open.
- A forecast is never dated before its question, or before the forecast that it revises.
- On one question, a person has an allowance of 100 forecasts, and 10 more for each day since it was posted. Nobody goes over it.
- Only moderators post, edit, clarify or rule on questions. A question is never removed or reopened, isn't reworded once it has a forecast, and isn't clarified once it has closed.
- Rulings and clarifications are only added, in their maker's name. An outcome's day is between the day its question was posted and the day it closed.
- A question, forecast, clarification or ruling is dated by the server, in the question's time zone. That zone and the question's first day never change.
- Nobody is given a name that another account has, though namesakes in older data may keep theirs.
- No new name, title, clarification, or reason for canceling or correcting is blank. Which characters count as invisible is only tested.
- Only moderators start or rename seasons, and none is removed. No season is given another's name, or "All time".
- A question's season and weight don't change once it has a forecast or has closed.
- A question only joins or leaves a season that's running, but the check of whether a season is running is only tested.
- Only an admin finishes a season, in their own name, and not while it has an open question. It never reopens, and its name and its saved figures never change.

For what the server answers, whatever is saved:

- Only an admin's call can disable or enable an account. The compiler checks that just one function does this.
- A forecast is accepted if its question is open and has the wording, season and weight that its author saw, unless they've used up their allowance, or the server's clock has gone back to before the question or their last forecast. The percentage and the reason are saved as they were sent.
- A ruling that's accepted is the one in force, with the answer, the known day and the note that were sent.
- A person's score on a question is what their whole history gives under the latest ruling: the squared error of the forecast that stood on each day before the outcome was known. The question's results, "You scored" and their record all have that score, and "All time" has its unweighted sum over all questions. Open and canceled questions add nothing.
- "All time" has everyone with a scored day, once, and nobody else. A record has just the questions on which that person has one.
- A resolved question's results have everyone who forecast on it, once, with their whole history in order. How their score is split among those forecasts is only tested. An open or canceled question's results are empty.
- "Your history" and "You say" come from the caller's own forecasts, and none is left out of the history.
- In "All time", in a running season and on a question, more points mean a better rank, equal points share one, and someone with no scored day has none. People come in order of rank and then of name.
- A running season lists just its own questions, and ranks just those who have a scored day on one. Their points, there and on their records, are exactly the weighted sum over its resolved questions. Their days and errors aren't weighted.
- A request to finish a season succeeds just if it's an admin's, the season is running, none of its questions is open, and they have the same number of rulings as when the admin looked. What's saved is its questions and its leaderboard as they then stood.
- A finished season's questions, weights, outcomes, standings and chart figures are those that were saved, whatever has been ruled since. So are its rank and points on a record.
- A season's list of questions has the figures of the person who was asked for if they're ranked in it, and otherwise the viewer's.
- Unless it's hidden, each row there has their last forecast that counted, their scored days, and the weight times what their history scores, under the outcome that the season counts. With no scored day it has just their latest forecast, if there is one.
- Their total is their points in that season's standings, and they have none just if they aren't ranked. In a running season, the points in their rows add up exactly to it. That a finished season's rows agree with its total is only tested.

For the scoring rule itself:

- A forecast that's entered on or after the known day, or replaced the same day, changes no score. A revision never changes an earlier day's score, and nobody is scored for more days than have passed since they began.
- For one day, saying what you believe has the best expected points.
- Someone is called "Overconfident" or "Too modest" just when they've taken a side on three or more scored questions, and the gap between how sure and how often right passes both tests in NOTES.md. They get the verdict that the gap points to.
- Nobody is newly judged "Justified" while one of their bands is overconfident by those tests and another is too modest. They're "Uneven" just if that's so and their averages alone would be "Justified".
- Working out the two percentages behind a verdict is only tested, and so is that each person is judged on their own forecasts.

For secrecy:

- The three functions in src/access.stet that open a saved forecast give it only to its owner, or while its question is resolved. The compiler checks that no other code that's built can open one, apart from the rules, and that no index is built from what one says.
- A row in a season's list is hidden just if it's someone else's and its question is now open or canceled, even in a finished season. It then has no forecast, days or points, and doesn't say whether they forecast. But a finished season's totals can still give it away, as Limits explains.
- The queries for questions, histories, results, records and leaderboards refuse a signed-in caller only if there's no such question, person or season. So their refusals can't give a forecast away.

### Where the proofs stop

- They begin once a call has been signed in and decoded, and end at what it returns. They say nothing of a call that panics or runs out of time or disk, and they trust Stet's store and the server's clock.
- Code that can't open a forecast can still count it, see whose it is, or compare it with a guess. That no reply gives a forecast away like this is only tested.
- They rely on code that's only tested to say what day it is in a time zone, which of two names sorts first, and which spellings count as the same name, for a person or a season.
- No rule is checked again on data from a backup or another release. The proofs about one's own history and score suppose that each forecast there is marked as its author's, as is proved of those that this server saves.

## What's checked at run time

Only a moderator can set someone else's name. The proved rules in `State.rules` are checked on every change too.

## What's only tested

- **The confidence figures:** how sure, how often right, the bands, and whether averages that fail the tests are "Justified", "Could be luck" or "Too early to say". Random tournaments are played on the server and on a plain model, in four time zones and two seasons, and these are compared along with the scores and ranks. So are the verdicts on a thousand longer records.
- **The rest of each reply:** names, dates, statuses, counts of forecasters, and the lists of rulings and clarifications. So is the rounding of the average error.
- **The rest about seasons:** which one the leaderboard opens on, which ones a record lists, a running one's rank there, the order in which a finished one shows people, and which of its questions are marked. The page picks the winners, as those who are ranked first. It also lists the people under "Whose points", keeps that choice in the address, and works out the form's season points a day.
- **That no part of a reply depends on a hidden forecast.** Three tests each play a scene twice, and check that nobody else is sent anything different. They change what was forecast, who forecast, and what was forecast on a question that was canceled after its season finished.
- **That a moderator's valid request is accepted,** and that a wording, a season, a weight or a clarification is saved as it was sent.
- **Accounts:** signing in, roles, invitations, that a free name is accepted, that data with namesakes starts, and that disabling someone leaves their results alone.
- **That questions from before seasons** keep their figures, and have no season.
- **That older data still works** if it has a blank name or title, or a season that finished before anyone could be "Uneven".
- **Races, stale screens, lost replies and crashes.** Forecasts race a ruling, a rewording and a new weight, rulings race each other, finishing a season races a new question and a correction, and two people or seasons race for a name, in a sample of the possible orders.
- **Everything on the page.** Scenes use the forms, and read back the tables and charts. Every zone's label is compared with its real offset, "Standing" with the forecast that's scored, and each screen that shows a name or a title is searched for one that isn't set apart. Chromium checks that the longest names and titles fit a laptop and a phone, that a history's chart stays inside its card, that a season's total comes after the name, that a phone's leaderboard has two lines to a person, and that no mark covers the labels of a chart's regions. Colors, and the order in which a tooltip is drawn, were only checked by eye.

## Limits

Admins and whoever runs the server are trusted, and shouldn't compete for a prize. An admin can disable a rival, whose forecasts go on being scored. A moderator who competes can decide a season, since they choose its questions, their weights and their outcomes. Whoever runs the server can read its data folder, including the open forecasts. Its log shows who forecast and when.

Names are compared ignoring case, accents, spaces and invisible characters. Other look-alikes aren't caught, such as letters from another alphabet, a 1 for an l, or a name that's typed backward and shown right to left. Anyone who is signed in can learn that a name is in use, even by an invitee, by trying to take it.

If a name or a title changes while someone is editing it, Stet's own message quotes the new one. site/catalogs/en.json sets that apart, but can't drop characters from it, so one that's built to break out of an isolate can still turn that sentence around.

A finished season keeps its figures even if one of its questions is later canceled. If it had few questions, they can still show what someone said on that one, as everyone could see while it was resolved. So can someone's total, however many questions there were: less their other rows, it leaves their points on the ones that are hidden.

The test for luck is approximate, and takes the questions to be independent. It's weakest near 100% on a few questions: someone whose 97% is exactly right has a one in six chance of being "Overconfident" after six.

"Uneven" only catches opposite mistakes that are in different bands, and that each pass the tests by themselves. So someone can still be "Justified" if their mistakes cancel within one band, as between yes and no, or if those on either side are on under three questions, could be luck, or are spread thinly over several bands. Wrong twice at 100% and right five times at 51% is "Justified". A season that finished before there was such a verdict keeps those that it had.

Once a season has been started, a release from before seasons won't start on the data. Nor can one from before "Uneven" read a finished season that has that verdict.

Keep the server's clock right. Someone who forecast while it was days fast can't revise until that date comes. A slow clock can backdate a forecast as far as its author's last one, or the question's first day if they have none. A ruling on a slow clock closes its question early for good: no correction can give a later known day, so forecasts from that day on never count.

The leaderboard is worked out from every forecast on a resolved question. With 300,000 of those it takes at least a third of a second. A running season of that size takes as long, on its page, for each record, and each time that someone else's points are picked. A finished one takes almost none. A question's results come in one reply, which loaded with 33 MB of reasons and failed with 128 MB.

## Working on it

    stet run --watch                  # serves it at http://127.0.0.1:8081 (needs Node 22.15 or later)
    stet prove --thorough
    stet test --thorough --scripts
    stet accept                       # records the saved types, after they change

Start at src/rows.stet and src/state.stet for the data and its rules, src/access.stet for who sees what, and src/scoring.stet and share/points.stet for the scores. Seasons are in src/seasons.stet and src/season_results.stet. The claims compare the scores with src/daily.stet and src/ledger.stet. The page is in site/src/.

The page uses Stet's look, data tables, tabs, dialogs, menus, toasts, tooltips and combobox. Stet has no charts, so those are drawn here. Questions are cards and a history is a list, and not data tables, since they're read as prose and have one natural order. Seasons are offered in a menu of links, and not in tabs, since there's no limit to how many there are. "Whose points" is the browser's own select, and not the combobox, since it's read in the standings' order and isn't part of a form.

## Putting it online
Stet's pages are experimental, and `stet doc KNOWN.pages` lists their known bugs.

For a hosting service, run `stet release --verify --target x86_64-linux-gnu` and then `stet deploy docker`, which adds a Dockerfile and out/backup. Ship everything in out/, and give it these settings. `stet doc DEPLOY BACKUPS` has the rest.
- HOST=0.0.0.0 serves other machines, and PORT is 8080 by default. HOSTS lists the names that people call it by, separated by commas, such as notes.example.com or a router's nas.lan or nas.fritz.box. The server refuses any other, apart from an address or a local name such as localhost.
- STET_BEHIND_PROXY=https says that a proxy in front of it handles TLS. With no proxy, as on a local network, set it to `none`. Passwords and cookies then travel unencrypted.
- DATA is the folder that it saves in, which has to be on a disk that lasts. After the first start, set DATA_THERE=1, so that it won't start empty if that disk is missing. Back it up with `out/backup --from FOLDER --to NEW_FOLDER`, and never with cp.
- ADMIN_EMAIL and ADMIN_PASSWORD add an admin. Use an address that's yours, since its mail can reset the password. If no admin can sign in, a new address adds another.
- SMTP is the mail relay's HOST:PORT, and SMTP_LOGIN is user:password@HOST if it needs a login. MAIL_FROM is the sender's address, and SITE_URL is where a mail's links lead.
