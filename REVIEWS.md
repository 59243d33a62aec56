# Reviews

## 2027-01-08, of 330dcb7

I found two small bugs, and each takes an odd name. I found no wrong score from the server, no lost data and no leak of an open forecast.

### Bugs

1. **One invisible character in a name turns that person's season total backward for everyone else.**
   - Input: play the ticket's cases 1 and 3, so that Bo has −300.00. Bo renames himself to "Bo" followed by U+202E (right-to-left override), which is accepted and looks like "Bo". Ann picks him under "Whose points".
   - Right answer: "Bo's season total −300.00". NOTES.md says that the total is always their points in the standings. README.md allows that a name may be shown backward, but not a figure.
   - What it did: Chromium drew `Bo 00.003− latot nosaes s'`. On the built server, −2,531,088.36 was drawn as `63.880,135,2−`. It takes a screenshot to see this, since the page's text is in the right order. An ordinary Hebrew name was fine.

2. **A name can be wholly invisible, so a ruling or a winner names nobody.**
   - Input: a moderator renames themselves to just U+200E (left-to-right mark), and cancels a question. Or Bo takes that name after case 1, and an admin finishes Spring. U+3164 and U+2800 are accepted as names too.
   - Right answer: the name is refused as blank, as it is for a season. NOTES.md lets moderators compete because "every ruling shows who made it".
   - What it did: the ruling says "Recorded by  on Jan 8, 2027". The season says "Congratulations to our winner" above an empty circle and +300.00, and the first row of its standings has no name. U+200E alone also passed as the reason for canceling, and U+2800 as a question's title.

### For the owner to decide

README.md or NOTES.md names each of these gaps. I tried them, and each could hurt someone.

- **A moderator who competes can take a season.** After case 1, Mo posts a question of weight 20, says 100%, and resolves it as yes the next day. He's then first, with +500.00 to Bo's +300.00. README.md warns only admins and whoever runs the server off competing for a prize.
- **"Hidden" can be worked out in a finished season.** After case 1, Spring is finished and B is canceled. Cy, who joins later, sees Bo's total of +300.00 and 12 days, and A's +90.00 and 10 days. That leaves +210.00 in 2 days at weight 5, which is what 20% earns.
- **A slow clock changes scores for good.** With the clock nine days slow on March 11, a forecast of 100% was dated March 2, and earned +225.00. A ruling made then closed another question on March 2. Once the clock was right, correcting it to March 11 was refused, so a forecast from March 3 stays "Too late to count". README.md gives the first of these, and not the second.
- **Someone can pass for a colleague.** Beside "Admin", a forecaster could take "Аdmin" with a Cyrillic А, "𝐀𝐝𝐦𝐢𝐧" in mathematical letters, and U+202E followed by "nimdA".
- **One miss can earn "Overconfident".** Ann said 97% on six questions and was right on five, and the leaderboard calls her that.

### What I tried

- **Size,** on the built server with 300 people, 201 questions and about 230,000 forecasts. The rows and totals of 43 people, in a running and a finished season, matched a separate day-by-day calculation. The season, record and question screens each opened within a second. Forecasts were still saved at once while 100 people polled a running season. On other data, a question's results of 11, 62 and 130 MB each opened within two seconds, so I didn't meet the failure that README.md gives for 128 MB.
- **"Whose points":** rulings that reorder the choice or take away a rank, Back, a dozen quick picks by keyboard, and a phone.
- **Forms:** odd percentages, zones and dates, a zone that's typed but not picked, moving a question between seasons, reloading while typing, inviting an address that has an account, and a browser in Honolulu.
- **Strangers, repeats and races:** calls by a visitor and by a forecaster, an admin who changes their own account, two admins who demote each other, a late forecast followed by a revision, lost replies to a ruling, a finish and a new season, and a restart.

## 2027-01-08, second review, of cf458b2

I looked where the first review didn't, and found two bugs. The first can change scores, and the second is only in a tooltip. I found no lost data and no leak of an open forecast. The code hasn't changed since the first review, so its two bugs are still open.

### Bugs

1. **Picking "GMT+8" as the time zone gives eight hours *behind* GMT, so a forecast made on the known day counts.**
   - Input: on March 1, a moderator in Singapore or Beijing posts a question, types "GMT+8" under "Time zone", and picks the only match, "Etc/GMT+8". ("UTC+8" and "Beijing" match nothing.) The answer comes out on the morning of March 5. Bo says 100% at 14:00 that day, which is 06:00 UTC. The moderator records yes, known on March 5.
   - Right answer: Bo's forecast is dated March 5 and isn't scored, as happens with "Asia/Singapore". SPEC.md says that one entered on the known day never counts. Or else the form makes plain that this choice means GMT−8.
   - What it did: it dated the forecast March 4, and gave him a scored day and +25.00. Each of the question's days ends at 16:00 in the office, while its page says "Days end at midnight in Etc/GMT+8". The zone can't be changed afterward. The reversed sign is standard for the "Etc/GMT" names, but nothing on the page says so.

2. **An ordinary Arabic name garbles that person's tooltip on the confidence chart.**
   - Input: someone who is ranked is named "أحمد علي". On the leaderboard, point at their mark under "Whose confidence was justified?".
   - Right answer: the name, and then ": 83% sure, and right on 73% of 8,711 days".
   - What it did: from left to right, Chromium drew "83 :", the name, and "% sure, and right on…". So the name comes between the number and its percent sign. It takes a screenshot to see this. Unlike the first review's bug 1, it needs no invisible character.

### For the owner to decide

README.md or NOTES.md names each of these. I tried them, and each could hurt someone.

- **Opposite mistakes add up to "Justified".** Ann said 100% on ten questions and was wrong on five. She said 51% on ten more and was right on all, and each forecast stood for a day. The leaderboard gives her 76% sure, 75% right and "Justified", beside −240.10 points. That follows NOTES.md, which compares only the averages.
- **After a fast clock, the forecast that's marked "Standing" isn't the one that's scored.** On March 1 Ann said 20%, and then 90% while the clock was 20 days fast. Once it was right, she couldn't revise, as README.md warns. But her page also marked the 90%, dated March 21, as "Standing". The answer was yes, known on March 11, and she got −390.00 for ten days at 20%, where 90% earns +240.00.
- **Anyone can confirm that someone has been invited.** A forecaster who tried the name "new hire" was told that it's taken, while "New Hire" had only an invitation. That could give away a hire that a question asks about.

### What I tried

- **The confidence figures,** which are only tested. On the built server with 500 people, 230 questions and 332,000 forecasts, everyone's two percentages, verdict and bands matched a separate day-by-day calculation. So did the standings' figures and the bands of two seasons, one of them before and after it finished.
- **Stored data:** `kill -9` during eight streams of forecasts lost none of the 2,022 that had been confirmed. The server refused to start on a log that was cut short, damaged or missing, or on a folder that another server had. A folder that's reached by a link worked.
- **A shared browser:** signing out with a second tab open, Back, a colleague signing in, and a session that expires over a half-typed forecast. Nothing of the first person's was shown. Nor did another person's `Stet-Digest`, or a moderator's query in `Stet-Queries`, reveal anything.
- **Accounts and mail:** invitations that are resent, expired, disabled or promoted, odd addresses, a demotion under an open form, restarts with other admin settings, wrong mail settings and a relay that's down.
- **Forms:** two moderators editing one question, a forecast during an edit, typing during a slow save, pressing Save before the script has loaded, and a post whose reply is lost across a restart.
- **Large screens in Chromium:** sorting the tables, an 800-day question, over 80 seasons in the menu, and 40 open questions in the dialog for finishing. With hundreds of people the charts are crowded, and most marks are covered. While 100 people polled a running season, forecasts saved at once, but 19 of 1,432 polls got a 504.
- **Not tried:** a backup and its restore. `stet deploy docker` needs a tool that wasn't installed, so it wrote no out/backup.
