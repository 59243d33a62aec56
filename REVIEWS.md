# Reviews

## 2027-01-08, of 330dcb7

I found two small bugs, and each takes an odd name. I found no wrong score from the server, no lost data and no leak of an open forecast.

### Bugs

1. **One invisible character in a name turns that person's season total backward for everyone else.**
   - Input: play the ticket's cases 1 and 3, so that Bo has −300.00. Bo renames himself to "Bo" followed by U+202E (right-to-left override), which is accepted and looks like "Bo". Ann picks him under "Whose points".
   - Right answer: "Bo's season total −300.00". NOTES.md says that the total is always their points in the standings. README.md allows that a name may be shown backward, but not a figure.
   - What it did: Chromium drew `Bo 00.003− latot nosaes s'`. On the built server, −2,531,088.36 was drawn as `63.880,135,2−`. It takes a screenshot to see this, since the page's text is in the right order. An ordinary Hebrew name was fine.

2. **A name can be wholly invisible, so a ruling or a winner names nobody.**
   - Input: a moderator renames themselves to just U+200E (left-to-right mark), and cancels a question. Or Bo takes that name after case 1, and an admin finishes Spring. U+3164 and U+2800 are accepted as names too.
   - Right answer: the name is refused as blank, as it is for a season. NOTES.md lets moderators compete because "every ruling shows who made it".
   - What it did: the ruling says "Recorded by  on Jan 8, 2027". The season says "Congratulations to our winner" above an empty circle and +300.00, and the first row of its standings has no name. U+200E alone also passed as the reason for canceling, and U+2800 as a question's title.

### For the owner to decide

README.md or NOTES.md names each of these gaps. I tried them, and each could hurt someone.

- **A moderator who competes can take a season.** After case 1, Mo posts a question of weight 20, says 100%, and resolves it as yes the next day. He's then first, with +500.00 to Bo's +300.00. README.md warns only admins and whoever runs the server off competing for a prize.
- **"Hidden" can be worked out in a finished season.** After case 1, Spring is finished and B is canceled. Cy, who joins later, sees Bo's total of +300.00 and 12 days, and A's +90.00 and 10 days. That leaves +210.00 in 2 days at weight 5, which is what 20% earns.
- **A slow clock changes scores for good.** With the clock nine days slow on March 11, a forecast of 100% was dated March 2, and earned +225.00. A ruling made then closed another question on March 2. Once the clock was right, correcting it to March 11 was refused, so a forecast from March 3 stays "Too late to count". README.md gives the first of these, and not the second.
- **Someone can pass for a colleague.** Beside "Admin", a forecaster could take "Аdmin" with a Cyrillic А, "𝐀𝐝𝐦𝐢𝐧" in mathematical letters, and U+202E followed by "nimdA".
- **One miss can earn "Overconfident".** Ann said 97% on six questions and was right on five, and the leaderboard calls her that.

### What I tried

- **Size,** on the built server with 300 people, 201 questions and about 230,000 forecasts. The rows and totals of 43 people, in a running and a finished season, matched a separate day-by-day calculation. The season, record and question screens each opened within a second. Forecasts were still saved at once while 100 people polled a running season. On other data, a question's results of 11, 62 and 130 MB each opened within two seconds, so I didn't meet the failure that README.md gives for 128 MB.
- **"Whose points":** rulings that reorder the choice or take away a rank, Back, a dozen quick picks by keyboard, and a phone.
- **Forms:** odd percentages, zones and dates, a zone that's typed but not picked, moving a question between seasons, reloading while typing, inviting an address that has an account, and a browser in Honolulu.
- **Strangers, repeats and races:** calls by a visitor and by a forecaster, an admin who changes their own account, two admins who demote each other, a late forecast followed by a revision, lost replies to a ruling, a finish and a new season, and a restart.
