# Notes

## Open questions for the owner

None.

## Rules that must always hold

Who may see and do what:

- A visitor sees only the forms for signing in and choosing a password. Nobody joins without an invitation, apart from an admin who's added from the settings.
- A forecaster sees every question, their own forecasts, and everyone's forecasts and scores on resolved questions. They forecast only in their own name.
- A moderator also posts, edits, clarifies, resolves and cancels questions, starts and renames seasons, invites forecasters, and resends and withdraws those invitations. Nobody below a moderator can.
- An admin is a moderator who also gives out roles.
- Only an admin can disable or enable an account, or finish a season.
- No change gives someone a name that another account has, even an invited or a disabled one, and even when two people ask at once.
- No new name, title, clarification, or reason for canceling or correcting is blank to the eye.
- No name, season's name or title changes how the words and figures around it read.

Forecasts:

- Nobody sees another person's forecast until the question is resolved. That includes moderators and admins.
- A forecast is never changed or removed. Revising adds a new one after it.
- On one question, a person enters at most 100 forecasts, and 10 more for each day since it was posted. So nobody can swamp the results, and everyone can revise every day.
- The server dates each forecast, so no forecaster can choose its day. If its clock is at a day before the question was posted, or before that person's last forecast, it refuses the forecast.
- Each question has one time zone, which the moderator picks when posting it. Every date on it, including its first day, goes by that zone, for everyone.
- A zone that's shown as so many hours ahead of UTC, or behind it, really is.
- Only an open question takes forecasts or clarifications, and a question that has closed never opens again.
- A question's wording can't change once anyone has forecast on it. Its time zone and its first day never change, and it's never removed.

Scores:

- Each day's standing forecast is scored by its squared error against the outcome. A forecast stands from the day that it's entered until it's replaced.
- Only a person's last forecast of a day counts for that day.
- The day that the outcome became known isn't scored, and a forecast that's entered on or after it never counts.
- That day is never before the question was posted, or after forecasting closed. So nobody is scored for a day on which the question wasn't open.
- Every day is scored against the latest ruling, whatever was clarified along the way. A finished season goes by the rulings that were in force when it finished.
- Each scored day earns `25 − 100 × squared error` points, and people are ranked by their total. So a long question weighs more than a short one.
- Nobody is called overconfident or too modest unless their gap passes both tests: `G > 10`, and `G² × D² > 4 × C × (100 − C) × S`. C and R are the whole percentages shown for how sure and how often right, and G is the gap between them. D is the days that count in those figures, and S is the sum of the square of each question's counted days.
- Nobody is newly judged "Justified" while one of their bands of confidence is overconfident and another is too modest.
- A ruling or a clarification is never changed or removed. A correction is added after it, in the name of whoever made it.

Seasons:

- A season is never removed. Its name has up to 60 characters, isn't blank, and differs from "All time" and every other season's, compared as people's names are.
- A question is in one season or none, and only joins one that's running. There it has a whole weight from 1 to 20.
- A question's season and weight never change once anyone has forecast on it, or once it has closed.
- A running season's points are exactly the sum, over its resolved questions, of the points on each times its weight. Its ranks go by those points. No other figure is weighted, and a question's own results and the all-time figures ignore seasons.
- Someone's total under a season's questions is always their points in its standings. In a running season, the points in their rows add up exactly to it.
- A season isn't finished while any of its questions is open, or if one has been ruled on since the admin looked. Everyone who is ranked first then wins, even on negative points.
- Once a season is finished, its name, set of questions, figures, verdicts, ranks and winners never change, whatever is ruled later.

## Other rules that a user would notice

- Moderators may compete. They choose the outcome and its day, so every ruling shows who made it.
- Names are compared ignoring case, accents, spaces and invisible characters. So "ß" is "ss", "æ" is "ae", and a full-width letter is the plain one. A mark that makes another letter, such as a Hindi vowel sign or that of "й" or "ガ", still counts.
- A renaming or an invitation whose name is taken is refused beside the field, and the typing stays. Such an invitation adds no account and sends no mail. A name is free again once its owner is renamed, or their invitation is withdrawn.
- People may respell their own name, and an invitation may be resent under the same name. Namesakes in older data may keep or respell theirs, but can't take it back once they've left it to the other.
- An admin who's added from the settings gets the first free name of "Admin", "Admin 2" and so on.
- Text is blank if it has only spaces, invisible characters and accents with no letter. Where it's required, it's refused beside its field. A blank name or title in older data still works, and may be left as it is when a question is edited or an invitation is resent.
- A name or a title runs in its own direction, so an Arabic or Hebrew one reads from right to left. It's saved as it was typed, but shown without any characters that override, embed or isolate a direction.
- A probability is a whole percentage from 0 to 100. It may have a reason, which is revealed with it.
- On an open question, "Standing" marks someone's last forecast that's dated today or earlier in its zone. A later one, from a fast clock, says "Not standing yet", unless it was replaced that day. "You say" and the form have their latest, whatever its date.
- A history's chart ends today, or on the day that its question closed. A forecast that's dated later is only in the list.
- Everyone can see how many people have forecast on an open question, but not who.
- A day before someone's first forecast earns them nothing, just as a forecast of 50% would, and isn't in their average error.
- People with equal points share a rank, and come in order of name, ignoring case and accents. Someone with no scored day has no rank: they come last on a question, and aren't on the leaderboard.
- A zone that's just an offset is offered and shown as "UTC+8" or "UTC−8", and never by the tz database's name, which has the opposite sign. In the search for a zone, "GMT" also finds "UTC", and a hyphen finds a minus.
- A question's expected date is only a guide, and can't be set in the past. So editing an overdue question, even just its season or weight, takes a new date. Forecasting goes on until a moderator closes the question.
- A canceled question isn't scored, and its forecasts aren't shown to anyone else unless a later ruling resolves it.
- If a question is reworded, clarified or ruled on while a moderator is ruling on it, they have to look again first. For rulings and forecasts alike, a change of season or weight counts as a rewording, and renaming the season doesn't.
- A moderator has to say why they cancel a question or correct a ruling.
- Confidence is the probability given to the likelier side, so 20% is 80% confident of no. A forecast of 50% takes no side, and is left out of the confidence figures. The rest count once for each day that they stood.
- Someone's confidence is justified if their average is within 10 percentage points of how often they were right. That's only judged once they've taken a side on three scored questions.
- Each band of someone's confidence (51–59, 60–69, 70–79, 80–89 and 90–100) is judged by itself as a person is, on three or more questions and by both tests. Someone who would be "Justified" is "Uneven" instead if one band is overconfident and another is too modest. A sentence explains that wherever it's shown.
- A gap above 10 that fails the second test is "Could be luck", which a sentence explains wherever it's shown. The charts don't name their regions for verdicts, since someone can be in one by luck.
- Someone whose account is disabled keeps their forecasts and their place on the leaderboard. Their forecasts go on standing and being scored. The admin is told so before they confirm, in words that don't show where the person has forecast.
- Only an admin can withdraw the invitation of someone who is disabled, since inviting them again would enable them.
- A running season's name may be respelled, and its old name is free once it's renamed.
- A new question has no season unless the moderator picks one, and its weight there starts at 1.
- The leaderboard opens on the most recently started season that has anyone ranked, or else on "All time". It then takes that one's address, so it doesn't switch while someone is reading it. Seasons are listed by when they were started, newest first.
- A finished season shows people under their current names, and those who share a rank come in the order of those names. It marks a question after any later ruling, even one that puts back the outcome that it counted.
- A season's questions show the figures of whoever is picked in "Whose points". That offers the viewer, and then everyone else who is ranked, in the standings' order. The choice is in the address, and a season's link on a record picks that record's person.
- An address that names nobody who is offered shows the viewer's own figures. So if a ruling takes away the picked person's rank, the viewer's own are shown until that person is ranked again.
- A row has the person's last forecast that counted, their unweighted days and their season points, under the outcome that the season counts. If none counted, it has their latest, marked "Not scored", or else a dash. The total is the whole season's, on every page of the list, or a dash if they aren't ranked.
- On a question that's now open or canceled, someone else's forecast says "Hidden", whether or not they have one. If a finished season counted that question, so do their days and points, and a sentence says that the total still includes them.
- On a question's page, the season's name is a link to the season. Where the weight is above 1, the forecast form also gives the season points a day.
