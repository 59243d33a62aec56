# Notes

## Open questions for the owner

None.

## Rules that must always hold

Who may see and do what:

- Nobody joins without an invitation, apart from an admin who's added from the settings. A visitor sees only the forms for signing in and choosing a password.
- Everyone who is signed in sees every question, and forecasts only in their own name.
- Nobody, not even an admin, sees another person's forecast or its reason unless its question is resolved. A canceled question shows none and scores nobody, until a later ruling resolves it.
- Only moderators and admins post, edit, clarify, resolve and cancel questions, start and rename seasons, and send, resend and withdraw forecasters' invitations.
- Only admins give out roles, finish seasons, disable or enable accounts, and withdraw the invitation of someone who is disabled.

Names and other text:

- No change gives someone a name that another account has, even an invited or a disabled one, or gives a season the name "All time" or another season's. Names are compared ignoring case, accents, spaces and invisible characters, so "ß" is "ss", "æ" is "ae", and a full-width letter is the plain one. A mark that makes another letter, such as a Hindi vowel sign or that of "й" or "ガ", still counts. A name may be respelled, and is free again once its holder is renamed or their invitation is withdrawn. Namesakes in older data may keep or respell theirs, but can't take it back once they've left it.
- No new name, title, clarification, or reason for canceling or correcting is blank, which means that it has only spaces, invisible characters and accents with no letter. A blank name or title in older data still works, and may stay when a question is edited or an invitation is resent.
- No name or title changes how the words and figures around it read. It's saved as it was typed, and is shown in its own direction, without any characters that override, embed or isolate a direction.

Questions and forecasts:

- Each question has one time zone, which the moderator picks when posting it. Every date on it goes by that zone, for everyone.
- A zone that's shown as so many hours from UTC really is. So it's "UTC+8" or "UTC−8", and never the tz database's name, which has the opposite sign.
- A question is never removed, and its time zone and first day never change. Its wording, season and weight are fixed once anyone has forecast on it, or once it has closed.
- Only an open question takes forecasts or clarifications, and a question that has closed never opens again.
- A forecast, a ruling or a clarification is never changed or removed. A revision or a correction is added after it, in the name of whoever made it.
- The server dates each forecast. It refuses one if its clock is at a day before the question was posted, or before that person's last forecast.
- On one question, a person enters at most 100 forecasts, and 10 more for each day since it was posted.

Scores:

- A forecast stands from the day that it's entered until it's replaced, and only a person's last forecast of a day counts for that day.
- The day that the outcome became known isn't scored, and a forecast that's entered on or after it never counts. That day is never before the question was posted, or after it closed.
- Each scored day earns `25 − 100 × squared error` points under the latest ruling, whatever was clarified along the way. People are ranked by their total, and those with equal points share a rank.

Verdicts:

- C and R are the whole percentages shown for how sure someone was and how often right, and G is the gap between them. D is the days that count in those figures, and S is the sum of the square of each question's counted days. A forecast is as sure as its likelier side, so 20% is 80% sure of no. It counts once for each day that it stood, unless it's 50%, which takes no side.
- A verdict is the first of these that fits:
  1. "Too early to say", if they've taken a side on fewer than three scored questions.
  2. "Overconfident" or "Too modest", if `G > 10` and `G² × D² > 4 × C × (100 − C) × S`.
  3. "Could be luck", if `G > 10`.
  4. "Uneven", if one of their bands of confidence (51–59, 60–69, 70–79, 80–89 and 90–100) would by itself be "Overconfident", and another "Too modest".
  5. "Justified".

Seasons:

- A season is never removed, and its name has up to 60 characters.
- A question is in one season or none, and only joins or leaves one that's running. There it has a whole weight from 1 to 20.
- A running season's points are exactly the sum, over its resolved questions, of the points on each times its weight. Its ranks go by those points, and no other figure is weighted, there or anywhere else.
- Someone's total under a season's questions is always their points in its standings. In a running season, the points in their rows add up exactly to it.
- A season isn't finished while any of its questions is open, or if one has been ruled on since the admin looked. Everyone who is ranked first then wins, even on negative points.
- A finished season goes by the rulings that were in force when it finished. Its name, set of questions, figures, verdicts, ranks and winners never change.

## Other rules that a user would notice

People:

- Text that's blank, or a name that's taken, is refused beside its field, and the typing stays. Such an invitation adds no account and sends no mail.
- An admin who's added from the settings gets the first free name of "Admin", "Admin 2" and so on.
- Someone who is disabled keeps their place on the leaderboard. The admin is told that their forecasts go on being scored before confirming, in words that don't show where they've forecast.

Questions and forecasts:

- A question's expected date is only a guide, and can't be set in the past. So editing an overdue question, even just its season or weight, takes a new date.
- In the search for a zone, "GMT" also finds "UTC", and a hyphen finds a minus.
- A new question has no season unless the moderator picks one, and its weight there starts at 1. On its page, the season's name is a link, and where the weight is above 1, the forecast form also gives the season points a day.
- A probability is a whole percentage from 0 to 100, and may have a reason.
- Everyone can see how many people have forecast on an open question, but not who.
- On an open question, "Standing" marks someone's last forecast that's dated today or earlier. A later one, from a fast clock, says "Not standing yet", unless it was replaced that day. "You say" and the form have their latest, whatever its date.
- A history's chart ends today, or on the day that its question closed. A forecast that's dated later is only in the list.
- If a question is reworded, clarified or ruled on while a moderator is ruling on it, they have to look again first. For rulings and forecasts alike, a change of season or weight counts as a rewording, and renaming the season doesn't.
- Every ruling shows who made it, and one that cancels or corrects has to say why.

Results:

- A day before someone's first forecast earns them nothing, and isn't in their average error.
- People who share a rank come in the order of their current names, ignoring case and accents. Someone with no scored day has no rank: they come last on a question, and aren't on the leaderboard.
- A sentence explains "Could be luck" and "Uneven" wherever they're shown. The charts don't name their regions for verdicts, since someone can be in one by luck.
- The leaderboard opens on the most recently started season that has anyone ranked, or else on "All time". It then takes that one's address, so it doesn't switch while someone is reading it. Seasons are listed newest first.

A season's page:

- A finished season shows people under their current names. It marks a question after any later ruling, even one that puts back the outcome that it counted.
- Its questions show the figures of whoever is picked in "Whose points". That offers the viewer, and then everyone else who is ranked, in the standings' order. The choice is in the address, and a season's link on a record picks that record's person. While the address names nobody who is offered, the viewer's own figures are shown.
- A row has the person's last forecast that counted, their unweighted days and their season points, under the outcome that the season counts. If none counted, it has their latest, marked "Not scored", or else a dash. The total is the whole season's, on every page of the list, or a dash if they aren't ranked.
- On a question that's now open or canceled, someone else's forecast says "Hidden", whether or not they have one. If a finished season counted that question, so do their days and points, and a sentence says that the total still includes them.
