import ./helpers { march }

// There are few days, so that generated forecasts often share one.
type Day = Int where 1 <= it <= 9

fn history_of(entries: [(Day, Percent)]) -> List<Forecast> {
  entries.map(((day, percent)) => Forecast { percent, reason: "", day: march(day) })
}

test "a worked example" {
  history = history_of([(1, 10), (1, 60), (4, 90), (6, 100), (7, 100)])
  scored = score_each(history, Outcome { answer: :yes, known_on: march(6) })
  expect scored.map(it => it.days) == [0, 3, 2, 0, 0]
  expect total(scored) == Score { days: 5, error: 3 * 1_600 + 2 * 100 }
}

// The days may be out of order, as in a history that was saved before `State.rules` forbade that.
test "the total is what scoring one day at a time gives" (
  entries: List<(Day, Percent)>,
  known: Day,
  answer: Answer,
) {
  var expected = Score {}
  for day in 1..known {
    (_, percent) = entries.last_where(entry => entry.0 <= day) else continue
    miss = if answer is :yes { 100 - percent } else { percent }
    expected.days += 1
    expected.error += miss * miss
  }

  expect total(score_each(history_of(entries), Outcome { answer, known_on: march(known) }))
    == expected
}
