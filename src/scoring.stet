// Works out which days each forecast counts for. A history is one person's forecasts on one
// question, in the order that they were entered.
import time { Date }
import ../share/points { Answer, Percent, Score }
import ./rows { Forecast, Outcome }

// A forecast, how many days it counts for, and what happened.
pub data Scored { percent: Percent, days: Int, answer: Answer }

pub fn Scored.score(self) -> Score {
  Score { days: @days, error: @days * points.squared_error(@percent, @answer) }
}

pub fn total(scored: [Scored]) -> Score { points.total(scored.map(it => it.score())) }

// The result has an item for each forecast, including those that count for no days.
pub fn score_each(history: [Forecast], outcome: Outcome) -> List<Scored> {
  days = days_counted(history, outcome.known_on)
  List.filled_by(history.size, i => Scored {
    percent: history[i].percent,
    days: days[i],
    answer: outcome.answer,
  })
}

spec fn entered(history: [Forecast], index: Int) -> Int { history[index].day.day_number() }

// Whether the outcome was still unknown at the end of `day`, and none of the forecasts from `index`
// on had been entered.
spec fn is_undisturbed(history: [Forecast], index: Int, known_on: Date, day: Int) -> Bool {
  day < known_on.day_number()
    and every later in index..history.size { entered(history, later) > day }
}

// Whether the `count` days that begin when this forecast was entered are just those on which it
// stood.
spec fn stood_for(history: [Forecast], index: Int, known_on: Date, count: Int) -> Bool {
  start = entered(history, index)
  count >= 0 and every day: Int {
    if day >= start {
      (day < start + count) == is_undisturbed(history, index + 1, known_on, day)
    }
  }
}

// Returns how many days each forecast counts for.
fn days_counted(history: [Forecast], known_on: Date) -> List<Int> {
  claim result.size == history.size
  claim every i, count in result { stood_for(history, i, known_on, count) }

  // Knowing the answer earns nothing, and nor does a forecast that's replaced on the same day.
  claim every i, count in result { count == 0 or entered(history, i) < known_on.day_number() }
  claim every i in 1..history.size { result[i - 1] == 0 or history[i - 1].day != history[i].day }

  var counts = List.filled(history.size, 0), end = Int(known_on.day_number())
  for i in reverse 0..history.size {
    invariant counts.size == history.size
    invariant every day: Int { (day < end) == is_undisturbed(history, i, known_on, day) }
    invariant every done in i..history.size { stood_for(history, done, known_on, counts[done]) }

    start = Int(history[i].day.day_number())
    counts[i] = max(0, end - start)
    end = min(end, start)
  }

  counts
}
