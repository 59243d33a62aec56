// Works out which days each forecast counts for. A history is one person's forecasts on one
// question, in the order that they were entered.
import time { Date }
import ../share/points { Answer, Percent, Score }
import ./daily
import ./rows { Forecast, Outcome }

// A forecast, how many days it counts for, and what happened.
pub data Scored { percent: Percent, days: Int, answer: Answer }

pub fn Scored.score(self) -> Score {
  Score { days: @days, error: @days * points.squared_error(@percent, @answer) }
}

pub fn total(scored: [Scored]) -> Score {
  claim result.days == day_total(scored) and result.error == error_total(scored)

  points.total(scored.map(it => it.score()))
}

pub spec fn day_total(scored: [Scored]) -> Int { scored.sum(it => it.days) }

pub spec fn error_total(scored: [Scored]) -> Int {
  scored.sum(it => it.days * daily.squared_miss(it.percent, it.answer))
}

// The result has an item for each forecast, including those that count for no days.
pub fn score_each(history: [Forecast], outcome: Outcome) -> List<Scored> {
  claim result.size == history.size and every it in result { it.days >= 0 }
  claim day_total(result) == daily.days(history, outcome.known_on.day_number())
  claim error_total(result) == daily.error(history, outcome.known_on.day_number(), outcome.answer)
  claim result.last_where(it => it.days > 0)?.percent
    == daily.standing(history, outcome.known_on.day_number() - 1)

  days = days_counted(history, outcome.known_on)
  scored = List.filled_by(history.size, i => Scored {
    percent: history[i].percent,
    days: days[i],
    answer: outcome.answer,
  })

  proof adds_up_daily(history, scored, outcome.known_on.day_number(), outcome.answer)
  scored
}

spec fn entered(history: [Forecast], index: Int) -> Int { history[index].day.day_number() }

// Whether the outcome was still unknown at the end of `day`, and none of the forecasts from `index`
// on had been entered.
spec fn is_undisturbed(history: [Forecast], index: Int, known: Int, day: Int) -> Bool {
  day < known and every later in index..history.size { entered(history, later) > day }
}

// Whether the `count` days that begin when this forecast was entered are just those on which it
// stood.
spec fn stood_for(history: [Forecast], index: Int, known: Int, count: Int) -> Bool {
  start = entered(history, index)
  count >= 0 and every day: Int {
    if day >= start {
      (day < start + count) == is_undisturbed(history, index + 1, known, day)
    }
  }
}

// Returns how many days each forecast counts for.
fn days_counted(history: [Forecast], known_on: Date) -> List<Int> {
  claim result.size == history.size
  claim every i, count in result { stood_for(history, i, known_on.day_number(), count) }

  // Knowing the answer earns nothing, and nor does a forecast that's replaced on the same day.
  claim every i, count in result { count == 0 or entered(history, i) < known_on.day_number() }
  claim every i in 1..history.size { result[i - 1] == 0 or history[i - 1].day != history[i].day }

  var counts = List.filled(history.size, 0), end = Int(known_on.day_number())
  for i in reverse 0..history.size {
    invariant every day: Int {
      (day < end) == is_undisturbed(history, i, known_on.day_number(), day)
    }

    // The forecasts after this one already have their counts.
    invariant every done in i..history.size {
      stood_for(history, done, known_on.day_number(), counts[done])
    }

    start = Int(history[i].day.day_number())
    counts[i] = max(0, end - start)
    end = min(end, start)
  }

  counts
}

// Weighting each forecast by the days that it stood comes to the same as scoring one day at a time.
proof fn adds_up_daily(history: [Forecast], scored: [Scored], end: time.DayNumber, answer: Answer) {
  require scored.size == history.size
  require every i, it in scored { it.percent == history[i].percent and it.answer == answer }
  require every i, it in scored { stood_for(history, i, end, it.days) }
  claim day_total(scored) == daily.days(history, end)
  claim error_total(scored) == daily.error(history, end, answer)
  claim scored.last_where(it => it.days > 0)?.percent == daily.standing(history, end - 1)

  if history.size > 0 {
    last = history.size - 1
    start = entered(history, last)
    prove is_undisturbed(history, history.size, end, start) == (start < end)
    prove is_undisturbed(history, history.size, end, end - 1)
    prove not is_undisturbed(history, history.size, end, end)

    // So the last forecast has the days from its own to the end, and the others share the rest.
    prove scored[last].days == max(0, end - start)
    adds_up_daily(history[..last], scored[..last], min(end, start), answer)
    daily.last_stands_to_the_end(history, end, answer)
  }
}
