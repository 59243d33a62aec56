// What a history should score, one day at a time, as SPEC.md words it. None of this is built.
// Claims hold the real scores to it, so it mustn't call the code that works those out.
import ../share/points { Answer, Percent }
import ./rows { Forecast }

// Days are numbered as by `Date.day_number`, and no date is earlier than this.
const first_day = -(1 << 31)

// The forecast that stands at the end of a day is the last one that had been entered by then.
pub spec fn standing(history: [Forecast], day: Int) -> Percent? {
  claim (result is none) == every it in history { it.day.day_number() > day }

  last = try history.last()
  if last.day.day_number() <= day {
    last.percent
  } else {
    standing(history[..history.size - 1], day)
  }
}

pub spec fn squared_miss(percent: Percent, answer: Answer) -> Int {
  if answer is :yes { (100 - percent) * (100 - percent) } else { percent * percent }
}

// How many of the days before `known` had a forecast standing.
pub spec fn days(history: [Forecast], known: Int) -> Int {
  decreases known - first_day
  claim result >= 0 and if history.size == 0 { result == 0 }

  if known <= first_day { return 0 }
  days(history, known - 1) + if standing(history, known - 1) is none { 0 } else { 1 }
}

// The sum of the squared errors on those days.
pub spec fn error(history: [Forecast], known: Int, answer: Answer) -> Int {
  decreases known - first_day
  claim if days(history, known) == 0 { result == 0 }

  if known <= first_day { return 0 }
  error(history, known - 1, answer)
    + if standing(history, known - 1) is some(percent) { squared_miss(percent, answer) } else { 0 }
}

// Nobody gains or loses by a forecast that they enter once the outcome is known. Since `known` can
// be any day, this also says that a revision never changes what an earlier day scored.
pub proof fn hindsight_changes_nothing(
  history: [Forecast],
  late: Forecast,
  known: Int,
  answer: Answer,
) {
  require late.day.day_number() >= known
  claim days(history + [late], known) == days(history, known)
  claim error(history + [late], known, answer) == error(history, known, answer)
}

// A slip that's put right on the same day costs nothing.
pub proof fn a_replaced_forecast_is_forgotten(
  history: [Forecast],
  slip: Forecast,
  meant: Forecast,
  known: Int,
  answer: Answer,
) {
  require slip.day == meant.day
  claim days(history + [slip] + [meant], known) == days(history + [meant], known)
  claim error(history + [slip] + [meant], known, answer) == error(history + [meant], known, answer)

  last_stands_to_the_end(history + [slip] + [meant], known, answer)
  last_stands_to_the_end(history + [meant], known, answer)
  hindsight_changes_nothing(history, slip, min(known, meant.day.day_number()), answer)
}

// However often someone revises, they're scored for no more days than have passed since they began.
pub proof fn no_day_counts_twice(history: [Forecast], began: Int, known: Int) {
  require every it in history { it.day.day_number() >= began }
  decreases known - first_day
  claim days(history, known) <= max(0, known - began)

  if known > first_day { no_day_counts_twice(history, began, known - 1) }
}

// The last forecast is scored on every day from its own, and has no part in the days before that.
pub proof fn last_stands_to_the_end(history: [Forecast], known: Int, answer: Answer) {
  require history.size > 0
  decreases known - first_day

  spec last = history[history.size - 1]
  spec earlier = history[..history.size - 1]
  spec start = min(known, last.day.day_number())
  claim days(history, known) == days(earlier, start) + (known - start)
  claim error(history, known, answer)
    == error(earlier, start, answer) + (known - start) * squared_miss(last.percent, answer)

  if known > first_day { last_stands_to_the_end(history, known - 1, answer) }
}
