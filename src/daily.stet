// What a history should score, one day at a time, as SPEC.md words it. None of this is built.
// Claims hold the real scores to it, so it mustn't call the code that works those out.
import ../share/points { Answer, Percent }
import ./rows { Forecast }

// Days are numbered as by `Date.day_number`, and no date is earlier than this.
const first_day = -(1 << 31)

// The forecast that stands at the end of a day is the last one that had been entered by then.
spec fn standing(history: [Forecast], day: Int) -> Percent? {
  last = try history.last()
  if last.day.day_number() <= day {
    last.percent
  } else {
    standing(history[..history.size - 1], day)
  }
}

pub spec fn squared_miss(percent: Percent, answer: Answer) -> Int {
  if answer is :yes { (100 - percent) * (100 - percent) } else { percent * percent }
}

// How many of the days before `known` had a forecast standing.
pub spec fn days(history: [Forecast], known: Int) -> Int {
  decreases known - first_day
  claim result >= 0 and if history.size == 0 { result == 0 }

  if known <= first_day { return 0 }
  days(history, known - 1) + if standing(history, known - 1) is none { 0 } else { 1 }
}

// The sum of the squared errors on those days.
pub spec fn error(history: [Forecast], known: Int, answer: Answer) -> Int {
  decreases known - first_day
  claim if days(history, known) == 0 { result == 0 }

  if known <= first_day { return 0 }
  error(history, known - 1, answer)
    + if standing(history, known - 1) is some(percent) { squared_miss(percent, answer) } else { 0 }
}

pub proof fn last_stands_to_the_end(history: [Forecast], known: Int, answer: Answer) {
  require history.size > 0
  decreases known - first_day

  spec last = history[history.size - 1]
  spec earlier = history[..history.size - 1]
  spec start = min(known, last.day.day_number())
  claim days(history, known) == days(earlier, start) + (known - start)
  claim error(history, known, answer)
    == error(earlier, start, answer) + (known - start) * squared_miss(last.percent, answer)

  if known > first_day { last_stands_to_the_end(history, known - 1, answer) }
}
