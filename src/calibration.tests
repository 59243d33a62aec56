import ../share/points { Answer, Percent }

fn stood(percent: Percent, days: Int, answer: Answer) -> Scored { Scored { percent, days, answer } }

test "confidence is in either side, and is weighted by days" {
  forecasts = [stood(20, 2, :no), stood(60, 1, :no), stood(50, 9, :no), stood(100, 0, :no)]
  expect overall(forecasts) == Calibration { days: 3, confidence: 73, right: 67 }
  expect overall(forecasts[2..]) is none
  expect bands(forecasts).map(it => (it.low, it.calibration.right)) == [(60, 0), (80, 100)]
}

test "each forecast that takes a side is in exactly one band" {
  percent = Percent(each(0..=100))
  expect bands([stood(percent, 1, :yes)]).size == if percent == 50 { 0 } else { 1 }
}

// Judges someone who was right on seven days of ten.
fn judged_at(percent: Percent) -> Verdict {
  judge([[stood(percent, 4, :yes)], [stood(percent, 3, :yes)], [stood(percent, 3, :no)]])
}

expect judged_at(59) is :could_be_luck and judged_at(60) is :justified
expect judged_at(80) is :justified and judged_at(81) is :could_be_luck

test "nobody is judged until they've taken a side on three scored questions" {
  wrong = stood(99, 5, :no)
  expect judge([[wrong, wrong], [wrong], [stood(50, 5, :no)], [stood(99, 0, :no)]]) is :too_early
}

// Judges someone who said the same on several questions, each of which was scored for one day.
fn judged_on(percent: Percent, yeses: Size, noes: Size) -> Verdict {
  judge(List.filled_by(yeses + noes, i => [stood(percent, 1, if i < yeses { :yes } else { :no })]))
}

test judged_on {
  80, 3, 0     => :could_be_luck
  80, 2, 1     => :could_be_luck
  80, 1, 2     => :overconfident
  80, 16, 0    => :could_be_luck
  80, 17, 0    => :too_modest
  20, 0, 17    => :too_modest
  100, 2, 1    => :overconfident
  80, 4, 1     => :justified
  100, 0, 2    => :too_early
  59, 700, 300 => :too_modest
  60, 700, 300 => :justified
  80, 700, 300 => :justified
  81, 700, 300 => :overconfident
}

test "one long question says less than equal ones, and days at 50% say nothing" {
  (lengths, verdict) = each(
    ([4, 4, 4], Verdict.overconfident),
    ([10, 1, 1], Verdict.could_be_luck),
    ([1 << 30, 1 << 30, 1 << 30], Verdict.overconfident),
  )
  idle_days = each(0, 30)
  expect judge(lengths.map(days => [stood(60, days, :no), stood(50, idle_days, :no)])) == verdict
}

test "revising every day doesn't make one question count as several" {
  expect judge([10, 1, 1].map(days => List.filled(days, stood(60, 1, :no)))) is :could_be_luck
}

test "someone whose confidence is exactly right is seldom told that it isn't" {
  for percent in 51..=100 {
    // The chance of each number of yeses, on the questions so far.
    var chances: List<F64> = [1.0]
    yes = F64(percent) / 100.0
    for count in 1..=30 {
      chances = List.filled_by(count + 1, yeses => {
        (chances.get(yeses - 1) else 0.0) * yes + (chances.get(yeses) else 0.0) * (1.0 - yes)
      })

      var wronged = 0.0
      for yeses, chance in chances {
        if judged_on(percent, yeses, count - yeses) is :overconfident | :too_modest {
          wronged += chance
        }
      }

      expect wronged < 0.2
    }
  }
}
