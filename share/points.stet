// What a forecast is worth. The page uses this too, to show what's at stake before one is saved.
// Everything is a whole number, so totals and ties are exact: a squared error is in
// ten-thousandths, and points are in hundredths.

pub type Percent = Int where 0 <= it <= 100, "Enter a whole number from 0 to 100."
pub type Answer = yes | no

// The error of saying 50%, whatever happens.
const coin_toss_error = 2_500

pub fn squared_error(percent: Percent, answer: Answer) -> Int {
  claim if answer is :yes { result == (100 - percent) * (100 - percent) }
  claim if answer is :no { result == percent * percent }

  miss = percent - if answer is :yes { 100 } else { 0 }
  miss * miss
}

pub fn points_per_day(percent: Percent, answer: Answer) -> Int {
  Score { days: 1, error: squared_error(percent, answer) }.points()
}

// `error` is the sum of the squared errors on all of the scored days.
pub data Score { days: Int = 0, error: Int = 0 }

pub fn Score.points(self) -> Int {
  claim result == 2_500 * @days - @error

  @days * coin_toss_error - @error
}

// Counts every day `weight` times, which multiplies the points by that.
pub fn Score.times(self, weight: Int) -> Score {
  Score { days: weight * @days, error: weight * @error }
}

// This is the Brier score, rounded to thousandths. It's none if no day was scored.
pub fn Score.average_error(self) -> Int? {
  if @days > 0 { (@error + 5 * @days) / (10 * @days) } else { none }
}

pub fn total(scores: [Score]) -> Score {
  Score { days: scores.sum(score => score.days), error: scores.sum(score => score.error) }
}

spec fn expected_points(believed: Percent, entered: Percent) -> Int {
  believed * points_per_day(entered, :yes) + (100 - believed) * points_per_day(entered, :no)
}

// Nobody can expect to gain by hedging or by exaggerating.
pub proof fn honesty_pays(believed: Percent, entered: Percent) {
  claim entered == believed
    or expected_points(believed, entered) < expected_points(believed, believed)
}

expect points_per_day(50, :yes) == 0 and points_per_day(50, :no) == 0
expect points_per_day(100, :yes) == 2_500 and points_per_day(100, :no) == -7_500
expect Score { days: 3, error: 2_000 }.average_error() == 67
expect Score {}.average_error() is none
