// Compares how sure people were with how often they were right. A forecast counts once for each day
// that it was scored, and one of 50% is left out, since it takes no side.
import ./scoring { Scored }

// `confidence` is the average percentage given to the likelier side, and `right` is the percentage
// of `days` on which that side went on to win.
pub data Calibration { days: Int, confidence: Int, right: Int }

// The forecasts whose confidence was from `low` to `high`.
pub data Band { key low: Int, high: Int, calibration: Calibration }

pub type Verdict = justified | too_modest | overconfident | could_be_luck | too_early | uneven

const band_limits = [(51, 59), (60, 69), (70, 79), (80, 89), (90, 100)]
const questions_to_judge = 3
const justified_gap = 10

fn confidence(forecast: Scored) -> Int { max(forecast.percent, 100 - forecast.percent) }

fn was_right(forecast: Scored) -> Bool { (forecast.percent > 50) == (forecast.answer is :yes) }

// Returns none if no forecast took a side on a scored day.
pub fn overall(forecasts: [Scored]) -> Calibration? {
  claim (result?.days else 0) == counted_days(forecasts) and result?.days != 0

  sided = forecasts.filter(it => it.percent != 50)
  days = sided.sum(it => it.days)
  if days == 0 { return none }
  Calibration {
    days,
    confidence: rounded(sided.sum(it => it.days * confidence(it)), days),
    right: rounded(100 * sided.filter(was_right).sum(it => it.days), days),
  }
}

fn rounded(total: Int, days: Int) -> Int { (total + days / 2) / days }

// Leaves out the bands that are empty.
pub fn bands(forecasts: [Scored]) -> List<Band> {
  band_limits.filter_map(((low, high)) => {
    overall(within(forecasts, low, high)).map(calibration => Band { low, high, calibration })
  })
}

fn within(forecasts: [Scored], low: Int, high: Int) -> List<Scored> {
  forecasts.filter(it => low <= confidence(it) <= high)
}

// Someone gets the verdict on their averages, unless their bands show that they're uneven.
pub fn judge(by_question: [List<Scored>]) -> Verdict {
  spec on_average = judge_average(by_question)
  claim result
    == if on_average is :justified and has_opposite_bands(by_question) {
      :uneven
    } else {
      on_average
    }

  // Nobody is called justified because their opposite mistakes cancel out.
  claim if result is :justified { not has_opposite_bands(by_question) }

  verdict = judge_average(by_question)
  if verdict is not :justified { return verdict }

  by_band = band_limits.map(((low, high)) => judge_band(by_question, low, high))
  if by_band.has(:overconfident) and by_band.has(:too_modest) { :uneven } else { :justified }
}

fn judge_band(by_question: [List<Scored>], low: Int, high: Int) -> Verdict {
  claim (result is :overconfident) == (telling_gap_within(by_question, low, high) > 0)
  claim (result is :too_modest) == (telling_gap_within(by_question, low, high) < 0)

  judge_average(by_question.map(it => within(it, low, high)))
}

// This goes by the rounded figures, so that it agrees with those that are shown.
fn judge_average(by_question: [List<Scored>]) -> Verdict {
  claim (result is :overconfident) == (telling_gap(by_question) > 0)
  claim (result is :too_modest) == (telling_gap(by_question) < 0)

  all = overall(by_question.flat_map(it => it)) else return :too_early
  if by_question.count(it => overall(it) is not none) < questions_to_judge { return :too_early }

  gap = all.confidence - all.right
  if gap.abs() <= justified_gap {
    :justified
  } else if not is_beyond_luck(all, by_question) {
    :could_be_luck
  } else if gap > 0 {
    :overconfident
  } else {
    :too_modest
  }
}

// Whether the gap is over about two standard errors. A question's days all share one outcome, so
// one long question says less than several short ones.
fn is_beyond_luck(all: Calibration, by_question: [List<Scored>]) -> Bool {
  squares = by_question.sum(it => squared(overall(it)?.days else 0))
  prove squares == by_question.sum(it => counted_days(it) * counted_days(it))
  variance = all.confidence * (100 - all.confidence)
  squared(all.confidence - all.right) * squared(all.days) > 4 * variance * squares
}

fn squared(number: Int) -> i128 { i128(number) * number }

spec fn counted_days(forecasts: [Scored]) -> Int {
  forecasts.filter(it => it.percent != 50).sum(it => it.days)
}

// How much surer than right these forecasts were. It's 0 unless three questions count, and the gap
// is both above 10 and above two standard errors.
spec fn telling_gap(by_question: [List<Scored>]) -> Int {
  forecasts = by_question.flat_map(it => it)
  if forecasts.size > Size.max_items() { return 0 }  // No list in memory is that long.
  shown = overall(forecasts) else return 0
  gap = shown.confidence - shown.right
  squares = by_question.sum(it => counted_days(it) * counted_days(it))
  is_telling = by_question.count(it => counted_days(it) != 0) >= 3
    and (gap > 10 or gap < -10)
    and gap * gap * shown.days * shown.days
      > 4 * shown.confidence * (100 - shown.confidence) * squares
  if is_telling { gap } else { 0 }
}

// Whether one band of confidence is overconfident, and another is too modest.
spec fn has_opposite_bands(by_question: [List<Scored>]) -> Bool {
  gaps = [
    telling_gap_within(by_question, 51, 59),
    telling_gap_within(by_question, 60, 69),
    telling_gap_within(by_question, 70, 79),
    telling_gap_within(by_question, 80, 89),
    telling_gap_within(by_question, 90, 100),
  ]
  gaps.any(it => it > 0) and gaps.any(it => it < 0)
}

spec fn telling_gap_within(by_question: [List<Scored>], low: Int, high: Int) -> Int {
  telling_gap(
    by_question.map(all => all.filter(it => low <= max(it.percent, 100 - it.percent) <= high))
  )
}
