// Puts scores in order, for one question or for the whole tournament.
import extra/text_order
import ../share/points { Score }

// People with equal points share a rank, and someone with no scored day has none.
pub fn rank(score: Score, everyone: [Score]) -> Int? {
  claim result == due_rank(score, everyone)

  if score.days == 0 { return none }
  1 + everyone.count(other => other.days > 0 and other.points() > score.points())
}

// The best come first, and the unranked last. Names break ties.
pub fn order(place: Int?, name: Str) -> (Int, Text) {
  claim result.0 == (place else Int.max_value()) and result.1 == text_order.sort_key(name)

  (place else Int.max_value(), text_order.sort_key(name))
}

pub spec fn worth(score: Score) -> Int { 2_500 * score.days - score.error }

pub spec fn due_rank(score: Score, everyone: [Score]) -> Int? {
  if score.days == 0 { return none }
  1 + everyone.count(other => other.days > 0 and worth(other) > worth(score))
}

// Whether someone with the first rank and name may be listed above someone with the second.
pub spec fn may_precede(above: Int?, above_name: Str, below: Int?, below_name: Str) -> Bool {
  if above == below {
    return text_order.sort_key(above_name) <= text_order.sort_key(below_name)
  }

  high = above else return false
  low = below else return true
  high < low
}

// Nobody is ranked level with or behind someone who has fewer points.
pub proof fn more_points_rank_higher(better: Score, worse: Score, everyone: [Score]) {
  require everyone.has(better), better.days > 0, worse.days > 0, worth(better) > worth(worse)
  claim due_rank(better, everyone) is some(high)
    and due_rank(worse, everyone) is some(low)
    and high < low
}

test "ties share a rank, and sitting out doesn't beat a bad score" {
  scores =
    [(2, 0), (1, 0), (2, 2_500), (0, 0), (1, 9_000)].map(((days, error)) => Score { days, error })
  expect scores.map(score => rank(score, scores)) == [1, 2, 2, none, 4]
}
