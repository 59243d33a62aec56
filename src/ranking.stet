// Puts scores in order, for one question or for the whole tournament.
import extra/text_order
import ../share/points { Score }

// People with equal points share a rank, and someone with no scored day has none.
pub fn rank(score: Score, everyone: [Score]) -> Int? {
  if score.days == 0 { return none }
  1 + everyone.count(other => other.days > 0 and other.points() > score.points())
}

// The best come first, and the unranked last. Names break ties.
pub fn order(place: Int?, name: Str) -> (Int, Text) {
  (place else Int.max_value(), text_order.sort_key(name))
}

test "ties share a rank, and sitting out doesn't beat a bad score" {
  scores =
    [(2, 0), (1, 0), (2, 2_500), (0, 0), (1, 9_000)].map(((days, error)) => Score { days, error })
  expect scores.map(score => rank(score, scores)) == [1, 2, 2, none, 4]
}
