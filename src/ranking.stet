// Ranks people and puts them in order, on one question or on a leaderboard.
import extra/text_order
import ../share/points { Score }

// One person's row in a list that's ranked.
pub trait Entrant: Copy + Owned {
  id(self) -> Str
  shown_name(self) -> Str
  earned(self) -> Int?  // the points that they're ranked by, or none if they have no scored day
  place(self) -> Int?
  set_place(edit self, place: Int?)
}

// Gives each of them a rank, and puts the best first.
pub fn ranked<T: Entrant>(take entrants: List<T>) -> List<T> {
  claim is_permutation(result.map(it => unranked(it)), (old entrants).map(it => unranked(it)))
  claim every id: Text {
    result.count(it => it.id() == id) == (old entrants).count(it => it.id() == id)
  }

  claim are_ranked(result)

  everyone = entrants.map(it => it.earned())
  for edit it in entrants { it.set_place(rank(it.earned(), everyone)) }
  prove identical(entrants.map(it => unranked(it)), (old entrants).map(it => unranked(it)))
  prove identical(entrants.map(it => it.earned()), everyone)
  prove every it in entrants { it.place() != Int.max_value() }
  prove every it in entrants { it.place() == due_rank(it.earned(), everyone) }
  sort(edit entrants)
  prove is_permutation(entrants.map(it => it.earned()), everyone)
  entrants
}

// People with equal points share a rank, and someone with no scored day has none.
fn rank(earned: Int?, everyone: [Int?]) -> Int? {
  claim result == due_rank(earned, everyone)

  own = try earned
  1 + everyone.count(it => it is some(other) and other > own)
}

// The best come first, and the unranked last. Names break ties.
pub fn sort<T: Entrant>(edit entrants: List<T>) {
  entrants.sort_by(it => order(it.place(), it.shown_name()))
  prove every i in 1..entrants.size {
    order(entrants[i - 1].place(), entrants[i - 1].shown_name())
      <= order(entrants[i].place(), entrants[i].shown_name())
  }
}

fn order(place: Int?, name: Str) -> (Int, Text) {
  claim result.0 == (place else Int.max_value()) and result.1 == text_order.sort_key(name)

  (place else Int.max_value(), text_order.sort_key(name))
}

test "ties share a rank, and sitting out doesn't beat a bad score" {
  everyone: List<Int?> = [5_000, 2_500, 2_500, none, -6_500]
  expect everyone.map(it => rank(it, everyone)) == [1, 2, 2, none, 4]
}

// ## What the claims go by

pub spec fn worth(score: Score) -> Int { 2_500 * score.days - score.error }

pub spec fn are_ranked<T: Entrant>(entrants: [T]) -> Bool {
  everyone = entrants.map(it => it.earned())
  every it in entrants { it.place() == due_rank(it.earned(), everyone) }
    and every i in 1..entrants.size { may_precede(entrants[i - 1], entrants[i]) }
}

spec fn due_rank(earned: Int?, everyone: [Int?]) -> Int? {
  own = try earned
  1 + everyone.count(it => it is some(other) and other > own)
}

spec fn may_precede<T: Entrant>(above: T, below: T) -> Bool {
  if above.place() == below.place() {
    return text_order.sort_key(above.shown_name()) <= text_order.sort_key(below.shown_name())
  }

  high = above.place() else return false
  low = below.place() else return true
  high < low
}

spec fn unranked<T: Entrant>(entrant: T) -> T {
  var cleared = entrant
  cleared.set_place(none)
  cleared
}

// Nobody is ranked level with or behind someone who has fewer points.
pub proof fn more_points_rank_higher(better: Int, worse: Int, everyone: [Int?]) {
  require everyone.has(better), better > worse
  claim due_rank(better, everyone) is some(high)
    and due_rank(worse, everyone) is some(low)
    and high < low
}
