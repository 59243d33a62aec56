// A season that several tests start from.
import server/scenarios { TestClient }
import ./helpers { forecast, invited, joined, posted, posted_in, resolve, skip_days, started }

pub data Spring {
  id: Text,
  a: Text,
  b: Text,
  c: Text,
  mo: TestClient,
  ann: TestClient,
  bo: TestClient,
}

// Plays up to March 11, and leaves A open.
//
//       Season   Weight   Outcome             Ann           Bo
//   A   Spring   1        yes, in ten days    80%: 10 × 21  60%: 10 × 9
//   B   Spring   5        no, in two days     60%: 2 × -11  20%: 2 × 21
//   C   none              yes, in four days   90%: 4 × 24
pub fn spring_with_a_open() -> Spring {
  ((mo, _), ann, bo) = (invited("mo", :moderator), joined("ann"), joined("bo"))
  id = started(mo, "Spring")
  (a, b, c) = (posted_in(mo, id, 1, "A"), posted_in(mo, id, 5, "B"), posted(mo, "C"))
  for (question, percent) in [(a, 80), (b, 60), (c, 90)] { forecast(ann, question, percent) }
  for (question, percent) in [(a, 60), (b, 20)] { forecast(bo, question, percent) }
  skip_days(10)
  resolve(mo, b, :no, 3)
  resolve(mo, c, :yes, 5)
  Spring { id, a, b, c, mo, ann, bo }
}

pub fn resolved_spring() -> Spring {
  spring = spring_with_a_open()
  resolve(spring.mo, spring.a, :yes, 11)
  spring
}
