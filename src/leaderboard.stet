// The standings over all resolved questions, or a season's. Unless the season has finished, they're
// worked out from the forecasts each time, so a corrected ruling leaves nothing out of date.
import server/backend { User }
import ../share/points { Score }
import ./access
import ./account
import ./calibration { Band, Calibration, Verdict }
import ./ledger
import ./ranking { Entrant, are_ranked, ranked }
import ./rows { Counted, FinalStanding, Finish }
import ./scoring { Scored }
import ./state { State }
import ./tallies { Tally }

pub data Standing {
  key person_id: Text,
  name: Text,
  rank: Int? = none,
  points: Int,  // In a season these are weighted, and no other figure is.
  score: Score,
  question_count: Int,
  calibration: Calibration?,
  verdict: Verdict,
}

pub Standing is Entrant {
  fn id(self) -> Str { @person_id }
  fn place(self) -> Int? { @rank }

  // The claims on `ranked` call these too, so only claims of their own would notice a slip.
  fn set_place(edit self, place: Int?) {
    claim identical(self, Standing { ..old self, rank: place })

    @rank = place
  }

  fn shown_name(self) -> Str {
    claim result == @name

    @name
  }

  fn earned(self) -> Int? {
    claim if @score.days == 0 { result is none } else { result == @points }

    if @score.days == 0 { none } else { @points }
  }
}

// `standings` has those who have a scored day, best first. `bands` are everyone's together.
pub data Leaderboard { standings: List<Standing>, bands: List<Band> }

export query current(_: User, db: State) -> Leaderboard {
  claim succeeds and every it in result.standings { has_totals(db, it) }
  claim succeeds and every person_id: Text {
    result.standings.count(it => it.person_id == person_id)
      == min(1, ledger.scored_question_count(db, person_id))
  }

  claim succeeds and are_ranked(result.standings)

  questions = access.questions(db).map(((id, question)) => Counted(id, question, 1))
  board = over(db, questions)
  prove every it in board.standings { has_totals(db, it) } by {
    ledger.all_questions_give_totals(db, questions, it.person_id)
  }

  board
}

pub fn over(db: State, questions: [Counted]) -> Leaderboard {
  proved require every it in questions { it.outcome == ledger.outcome(db, it.id) }
  claim are_standings(db, questions, result.standings)

  board_of(db, tallies.by_person(db, questions))
}

fn board_of(db: State, by_person: Map<Text, Tally>) -> Leaderboard {
  claim every it in result.standings { shows(it, by_person) } and are_ranked(result.standings)
  claim every person: Text {
    result.standings.count(it => it.person_id == person)
      == if by_person.has(person) { 1 } else { 0 }
  }

  var standings = List<Standing>(), everything = List<Scored>()
  for person_id, tally in by_person {
    invariant every it in standings { shows(it, by_person) }
    invariant every person: Text {
      standings.count(it => it.person_id == person)
        == if by_person.has(person) and not _rest.has(person) { 1 } else { 0 }
    }

    by_question = tally.by_question
    forecasts = by_question.flat_map(it => it)
    prove scoring.day_total(forecasts) == by_question.sum(it => scoring.day_total(it))
    prove scoring.error_total(forecasts) == by_question.sum(it => scoring.error_total(it))
    everything.extend(forecasts)
    standings.push(Standing {
      person_id,
      name: account.name_of(db, person_id),
      points: tally.weighted.points(),
      score: scoring.total(forecasts),
      question_count: by_question.size,
      calibration: calibration.overall(forecasts),
      verdict: calibration.judge(by_question),
    })
  }

  Leaderboard { standings: ranked(standings), bands: calibration.bands(everything) }
}

// ## Finished seasons

// What's saved as a season of these questions finishes.
pub fn finish(db: State, questions: [Counted], admin_id: Str) -> Finish {
  proved require every it in questions { it.outcome == ledger.outcome(db, it.id) }
  claim result.admin_id == admin_id and identical(result.questions, questions)
  claim is_up_to_date(db, result)

  by_person = tallies.by_person(db, questions)
  board = board_of(db, by_person)
  standings = board.standings.map(it => unnamed(it, by_person[it.person_id].weighted))
  prove identical(standings.map(final_figures), board.standings.map(figures))
  Finish { admin_id, questions, standings, bands: board.bands }
}

// A finished season's figures, under people's current names.
pub fn as_finished(db: State, saved: Finish) -> Leaderboard {
  claim has_figures_of(saved, result)

  var standings = saved.standings.map(it => named(it, account.name_of(db, it.person_id)))
  prove identical(standings.map(figures), saved.standings.map(final_figures))
  ranking.sort(edit standings)
  Leaderboard { standings, bands: saved.bands }
}

fn unnamed(standing: Standing, weighted: Score) -> FinalStanding {
  Standing { person_id, name: _, rank, points: _, score, question_count, calibration, verdict } =
    standing
  FinalStanding { person_id, rank, score, weighted, question_count, calibration, verdict }
}

fn named(saved: FinalStanding, name: Text) -> Standing {
  FinalStanding { person_id, rank, score, weighted: _, question_count, calibration, verdict } =
    saved
  Standing {
    person_id,
    name,
    rank,
    points: saved.points(),
    score,
    question_count,
    calibration,
    verdict,
  }
}

// ## What the claims go by

// Whether these are everyone with a scored day on these questions, with their figures and ranks.
pub spec fn are_standings(db: State, questions: [Counted], standings: [Standing]) -> Bool {
  every it in standings { has_sums(db, questions, it) }
    and are_ranked(standings)
    and every person_id: Text {
      standings.count(it => it.person_id == person_id)
        == min(1, questions.count(it => ledger.days(db, it.id, person_id) > 0))
    }
}

// Whether a standing has all that its person scored on these questions.
spec fn has_sums(db: State, questions: [Counted], standing: Standing) -> Bool {
  person_id = standing.person_id
  standing.question_count == questions.count(it => ledger.days(db, it.id, person_id) > 0)
    and standing.score.days == questions.sum(it => ledger.days(db, it.id, person_id))
    and standing.score.error == questions.sum(it => ledger.error(db, it.id, person_id))
    and standing.points == ledger.weighted_points(db, questions, person_id)
}

// The same for all of the questions, with no weights.
spec fn has_totals(db: State, standing: Standing) -> Bool {
  ledger.is_total(db, standing.person_id, standing.score)
    and standing.points == ranking.worth(standing.score)
    and standing.question_count == ledger.scored_question_count(db, standing.person_id)
}

spec fn shows(standing: Standing, by_person: Map<Text, Tally>) -> Bool {
  tally = by_person.get(standing.person_id) else return false
  standing.question_count == tally.by_question.size
    and standing.score.days == tally.by_question.sum(it => scoring.day_total(it))
    and standing.score.error == tally.by_question.sum(it => scoring.error_total(it))
    and standing.points == ranking.worth(tally.weighted)
}

// Whether a finish has the leaderboard that its questions give now.
pub spec fn is_up_to_date(db: State, saved: Finish) -> Bool {
  has_figures_of(saved, over(db, saved.questions)) and every it in saved.standings {
    tallies.is_weighted(db, saved.questions, it.person_id, it.weighted)
  }
}

pub spec fn has_figures_of(saved: Finish, board: Leaderboard) -> Bool {
  is_permutation(board.standings.map(figures), saved.standings.map(final_figures))
    and board.bands == saved.bands
}

// All that a standing says, apart from the name.
type Figures = (Text, Int?, Int, Score, Int, Calibration?, Verdict)

spec fn figures(it: Standing) -> Figures {
  (it.person_id, it.rank, it.points, it.score, it.question_count, it.calibration, it.verdict)
}

spec fn final_figures(it: FinalStanding) -> Figures {
  (
    it.person_id,
    it.rank,
    ranking.worth(it.weighted),
    it.score,
    it.question_count,
    it.calibration,
    it.verdict,
  )
}
