// The standings over all resolved questions, or a season's. Unless the season has finished, they're
// worked out from the forecasts each time, so a corrected ruling leaves nothing out of date.
import server/backend { User }
import ../share/points { Score }
import ./access
import ./account
import ./calibration { Band, Calibration, Verdict }
import ./ledger
import ./ranking { Entrant, are_ranked, ranked }
import ./rows { Counted, FinalStanding, Finish }
import ./scoring { Scored }
import ./state { State }
import ./tallies

pub data Standing {
  key person_id: Text,
  name: Text,
  rank: Int? = none,
  score: Score,
  weighted: Score,  // Points and ranks go by this, and every other figure by `score`.
  question_count: Int,
  calibration: Calibration?,
  verdict: Verdict,
}

pub Standing is Entrant {
  fn id(self) -> Str { @person_id }
  fn place(self) -> Int? { @rank }
  fn set_place(edit self, place: Int?) { @rank = place }

  // `are_ranked` goes by these two as well, so only claims of their own would notice a slip.
  fn shown_name(self) -> Str {
    claim result == @name

    @name
  }

  fn earned(self) -> Int? {
    claim if @score.days == 0 { result is none } else { result == ranking.worth(@weighted) }

    if @score.days == 0 { none } else { @weighted.points() }
  }
}

pub fn Standing.unnamed(self) -> FinalStanding {
  Standing { person_id, name: _, rank, score, weighted, question_count, calibration, verdict } =
    self
  FinalStanding { person_id, rank, score, weighted, question_count, calibration, verdict }
}

fn named(standing: FinalStanding, name: Text) -> Standing {
  FinalStanding { person_id, rank, score, weighted, question_count, calibration, verdict } =
    standing
  Standing { person_id, name, rank, score, weighted, question_count, calibration, verdict }
}

// `standings` has those who have a scored day, best first. `bands` are everyone's together.
pub data Leaderboard { standings: List<Standing>, bands: List<Band> }

export query current(_: User, db: State) -> Leaderboard {
  claim succeeds and every it in result.standings { has_totals(db, it) }
  claim succeeds and every person_id: Text {
    result.standings.count(it => it.person_id == person_id)
      == min(1, ledger.scored_question_count(db, person_id))
  }

  claim succeeds and are_ranked(result.standings)

  questions = access.questions(db).map(((id, question)) => Counted(id, question, 1))
  board = over(db, questions)
  prove every it in board.standings { has_totals(db, it) } by {
    ledger.all_questions_give_totals(db, questions, it.person_id)
  }

  board
}

pub fn over(db: State, questions: [Counted]) -> Leaderboard {
  proved require every it in questions { it.outcome == ledger.outcome(db, it.id) }
  claim are_standings(db, questions, result.standings)

  by_person = tallies.by_person(db, questions)
  var standings = List<Standing>(), everything = List<Scored>()
  for person_id, tally in by_person {
    invariant every it in standings { has_sums(db, questions, it) }
    invariant every person: Text {
      standings.count(it => it.person_id == person)
        == if by_person.has(person) and not _rest.has(person) { 1 } else { 0 }
    }

    by_question = tally.by_question
    forecasts = by_question.flat_map(it => it)
    prove tallies.adds_up(db, questions, person_id, tally)
    prove scoring.day_total(forecasts) == by_question.sum(it => scoring.day_total(it))
    prove scoring.error_total(forecasts) == by_question.sum(it => scoring.error_total(it))
    proof tallies.weighs_points(db, questions, person_id)
    everything.extend(forecasts)
    standings.push(Standing {
      person_id,
      name: account.name_of(db, person_id),
      score: scoring.total(forecasts),
      weighted: tally.weighted,
      question_count: by_question.size,
      calibration: calibration.overall(forecasts),
      verdict: calibration.judge(by_question),
    })
  }

  Leaderboard { standings: ranked(standings), bands: calibration.bands(everything) }
}

// A finished season's figures, under people's current names.
pub fn as_finished(db: State, finish: Finish) -> Leaderboard {
  claim has_figures_of(finish, result)

  var standings = finish.standings.map(it => named(it, account.name_of(db, it.person_id)))
  prove identical(standings.map(it => it.unnamed()), finish.standings)
  ranking.sort(edit standings)
  Leaderboard { standings, bands: finish.bands }
}

pub spec fn has_figures_of(finish: Finish, board: Leaderboard) -> Bool {
  is_permutation(board.standings.map(it => it.unnamed()), finish.standings)
    and board.bands == finish.bands
}

spec fn has_totals(db: State, standing: Standing) -> Bool {
  ledger.is_total(db, standing.person_id, standing.score)
    and standing.weighted == standing.score
    and standing.question_count == ledger.scored_question_count(db, standing.person_id)
}

// Whether these are everyone with a scored day on these questions, with their figures and ranks.
pub spec fn are_standings(db: State, questions: [Counted], standings: [Standing]) -> Bool {
  every it in standings { has_sums(db, questions, it) }
    and are_ranked(standings)
    and every person_id: Text {
      standings.count(it => it.person_id == person_id)
        == min(1, questions.count(it => ledger.days(db, it.id, person_id) > 0))
    }
}

// Whether a standing has all that its person scored on these questions.
spec fn has_sums(db: State, questions: [Counted], standing: Standing) -> Bool {
  person_id = standing.person_id
  standing.question_count == questions.count(it => ledger.days(db, it.id, person_id) > 0)
    and standing.score.days == questions.sum(it => ledger.days(db, it.id, person_id))
    and standing.score.error == questions.sum(it => ledger.error(db, it.id, person_id))
    and tallies.is_weighted(db, questions, person_id, standing.weighted)
    and ranking.worth(standing.weighted) == ledger.weighted_points(db, questions, person_id)
}
