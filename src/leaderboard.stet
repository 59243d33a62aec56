// The standings over all resolved questions, or a season's. Unless the season has finished, they're
// worked out from the forecasts each time, so a corrected ruling leaves nothing out of date.
import calls
import server/backend { User }
import ../share/points { Score }
import ./access
import ./account
import ./calibration { Band, Calibration, Verdict }
import ./ledger
import ./ranking { Entrant, are_ranked, ranked }
import ./rows { Counted, FinalStanding, Finish, Outcome }
import ./scoring { Scored }
import ./state { State }

pub data Standing {
  key person_id: Text,
  name: Text,
  rank: Int? = none,
  score: Score,
  weighted: Score,  // Points and ranks go by this, and every other figure by `score`.
  question_count: Int,
  calibration: Calibration?,
  verdict: Verdict,
}

pub Standing is Entrant {
  fn id(self) -> Str { @person_id }
  fn place(self) -> Int? { @rank }
  fn set_place(edit self, place: Int?) { @rank = place }

  // `are_ranked` goes by these two as well, so only claims of their own would notice a slip.
  fn shown_name(self) -> Str {
    claim result == @name

    @name
  }

  fn earned(self) -> Int? {
    claim if @score.days == 0 { result is none } else { result == ranking.worth(@weighted) }

    if @score.days == 0 { none } else { @weighted.points() }
  }
}

pub fn Standing.unnamed(self) -> FinalStanding {
  Standing { person_id, name: _, rank, score, weighted, question_count, calibration, verdict } =
    self
  FinalStanding { person_id, rank, score, weighted, question_count, calibration, verdict }
}

fn named(standing: FinalStanding, name: Text) -> Standing {
  FinalStanding { person_id, rank, score, weighted, question_count, calibration, verdict } =
    standing
  Standing { person_id, name, rank, score, weighted, question_count, calibration, verdict }
}

// `standings` has those who have a scored day, best first. `bands` are everyone's together.
pub data Leaderboard { standings: List<Standing>, bands: List<Band> }

export query current(_: User, db: State) -> Leaderboard {
  claim succeeds and every it in result.standings { has_totals(db, it) }
  claim succeeds and every person_id: Text {
    result.standings.count(it => it.person_id == person_id)
      == min(1, ledger.scored_question_count(db, person_id))
  }

  claim succeeds and are_ranked(result.standings)

  questions = access.questions(db).map(((id, question)) => Counted(id, question, 1))
  board = over(db, questions)
  prove every it in board.standings { has_totals(db, it) } by { sums_are_totals(db, questions, it) }
  board
}

proof fn sums_are_totals(db: State, questions: [Counted], standing: Standing) {
  require identical(questions.map(it => it.id), db.questions.entries().reversed().map(it => it.0))
  require every it in questions { it.weight == 1 }
  require has_sums(db, questions, standing)
  claim has_totals(db, standing)

  (ids, person_id) = (questions.map(it => it.id), standing.person_id)
  prove standing.score.days == ids.sum(id => ledger.days(db, id, person_id))
  prove standing.score.error == ids.sum(id => ledger.error(db, id, person_id))
  prove standing.question_count == ids.count(id => ledger.days(db, id, person_id) > 0)
  posted = db.questions.entries().reversed()
  prove standing.score.days == posted.sum(it => ledger.days(db, it.0, person_id))
  prove standing.score.error == posted.sum(it => ledger.error(db, it.0, person_id))
  prove standing.question_count == posted.count(it => ledger.days(db, it.0, person_id) > 0)
}

// Weighting the days and the errors comes to the same as weighting the points.
proof fn weighs_points(db: State, questions: [Counted], person_id: Str) {
  claim ledger.weighted_points(db, questions, person_id)
    == 2_500 * questions.sum(it => it.weight * ledger.days(db, it.id, person_id))
      - questions.sum(it => it.weight * ledger.error(db, it.id, person_id))

  if questions.size > 0 {
    weighs_points(db, questions[..questions.size - 1], person_id)
  }
}

pub fn over(db: State, questions: [Counted]) -> Leaderboard {
  proved require every it in questions { it.outcome == ledger.outcome(db, it.id) }
  claim are_standings(db, questions, result.standings)

  by_person = scored_by_person(db, questions)
  var standings = List<Standing>(), everything = List<Scored>()
  for person_id, tally in by_person {
    invariant every it in standings { has_sums(db, questions, it) }
    invariant every person: Text {
      standings.count(it => it.person_id == person)
        == if by_person.has(person) and not _rest.has(person) { 1 } else { 0 }
    }

    by_question = tally.by_question
    forecasts = by_question.flat_map(it => it)
    prove adds_up(db, questions, person_id, tally)
    prove scoring.day_total(forecasts) == by_question.sum(it => scoring.day_total(it))
    prove scoring.error_total(forecasts) == by_question.sum(it => scoring.error_total(it))
    proof weighs_points(db, questions, person_id)
    everything.extend(forecasts)
    standings.push(Standing {
      person_id,
      name: account.name_of(db, person_id),
      score: scoring.total(forecasts),
      weighted: tally.weighted,
      question_count: by_question.size,
      calibration: calibration.overall(forecasts),
      verdict: calibration.judge(by_question),
    })
  }

  Leaderboard { standings: ranked(standings), bands: calibration.bands(everything) }
}

// A finished season's figures, under people's current names.
pub fn as_finished(db: State, finish: Finish) -> Leaderboard {
  claim has_figures_of(finish, result)

  var standings = finish.standings.map(it => named(it, account.name_of(db, it.person_id)))
  prove identical(standings.map(it => it.unnamed()), finish.standings)
  ranking.sort(edit standings)
  Leaderboard { standings, bands: finish.bands }
}

pub spec fn has_figures_of(finish: Finish, board: Leaderboard) -> Bool {
  is_permutation(board.standings.map(it => it.unnamed()), finish.standings)
    and board.bands == finish.bands
}

spec fn has_totals(db: State, standing: Standing) -> Bool {
  ledger.is_total(db, standing.person_id, standing.score)
    and standing.weighted == standing.score
    and standing.question_count == ledger.scored_question_count(db, standing.person_id)
}

// Whether these are everyone with a scored day on these questions, with their figures and ranks.
pub spec fn are_standings(db: State, questions: [Counted], standings: [Standing]) -> Bool {
  every it in standings { has_sums(db, questions, it) }
    and are_ranked(standings)
    and every person_id: Text {
      standings.count(it => it.person_id == person_id)
        == min(1, questions.count(it => ledger.days(db, it.id, person_id) > 0))
    }
}

// Whether a standing has all that its person scored on these questions.
spec fn has_sums(db: State, questions: [Counted], standing: Standing) -> Bool {
  person_id = standing.person_id
  standing.question_count == questions.count(it => ledger.days(db, it.id, person_id) > 0)
    and standing.score.days == questions.sum(it => ledger.days(db, it.id, person_id))
    and standing.score.error == questions.sum(it => ledger.error(db, it.id, person_id))
    and is_weighted(db, questions, person_id, standing.weighted)
    and ranking.worth(standing.weighted) == ledger.weighted_points(db, questions, person_id)
}

spec fn is_weighted(db: State, questions: [Counted], person_id: Str, score: Score) -> Bool {
  score.days == questions.sum(it => it.weight * ledger.days(db, it.id, person_id))
    and score.error == questions.sum(it => it.weight * ledger.error(db, it.id, person_id))
}

// What one person has scored. It has a list for each question on which they have a scored day.
data Tally { by_question: List<List<Scored>> = [], weighted: Score = Score {} }

fn scored_by_person(db: State, questions: [Counted]) -> Map<Text, Tally> {
  proved require every it in questions { it.outcome == ledger.outcome(db, it.id) }
  claim every person_id: Text {
    adds_up(db, questions, person_id, result.get(person_id) else Tally {})
  }

  claim every _, tally in result { tally.by_question.size > 0 }

  var by_person = Map<Text, Tally>()
  for done, question in questions {
    invariant every person: Text {
      adds_up(db, questions[..done], person, by_person.get(person) else Tally {})
    }

    add_question(edit by_person, db, question)
  }

  by_person
}

fn add_question(edit by_person: Map<Text, Tally>, db: State, question: Counted) {
  proved require question.outcome == ledger.outcome(db, question.id)
  claim every person: Text {
    gains_question(
      db,
      question,
      person,
      (old by_person).get(person) else Tally {},
      by_person.get(person) else Tally {},
    )
  }

  claim if every _, it in old by_person { it.by_question.size > 0 } {
    every _, it in by_person { it.by_question.size > 0 }
  }

  outcome = question.outcome else return
  histories = access.revealed_histories(db, question.id)
  for person_id, history in histories {
    invariant every person: Text {
      if _rest.has(person) {
        identical(by_person.get(person), (old by_person).get(person))
      } else {
        gains_question(
          db,
          question,
          person,
          (old by_person).get(person) else Tally {},
          by_person.get(person) else Tally {},
        )
      }
    }

    scored = scoring.score_each(history, outcome)
    score = scoring.total(scored)
    prove ledger.is_score(db, question.id, person_id, score)
    if score.days == 0 { continue }
    edit tally = by_person.get_or_insert(person_id, Tally {})
    tally.by_question.push(scored)
    tally.weighted = points.total([tally.weighted, score.times(question.weight)])
  }
}

// Whether the person's totals have grown by just what they scored on this question.
spec fn gains_question(
  db: State,
  question: Counted,
  person_id: Str,
  before: Tally,
  after: Tally,
) -> Bool {
  (days, error) =
    (ledger.days(db, question.id, person_id), ledger.error(db, question.id, person_id))
  after.by_question.size == before.by_question.size + min(1, days)
    and after.by_question.sum(it => scoring.day_total(it))
      == before.by_question.sum(it => scoring.day_total(it)) + days
    and after.by_question.sum(it => scoring.error_total(it))
      == before.by_question.sum(it => scoring.error_total(it)) + error
    and after.weighted.days == before.weighted.days + question.weight * days
    and after.weighted.error == before.weighted.error + question.weight * error
}

// Whether `tally` has all that the person scored on these questions.
spec fn adds_up(db: State, questions: [Counted], person_id: Str, tally: Tally) -> Bool {
  tally.by_question.size == questions.count(it => ledger.days(db, it.id, person_id) > 0)
    and tally.by_question.sum(it => scoring.day_total(it))
      == questions.sum(it => ledger.days(db, it.id, person_id))
    and tally.by_question.sum(it => scoring.error_total(it))
      == questions.sum(it => ledger.error(db, it.id, person_id))
    and is_weighted(db, questions, person_id, tally.weighted)
}

pub data ScoredQuestion { key id: Text, title: Text, outcome: Outcome, score: Score }
pub data TrackRecord { name: Text, questions: List<ScoredQuestion>, bands: List<Band> }

export query track_record(_: User, db: State, person_id: Text) -> TrackRecord {
  claim succeeds == (db.names.row(person_id) is not none)
  claim if succeeds {
    every it in result.questions { ledger.is_score(db, it.id, person_id, it.score) }
  }

  claim if succeeds {
    result.questions.map(it => it.id)
      == db.questions.entries()
        .reversed()
        .filter(it => ledger.days(db, it.0, person_id) > 0)
        .map(it => it.0)
  }

  name = db.names.get(person_id) else fail calls.not_found("There's no such forecaster.")
  var questions = List<ScoredQuestion>(), everything = List<Scored>()
  posted = access.questions(db)
  for done, (id, question) in posted {
    invariant questions.map(it => it.id)
      == posted[..done].filter(it => ledger.days(db, it.0, person_id) > 0).map(it => it.0)

    outcome = question.outcome() else continue
    scored = scoring.score_each(access.revealed_history(db, id, person_id), outcome)
    score = scoring.total(scored)
    if score.days == 0 { continue }
    everything.extend(scored)
    questions.push(ScoredQuestion { id, title: question.wording.title, outcome, score })
  }

  TrackRecord { name, questions, bands: calibration.bands(everything) }
}
