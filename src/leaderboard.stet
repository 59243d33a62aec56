// The standings over all resolved questions. They're worked out from the forecasts each time, so a
// corrected ruling leaves nothing out of date.
import calls
import server/backend { User }
import ../share/points { Score }
import ./access
import ./account
import ./calibration { Band, Calibration, Judgment }
import ./ledger
import ./ranking
import ./rows { Outcome, Question }
import ./scoring { Scored }
import ./state { State }

pub data Standing {
  key person_id: Text,
  name: Text,
  rank: Int? = none,
  score: Score,
  question_count: Int,
  calibration: Calibration?,
  judgment: Judgment,
}

// `standings` has those who have a scored day, best first. `bands` are everyone's together.
pub data Leaderboard { standings: List<Standing>, bands: List<Band> }

export query current(_: User, db: State) -> Leaderboard {
  claim succeeds and every it in result.standings { has_totals(db, it) }
  claim succeeds and every person_id: Text {
    result.standings.count(it => it.person_id == person_id)
      == min(1, ledger.scored_question_count(db, person_id))
  }

  claim succeeds and are_ranked(result.standings)

  by_person = scored_by_person(db)
  var standings = List<Standing>(), everything = List<Scored>()
  for person_id, by_question in by_person {
    invariant every it in standings { has_totals(db, it) }
    invariant every person: Text {
      standings.count(it => it.person_id == person)
        == if by_person.has(person) and not _rest.has(person) { 1 } else { 0 }
    }

    forecasts = by_question.flat_map(it => it)
    prove adds_up(db, db.questions.entries().reversed(), person_id, by_question)
    prove scoring.day_total(forecasts) == by_question.sum(it => scoring.day_total(it))
    prove scoring.error_total(forecasts) == by_question.sum(it => scoring.error_total(it))
    everything.extend(forecasts)
    standings.push(Standing {
      person_id,
      name: account.name_of(db, person_id),
      score: scoring.total(forecasts),
      question_count: by_question.size,
      calibration: calibration.overall(forecasts),
      judgment: calibration.judge(by_question),
    })
  }

  Leaderboard { standings: ranked(standings), bands: calibration.bands(everything) }
}

spec fn has_totals(db: State, standing: Standing) -> Bool {
  ledger.is_total(db, standing.person_id, standing.score)
    and standing.question_count == ledger.scored_question_count(db, standing.person_id)
}

// Gives each of them a rank, and puts the best first.
fn ranked(take standings: List<Standing>) -> List<Standing> {
  claim is_permutation(result.map(unranked), (old standings).map(unranked))
  claim every id: Text {
    result.count(it => it.person_id == id) == (old standings).count(it => it.person_id == id)
  }

  claim are_ranked(result)

  scores = standings.map(it => it.score)
  for edit it in standings { it.rank = ranking.rank(it.score, scores) }
  prove identical(standings.map(unranked), (old standings).map(unranked))
  prove identical(standings.map(it => it.score), scores)
  prove every it in standings { it.rank != Int.max_value() }
  standings.sort_by(it => ranking.order(it.rank, it.name))
  prove every i in 1..standings.size {
    ranking.order(standings[i - 1].rank, standings[i - 1].name)
      <= ranking.order(standings[i].rank, standings[i].name)
  }

  standings
}

spec fn unranked(it: Standing) -> Standing { Standing { ..it, rank: none } }

spec fn are_ranked(standings: [Standing]) -> Bool {
  scores = standings.map(it => it.score)
  every it in standings { it.rank == ranking.due_rank(it.score, scores) }
    and every i in 1..standings.size {
      ranking.may_precede(
        standings[i - 1].rank,
        standings[i - 1].name,
        standings[i].rank,
        standings[i].name,
      )
    }
}

// Each person has a list for each question on which they have a scored day.
fn scored_by_person(db: State) -> Map<Text, List<List<Scored>>> {
  claim every person_id: Text {
    adds_up(db, db.questions.entries().reversed(), person_id, result.get(person_id) else [])
  }

  claim every _, by_question in result { by_question.size > 0 }

  var by_person = Map<Text, List<List<Scored>>>()
  questions = access.questions(db)
  for done, (id, question) in questions {
    invariant every person: Text {
      adds_up(db, questions[..done], person, by_person.get(person) else [])
    }

    outcome = question.outcome() else continue
    add_question(edit by_person, db, id, outcome)
  }

  by_person
}

fn add_question(
  edit by_person: Map<Text, List<List<Scored>>>,
  db: State,
  id: Str,
  outcome: Outcome,
) {
  proved require ledger.outcome(db, id) == outcome
  claim every person: Text {
    gains_question(
      db,
      id,
      person,
      (old by_person).get(person) else [],
      by_person.get(person) else [],
    )
  }

  claim if every _, it in old by_person { it.size > 0 } {
    every _, it in by_person { it.size > 0 }
  }

  histories = access.revealed_histories(db, id)
  for person_id, history in histories {
    invariant every person: Text {
      if _rest.has(person) {
        identical(by_person.get(person), (old by_person).get(person))
      } else {
        gains_question(
          db,
          id,
          person,
          (old by_person).get(person) else [],
          by_person.get(person) else [],
        )
      }
    }

    scored = scoring.score_each(history, outcome)
    prove scoring.day_total(scored) == ledger.days(db, id, person_id)
    prove scored.any(it => it.days > 0) == (scoring.day_total(scored) > 0)
    if scored.any(it => it.days > 0) { by_person.get_or_insert(person_id, []).push(scored) }
  }
}

// Whether the person's totals have grown by just what they scored on this question.
spec fn gains_question(
  db: State,
  id: Str,
  person_id: Str,
  before: [List<Scored>],
  after: [List<Scored>],
) -> Bool {
  days = ledger.days(db, id, person_id)
  after.size == before.size + min(1, days)
    and after.sum(it => scoring.day_total(it)) == before.sum(it => scoring.day_total(it)) + days
    and after.sum(it => scoring.error_total(it))
      == before.sum(it => scoring.error_total(it)) + ledger.error(db, id, person_id)
}

// Whether `by_question` has all that the person scored on these questions.
spec fn adds_up(
  db: State,
  questions: [(Text, Question)],
  person_id: Str,
  by_question: [List<Scored>],
) -> Bool {
  by_question.size == questions.count(it => ledger.days(db, it.0, person_id) > 0)
    and by_question.sum(it => scoring.day_total(it))
      == questions.sum(it => ledger.days(db, it.0, person_id))
    and by_question.sum(it => scoring.error_total(it))
      == questions.sum(it => ledger.error(db, it.0, person_id))
}

pub data ScoredQuestion { key id: Text, title: Text, outcome: Outcome, score: Score }
pub data TrackRecord { name: Text, questions: List<ScoredQuestion>, bands: List<Band> }

export query track_record(_: User, db: State, person_id: Text) -> TrackRecord {
  claim succeeds == (db.names.row(person_id) is not none)
  claim if succeeds {
    every it in result.questions { ledger.is_score(db, it.id, person_id, it.score) }
  }

  claim if succeeds {
    result.questions.map(it => it.id)
      == db.questions.entries()
        .reversed()
        .filter(it => ledger.days(db, it.0, person_id) > 0)
        .map(it => it.0)
  }

  name = db.names.get(person_id) else fail calls.not_found("There's no such forecaster.")
  var questions = List<ScoredQuestion>(), everything = List<Scored>()
  posted = access.questions(db)
  for done, (id, question) in posted {
    invariant questions.map(it => it.id)
      == posted[..done].filter(it => ledger.days(db, it.0, person_id) > 0).map(it => it.0)

    outcome = question.outcome() else continue
    scored = scoring.score_each(access.revealed_history(db, id, person_id), outcome)
    score = scoring.total(scored)
    if score.days == 0 { continue }
    everything.extend(scored)
    questions.push(ScoredQuestion { id, title: question.wording.title, outcome, score })
  }

  TrackRecord { name, questions, bands: calibration.bands(everything) }
}
