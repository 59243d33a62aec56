// The standings over all resolved questions. They're worked out from the forecasts each time, so a
// corrected ruling leaves nothing out of date.
import calls
import server/backend { User }
import ../share/points { Score }
import ./access
import ./account
import ./calibration { Band, Calibration, Judgment }
import ./ranking
import ./rows { Outcome }
import ./scoring { Scored }
import ./state { State }

pub data Standing {
  key person_id: Text,
  name: Text,
  rank: Int? = none,
  score: Score,
  question_count: Int,
  calibration: Calibration?,
  judgment: Judgment,
}

// `standings` has those who have a scored day, best first. `bands` are everyone's together.
pub data Leaderboard { standings: List<Standing>, bands: List<Band> }

export query current(_: User, db: State) -> Leaderboard {
  var standings = List<Standing>(), everything = List<Scored>()
  for person_id, by_question in scored_by_person(db) {
    forecasts = by_question.flat_map(it => it)
    everything.extend(forecasts)
    standings.push(Standing {
      person_id,
      name: account.name_of(db, person_id),
      score: scoring.total(forecasts),
      question_count: by_question.size,
      calibration: calibration.overall(forecasts),
      judgment: calibration.judge(by_question),
    })
  }

  scores = standings.map(it => it.score)
  for edit standing in standings { standing.rank = ranking.rank(standing.score, scores) }
  standings.sort_by(standing => ranking.order(standing.rank, standing.name))
  Leaderboard { standings, bands: calibration.bands(everything) }
}

// Each person has a list for each question on which they have a scored day.
fn scored_by_person(db: State) -> Map<Text, List<List<Scored>>> {
  var by_person = Map<Text, List<List<Scored>>>()
  for (id, question) in access.questions(db) {
    outcome = question.outcome() else continue
    for person_id, history in access.revealed_histories(db, id) {
      scored = scoring.score_each(history, outcome)
      if scored.any(it => it.days > 0) { by_person.get_or_insert(person_id, []).push(scored) }
    }
  }

  by_person
}

pub data ScoredQuestion { key id: Text, title: Text, outcome: Outcome, score: Score }
pub data TrackRecord { name: Text, questions: List<ScoredQuestion>, bands: List<Band> }

export query track_record(_: User, db: State, person_id: Text) -> TrackRecord {
  name = db.names.get(person_id) else fail calls.not_found("There's no such forecaster.")
  var questions = List<ScoredQuestion>(), everything = List<Scored>()
  for (id, question) in access.questions(db) {
    outcome = question.outcome() else continue
    scored = scoring.score_each(access.revealed_history(db, id, person_id), outcome)
    score = scoring.total(scored)
    if score.days == 0 { continue }
    everything.extend(scored)
    questions.push(ScoredQuestion { id, title: question.wording.title, outcome, score })
  }

  TrackRecord { name, questions, bands: calibration.bands(everything) }
}
