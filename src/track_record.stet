// One person's scores on the questions that have been resolved.
import calls
import server/backend { User }
import ../share/points { Score }
import ./access
import ./calibration { Band }
import ./ledger
import ./rows { Outcome }
import ./scoring { Scored }
import ./state { State }

pub data ScoredQuestion { key id: Text, title: Text, outcome: Outcome, score: Score }
pub data TrackRecord { name: Text, questions: List<ScoredQuestion>, bands: List<Band> }

export query of_person(_: User, db: State, person_id: Text) -> TrackRecord {
  claim succeeds == (db.names.row(person_id) is not none)
  claim if succeeds {
    every it in result.questions { ledger.is_score(db, it.id, person_id, it.score) }
  }

  claim if succeeds {
    result.questions.map(it => it.id)
      == db.questions.entries()
        .reversed()
        .filter(it => ledger.days(db, it.0, person_id) > 0)
        .map(it => it.0)
  }

  name = db.names.get(person_id) else fail calls.not_found("There's no such forecaster.")
  var questions = List<ScoredQuestion>(), everything = List<Scored>()
  posted = access.questions(db)
  for done, (id, question) in posted {
    invariant questions.map(it => it.id)
      == posted[..done].filter(it => ledger.days(db, it.0, person_id) > 0).map(it => it.0)

    outcome = question.outcome() else continue
    scored = scoring.score_each(access.revealed_history(db, id, person_id), outcome)
    score = scoring.total(scored)
    if score.days == 0 { continue }
    everything.extend(scored)
    questions.push(ScoredQuestion { id, title: question.wording.title, outcome, score })
  }

  TrackRecord { name, questions, bands: calibration.bands(everything) }
}
