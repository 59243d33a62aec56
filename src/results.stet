// Everyone's forecasts and scores on one resolved question.
import server/backend { User }
import ../share/points { Score }
import ./access
import ./account
import ./daily
import ./forecasts { Entry }
import ./ledger
import ./ranking
import ./rows { Forecast, Outcome }
import ./scoring
import ./state { State }

pub data ScoredEntry { entry: Entry, score: Score }

pub data PersonResult {
  key person_id: Text,
  name: Text,
  rank: Int? = none,
  score: Score,
  history: List<ScoredEntry>,
}

// The best comes first. This is empty unless the question is resolved.
export query of_question(_: User, db: State, id: Text) -> List<PersonResult> {
  claim succeeds == (db.questions.row(id) is not none)
  claim if succeeds {
    every it in result { ledger.is_score(db, id, it.person_id, it.score) }
  }

  claim if succeeds {
    every person_id: Text {
      result.count(it => it.person_id == person_id)
        == min(1, ledger.revealed(db, id, person_id).size)
    }
  }

  outcome = access.question(db, id).outcome() else return []
  var results = List<PersonResult>()
  for person_id, forecasts in access.revealed_histories(db, id) {
    history = scored_entries(forecasts, outcome)
    score = points.total(history.map(it => it.score))
    results.push(PersonResult { person_id, name: account.name_of(db, person_id), score, history })
  }

  scores = results.map(it => it.score)
  for edit person in results { person.rank = ranking.rank(person.score, scores) }
  results.sorted_by(person => ranking.order(person.rank, person.name))
}

fn scored_entries(history: [Forecast], outcome: Outcome) -> List<ScoredEntry> {
  claim result.sum(it => it.score.days) == daily.days(history, outcome.known_on.day_number())
  claim result.sum(it => it.score.error)
    == daily.error(history, outcome.known_on.day_number(), outcome.answer)

  scored = scoring.score_each(history, outcome)
  List.filled_by(history.size, i => ScoredEntry {
    entry: Entry(history[i]),
    score: scored[i].score(),
  })
}
