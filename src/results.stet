// Everyone's forecasts and scores on one resolved question.
import server/backend { User }
import ../share/points { Score }
import ./access
import ./account
import ./forecasts { Entry }
import ./ranking
import ./rows { Forecast, Outcome }
import ./scoring
import ./state { State }

pub data ScoredEntry { entry: Entry, score: Score }

pub data PersonResult {
  key person_id: Text,
  name: Text,
  rank: Int? = none,
  score: Score,
  history: List<ScoredEntry>,
}

// The best comes first. This is empty unless the question is resolved.
export query of_question(_: User, db: State, id: Text) -> List<PersonResult> {
  outcome = access.question(db, id).outcome() else return []
  var results = List<PersonResult>()
  for person_id, forecasts in access.revealed_histories(db, id) {
    history = scored_entries(forecasts, outcome)
    score = points.total(history.map(it => it.score))
    results.push(PersonResult { person_id, name: account.name_of(db, person_id), score, history })
  }

  scores = results.map(it => it.score)
  for edit person in results { person.rank = ranking.rank(person.score, scores) }
  results.sorted_by(person => ranking.order(person.rank, person.name))
}

fn scored_entries(history: [Forecast], outcome: Outcome) -> List<ScoredEntry> {
  scored = scoring.score_each(history, outcome)
  List.filled_by(history.size, i => ScoredEntry {
    entry: Entry(history[i]),
    score: scored[i].score(),
  })
}
