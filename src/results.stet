// Everyone's forecasts and scores on one resolved question.
import server/backend { User }
import ../share/points { Score }
import ./access
import ./account
import ./daily
import ./forecasts { Entry }
import ./ledger
import ./ranking
import ./rows { Forecast, Outcome }
import ./scoring
import ./state { State }

pub data ScoredEntry { entry: Entry, score: Score }

pub data PersonResult {
  key person_id: Text,
  name: Text,
  rank: Int? = none,
  score: Score,
  history: List<ScoredEntry>,
}

// The best comes first. This is empty unless the question is resolved.
export query of_question(_: User, db: State, id: Text) -> List<PersonResult> {
  claim succeeds == (db.questions.row(id) is not none)
  claim if succeeds {
    every person in result { is_as_saved(db, id, person) }
  }

  claim if succeeds {
    every person_id: Text {
      result.count(it => it.person_id == person_id)
        == min(1, ledger.revealed(db, id, person_id).size)
    }
  }

  claim if succeeds { are_ranked(result) }

  outcome = access.question(db, id).outcome() else return []
  var results = List<PersonResult>()
  histories = access.revealed_histories(db, id)
  for person_id, entered in histories {
    invariant every person in results { is_as_saved(db, id, person) }
    invariant every person: Text {
      results.count(it => it.person_id == person)
        == if histories.has(person) and not _rest.has(person) { 1 } else { 0 }
    }

    history = scored_entries(entered, outcome)
    score = points.total(history.map(it => it.score))
    results.push(PersonResult { person_id, name: account.name_of(db, person_id), score, history })
  }

  ranked(results)
}

spec fn is_as_saved(db: State, id: Str, person: PersonResult) -> Bool {
  ledger.is_score(db, id, person.person_id, person.score)
    and forecasts.shows(
      person.history.map(it => it.entry),
      ledger.revealed(db, id, person.person_id),
    )
}

// Gives each of them a rank, and puts the best first.
fn ranked(take results: List<PersonResult>) -> List<PersonResult> {
  claim is_permutation(result.map(unranked), (old results).map(unranked))
  claim every id: Text {
    result.count(it => it.person_id == id) == (old results).count(it => it.person_id == id)
  }

  claim are_ranked(result)

  scores = results.map(it => it.score)
  for edit it in results { it.rank = ranking.rank(it.score, scores) }
  prove identical(results.map(unranked), (old results).map(unranked))
  prove identical(results.map(it => it.score), scores)
  prove every it in results { it.rank != Int.max_value() }
  results.sort_by(it => ranking.order(it.rank, it.name))
  prove every i in 1..results.size {
    ranking.order(results[i - 1].rank, results[i - 1].name)
      <= ranking.order(results[i].rank, results[i].name)
  }

  results
}

spec fn unranked(it: PersonResult) -> PersonResult { PersonResult { ..it, rank: none } }

spec fn are_ranked(results: [PersonResult]) -> Bool {
  scores = results.map(it => it.score)
  every it in results { it.rank == ranking.due_rank(it.score, scores) }
    and every i in 1..results.size {
      ranking.may_precede(
        results[i - 1].rank,
        results[i - 1].name,
        results[i].rank,
        results[i].name,
      )
    }
}

fn scored_entries(history: [Forecast], outcome: Outcome) -> List<ScoredEntry> {
  claim forecasts.shows(result.map(it => it.entry), history)
  claim result.sum(it => it.score.days) == daily.days(history, outcome.known_on.day_number())
  claim result.sum(it => it.score.error)
    == daily.error(history, outcome.known_on.day_number(), outcome.answer)

  scored = scoring.score_each(history, outcome)
  List.filled_by(history.size, i => ScoredEntry {
    entry: Entry(history[i]),
    score: scored[i].score(),
  })
}
