// Everyone's forecasts and scores on one resolved question.
import server/backend { User }
import ../share/points { Score }
import ./access
import ./account
import ./daily
import ./forecasts { Entry }
import ./ledger
import ./ranking { Entrant, are_ranked, ranked }
import ./rows { Forecast, Outcome }
import ./scoring
import ./state { State }

pub data ScoredEntry { entry: Entry, score: Score }

pub data PersonResult {
  key person_id: Text,
  name: Text,
  rank: Int? = none,
  score: Score,
  history: List<ScoredEntry>,
}

pub PersonResult is Entrant {
  fn id(self) -> Str { @person_id }
  fn place(self) -> Int? { @rank }

  // The claims on `ranked` call these too, so only claims of their own would notice a slip.
  fn set_place(edit self, place: Int?) {
    claim identical(self, PersonResult { ..old self, rank: place })

    @rank = place
  }

  fn shown_name(self) -> Str {
    claim result == @name

    @name
  }

  fn earned(self) -> Int? {
    claim if @score.days == 0 { result is none } else { result == ranking.worth(@score) }

    if @score.days == 0 { none } else { @score.points() }
  }
}

// The best comes first. This is empty unless the question is resolved.
export query of_question(_: User, db: State, id: Text) -> List<PersonResult> {
  claim succeeds == (db.questions.row(id) is not none)
  claim if succeeds {
    every person in result { is_as_saved(db, id, person) }
  }

  claim if succeeds {
    every person_id: Text {
      result.count(it => it.person_id == person_id)
        == min(1, ledger.revealed(db, id, person_id).size)
    }
  }

  claim if succeeds { are_ranked(result) }

  outcome = access.question(db, id).outcome() else return []
  var results = List<PersonResult>()
  histories = access.revealed_histories(db, id)
  for person_id, entered in histories {
    invariant every person in results { is_as_saved(db, id, person) }
    invariant every person: Text {
      results.count(it => it.person_id == person)
        == if histories.has(person) and not _rest.has(person) { 1 } else { 0 }
    }

    history = scored_entries(entered, outcome)
    score = points.total(history.map(it => it.score))
    results.push(PersonResult { person_id, name: account.name_of(db, person_id), score, history })
  }

  ranked(results)
}

spec fn is_as_saved(db: State, id: Str, person: PersonResult) -> Bool {
  ledger.is_score(db, id, person.person_id, person.score)
    and forecasts.shows(
      person.history.map(it => it.entry),
      ledger.revealed(db, id, person.person_id),
    )
}

fn scored_entries(history: [Forecast], outcome: Outcome) -> List<ScoredEntry> {
  claim forecasts.shows(result.map(it => it.entry), history)
  claim result.sum(it => it.score.days) == daily.days(history, outcome.known_on.day_number())
  claim result.sum(it => it.score.error)
    == daily.error(history, outcome.known_on.day_number(), outcome.answer)

  scored = scoring.score_each(history, outcome)
  List.filled_by(history.size, i => ScoredEntry {
    entry: Entry(history[i]),
    score: scored[i].score(),
  })
}
