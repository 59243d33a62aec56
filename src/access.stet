// Who may see what. Queries and mutations get their rows from these functions.
import calls
import time { Date }
import server/backend { Tx, User }
import server/private_rows
import ./ledger
import ./rows { Clarification, Counted, Forecast, ForecastKey, Question, Season }
import ./state { State }

// Everyone who is signed in may see every question. The newest come first.
pub fn questions(db: State) -> List<(Text, Question)> {
  claim identical(result, db.questions.entries().reversed())

  found = db.questions.all().reversed().to_list()
  proof same_members_sorted(found, db.questions.entries().reversed(), (a, b) => a.0 > b.0)
  found
}

pub fn question(db: State, id: Str) -> Question {
  db.questions.get(id) else fail calls.not_found("There's no such question.")
}

// Everyone who is signed in may see every season too. The most recently started come first.
pub fn seasons(db: State) -> List<(Text, Season)> { db.seasons.all().reversed().to_list() }

pub fn season(db: State, id: Str) -> Season {
  db.seasons.get(id) else fail calls.not_found("There's no such season.")
}

// A season's questions under their latest rulings. The newest come first.
pub fn season_questions(db: State, season_id: Str) -> List<Counted> {
  claim identical(result, ledger.counted(db, season_id))

  found = db.questions.all_with_key(it => it.season, season_id).reversed().to_list()
  prove every it in found {
    db.questions.row(it.0) is some(saved) and identical(saved, it.1)
  }

  prove every it in found { it.1.wording.placement?.season_id == season_id }
  prove every it in found { db.questions.entries().has(it) }
  prove every it in ledger.in_season(db, season_id) { found.has(it) } by {
    prove db.questions.row(it.0) is some(saved) and identical(saved, it.1)
    prove db.questions.rows_with(by => by.season, season_id).has(it.0)
  }

  proof same_members_sorted(found, ledger.in_season(db, season_id), (a, b) => a.0 > b.0)
  found.map(((id, question)) => {
    placement = question.wording.placement else panic("the index has only questions with a season")
    Counted(id, question, placement.weight)
  })
}

pub fn clarifications(db: State, question_id: Str) -> List<Clarification> {
  db.clarifications.all().under(question_id).values()
}

pub fn forecaster_count(db: State, question_id: Str) -> Int {
  db.forecasts.count_by(it => it.first, question_id)
}

// The oldest comes first.
pub fn own_history(db: State, user: User, question_id: Str) -> List<Forecast> {
  claim if ledger.authors_own_their_forecasts(db) {
    result == ledger.history(db, question_id, user.id)
  }

  keys = db.forecasts.all().under((question_id, user.id)).keys()
  proof ledger.are_the_keys(db, question_id, user.id, keys)
  keys.filter_map(key => own_forecast(db, user, key))
}

pub fn own_forecast(db: State, user: User, key: ForecastKey) -> Forecast? {
  claim (result is not none) == (db.forecasts.row(key)?.owner == user.id)
  claim result is none or result == ledger.forecast(db, key)

  stored = try db.forecasts.get(key)
  stored.read(private_rows.read_as(user.id))
}

// This is for mutations, whose proofs know the caller only as `tx.user_id`.
pub fn own_forecast_day(db: State, tx: Tx, key: ForecastKey) -> Date? {
  claim (result is not none) == (db.forecasts.row(key)?.owner == tx.user_id)
  claim result is none or result == ledger.forecast(db, key)?.day

  stored = try db.forecasts.get(key)
  stored.read(private_rows.read_as(tx.user_id))?.day
}

// Everyone's forecasts on a resolved question, by their id.
pub fn revealed_histories(db: State, question_id: Str) -> Map<Text, List<Forecast>> {
  claim every person_id: Text {
    (result.get(person_id) else []) == ledger.revealed(db, question_id, person_id)
  }

  claim every _, history in result { history.size > 0 }

  var histories = Map<Text, List<Forecast>>()
  keys = db.forecasts.all().under(question_id).keys()
  proof ledger.splits_by_person(db, question_id, keys)
  for done, key in keys {
    invariant every person_id: Text {
      (histories.get(person_id) else [])
        == if ledger.outcome(db, question_id) is none {
          []
        } else {
          keys[..done].filter(it => it.1 == person_id).filter_map(it => ledger.forecast(db, it))
        }
    }

    if revealed_forecast(db, key) is some(forecast) {
      histories.get_or_insert(key.1, []).push(forecast)
    }
  }

  histories
}

pub fn revealed_history(db: State, question_id: Str, person_id: Str) -> List<Forecast> {
  claim result == ledger.revealed(db, question_id, person_id)

  keys = db.forecasts.all().under((question_id, person_id)).keys()
  proof ledger.are_the_keys(db, question_id, person_id, keys)
  keys.filter_map(key => revealed_forecast(db, key))
}

// This is none if the user may not see that history, even if it's empty.
pub fn visible_history(db: State, user: User, question_id: Str, person_id: Str) -> List<Forecast>? {
  claim (result is none) == (person_id != user.id and not is_resolved(db, question_id))
  claim if result is some(history)
      and (is_resolved(db, question_id) or ledger.authors_own_their_forecasts(db)) {
    history == ledger.history(db, question_id, person_id)
  }

  if db.questions.read(question_id, question => question.outcome() is not none) == true {
    return revealed_history(db, question_id, person_id)
  }

  if person_id == user.id { own_history(db, user, question_id) } else { none }
}

// This is the only way to read someone else's forecast.
pub fn revealed_forecast(db: State, key: ForecastKey) -> Forecast? {
  claim (result is not none) == (db.forecasts.row(key) is not none and is_resolved(db, key.0))
  claim result is none or result == ledger.forecast(db, key)

  if db.questions.read(key.0, question => question.outcome() is not none) != true { return none }
  stored = try db.forecasts.get(key)
  stored.read(private_rows.read_as(stored.owner))
}

spec fn is_resolved(db: State, question_id: Str) -> Bool {
  db.questions.row(question_id) is some(question)
    and question.rulings.last() is some(ruling)
    and ruling.outcome is not none
}
