// What the tables hold, for claims to compare the queries' answers with. None of this is built, and
// it mustn't call access.stet, whose reads it checks.
import server/private_rows
import ../share/points { Score }
import ./daily
import ./rows { Counted, Forecast, ForecastKey, Outcome, Question }
import ./state { State }

pub spec fn outcome(db: State, question_id: Str) -> Outcome? {
  (try (try db.questions.row(question_id)).rulings.last()).outcome
}

pub spec fn forecast(db: State, key: ForecastKey) -> Forecast? {
  stored = try db.forecasts.row(key)
  stored.read(private_rows.read_as(stored.owner))
}

pub spec fn keys(db: State, question_id: Str, person_id: Str) -> List<ForecastKey> {
  db.forecasts.entries()
    .map(entry => entry.0)
    .filter(key => key.0 == question_id and key.1 == person_id)
}

// All of one person's forecasts on one question, oldest first.
pub spec fn history(db: State, question_id: Str, person_id: Str) -> List<Forecast> {
  keys(db, question_id, person_id).filter_map(key => forecast(db, key))
}

// What everyone may see of that history.
pub spec fn revealed(db: State, question_id: Str, person_id: Str) -> List<Forecast> {
  if outcome(db, question_id) is none { [] } else { history(db, question_id, person_id) }
}

pub spec fn days(db: State, question_id: Str, person_id: Str) -> Int {
  known = outcome(db, question_id) else return 0
  daily.days(history(db, question_id, person_id), known.known_on.day_number())
}

pub spec fn error(db: State, question_id: Str, person_id: Str) -> Int {
  known = outcome(db, question_id) else return 0
  daily.error(history(db, question_id, person_id), known.known_on.day_number(), known.answer)
}

// Whether this is what the person's whole history scores, under the question's latest ruling.
pub spec fn is_score(db: State, question_id: Str, person_id: Str, score: Score) -> Bool {
  score.days == days(db, question_id, person_id)
    and score.error == error(db, question_id, person_id)
}

// Whether this is the sum of the person's scores on all of the questions.
pub spec fn is_total(db: State, person_id: Str, score: Score) -> Bool {
  score.days == db.questions.entries().sum(it => days(db, it.0, person_id))
    and score.error == db.questions.entries().sum(it => error(db, it.0, person_id))
}

pub spec fn scored_question_count(db: State, person_id: Str) -> Int {
  db.questions.entries().count(it => days(db, it.0, person_id) > 0)
}

// Adding up a list of all the questions, newest first, gives those totals.
pub proof fn all_questions_give_totals(db: State, questions: [Counted], person_id: Str) {
  require identical(questions.map(it => it.id), db.questions.entries().reversed().map(it => it.0))
  require every it in questions { it.weight == 1 }
  claim weighted_points(db, questions, person_id)
    == 2_500 * questions.sum(it => days(db, it.id, person_id))
      - questions.sum(it => error(db, it.id, person_id))
  claim questions.sum(it => days(db, it.id, person_id))
    == db.questions.entries().sum(it => days(db, it.0, person_id))
  claim questions.sum(it => error(db, it.id, person_id))
    == db.questions.entries().sum(it => error(db, it.0, person_id))
  claim questions.count(it => days(db, it.id, person_id) > 0)
    == scored_question_count(db, person_id)

  (ids, posted) = (questions.map(it => it.id), db.questions.entries().reversed())
  prove questions.sum(it => days(db, it.id, person_id)) == ids.sum(id => days(db, id, person_id))
  prove questions.sum(it => error(db, it.id, person_id)) == ids.sum(id => error(db, id, person_id))
  prove questions.count(it => days(db, it.id, person_id) > 0)
    == ids.count(id => days(db, id, person_id) > 0)
  prove ids.sum(id => days(db, id, person_id)) == posted.sum(it => days(db, it.0, person_id))
  prove ids.sum(id => error(db, id, person_id)) == posted.sum(it => error(db, it.0, person_id))
  prove ids.count(id => days(db, id, person_id) > 0)
    == posted.count(it => days(db, it.0, person_id) > 0)
}

// The newest comes first.
pub spec fn in_season(db: State, season_id: Str) -> List<(Text, Question)> {
  db.questions.entries().reversed().filter(it => it.1.wording.placement?.season_id == season_id)
}

// Those questions, with their weights and their latest rulings.
pub spec fn counted(db: State, season_id: Str) -> List<Counted> {
  in_season(db, season_id).map(it => Counted {
    id: it.0,
    weight: it.1.wording.placement?.weight else 1,
    outcome: outcome(db, it.0),
    ruling_count: it.1.rulings.size,
  })
}

// If that list has no open question, then nor has the season.
pub proof fn all_are_closed(db: State, season_id: Str) {
  require every it in counted(db, season_id) { it.ruling_count > 0 }
  claim every id: Text {
    if db.questions.row(id) is some(question)
        and question.wording.placement?.season_id == season_id {
      question.rulings.size > 0
    }
  } by {
    prove every it in in_season(db, season_id) { it.1.rulings.size > 0 }
  }
}

// The sum of the person's points on each of these questions, times its weight.
pub spec fn weighted_points(db: State, questions: [Counted], person_id: Str) -> Int {
  questions.sum(
    it => it.weight * (2_500 * days(db, it.id, person_id) - error(db, it.id, person_id))
  )
}

pub proof fn unscored_earn_nothing(db: State, questions: [Counted], person_id: Str) {
  claim if questions.count(it => days(db, it.id, person_id) > 0) == 0 {
    weighted_points(db, questions, person_id) == 0
  }

  if questions.size > 0 {
    unscored_earn_nothing(db, questions[..questions.size - 1], person_id)
  }
}

// `State.rules` only lets a forecast be saved this way.
pub spec fn authors_own_their_forecasts(db: State) -> Bool {
  every key: ForecastKey {
    if db.forecasts.row(key) is some(stored) { stored.owner == key.1 }
  }
}

// A walk that finds just one person's keys, in order, has found their whole history.
pub proof fn are_the_keys(db: State, question_id: Str, person_id: Str, found: [ForecastKey]) {
  require found.strictly_sorted((a, b) => a < b)
  require every key in found {
    key.0 == question_id and key.1 == person_id and db.forecasts.row(key) is not none
  }

  require every key: ForecastKey {
    if key.0 == question_id and key.1 == person_id and db.forecasts.row(key) is not none {
      found.has(key)
    }
  }

  claim identical(found, keys(db, question_id, person_id))

  same_members_sorted(found, keys(db, question_id, person_id), (a, b) => a < b)
}

// The same for a walk over a whole question, which finds everyone's keys together.
pub proof fn splits_by_person(db: State, question_id: Str, found: [ForecastKey]) {
  require found.strictly_sorted((a, b) => a < b)
  require every key in found { key.0 == question_id and db.forecasts.row(key) is not none }
  require every key: ForecastKey {
    if key.0 == question_id and db.forecasts.row(key) is not none { found.has(key) }
  }

  claim every person_id: Text {
    identical(found.filter(it => it.1 == person_id), keys(db, question_id, person_id))
  } by {
    are_the_keys(db, question_id, person_id, found.filter(it => it.1 == person_id))
  }
}
