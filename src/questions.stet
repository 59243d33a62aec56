// The questions, as each person sees them.
import time { Date }
import server/backend { Now, User }
import ../share/points { Percent, Score }
import ./access
import ./account
import ./ledger
import ./rows { Outcome, Question, Status, Wording }
import ./scoring
import ./state { State }

pub data Summary {
  key id: Text,
  wording: Wording,
  season_name: Text?,
  status: Status,
  zone: Text,
  opened_on: Date,
  last_day: Date,  // This is today in the question's time zone, or else the day that it closed.
  forecaster_count: Int,
  my_percent: Percent?,  // the user's latest forecast
  my_score: Score,
}

pub data ShownRuling { outcome: Outcome?, note: Text, moderator: Text, made_on: Date }
pub data ShownClarification { text: Text, moderator: Text, made_on: Date }

pub data QuestionPage {
  summary: Summary,
  clarifications: List<ShownClarification>,
  rulings: List<ShownRuling>,
}

export query list(user: User, db: State, now: Now) -> List<Summary> {
  claim succeeds and every summary in result { is_own(db, user.id, summary) }
  claim succeeds and result.map(it => it.id) == db.questions.entries().reversed().map(it => it.0)

  access.questions(db).map(((id, question)) => summarize(db, user, id, question, now))
}

export query one(user: User, db: State, now: Now, id: Text) -> QuestionPage {
  claim succeeds == (db.questions.row(id) is not none)
  claim if succeeds {
    result.summary.id == id and is_own(db, user.id, result.summary)
  }

  question = access.question(db, id)
  QuestionPage {
    summary: summarize(db, user, id, question, now),
    clarifications: access.clarifications(db, id).map(clarification => ShownClarification {
      text: clarification.text,
      moderator: account.name_of(db, clarification.moderator_id),
      made_on: clarification.made_on,
    }),
    rulings: question.rulings.map(ruling => ShownRuling {
      outcome: ruling.outcome,
      note: ruling.note,
      moderator: account.name_of(db, ruling.moderator_id),
      made_on: ruling.made_on,
    }),
  }
}

fn summarize(db: State, user: User, id: Str, question: Question, now: Moment) -> Summary {
  claim result.id == id and if db.questions.row(id) == question { is_own(db, user.id, result) }

  history = access.own_history(db, user, id)
  Summary {
    id,
    wording: question.wording,
    season_name: season_name(db, question),
    status: question.status(),
    zone: question.zone,
    opened_on: question.opened_on,
    last_day: question.last_day(question.day_at(now)),
    forecaster_count: access.forecaster_count(db, id),
    my_percent: history.last()?.percent,
    my_score: question.outcome().map(outcome => scoring.total(scoring.score_each(history, outcome)))
      else Score {},
  }
}

// Whether a summary has this person's latest forecast, and the score of their whole history.
spec fn is_own(db: State, person_id: Str, summary: Summary) -> Bool {
  if not ledger.authors_own_their_forecasts(db) { return true }
  summary.my_percent == ledger.history(db, summary.id, person_id).last()?.percent
    and ledger.is_score(db, summary.id, person_id, summary.my_score)
}

fn season_name(db: State, question: Question) -> Text? {
  db.seasons.get(try question.season_id())?.name
}
