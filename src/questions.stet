// The questions, as each person sees them.
import time { Date }
import server/backend { Now, User }
import ./access
import ./account
import ./rows { Outcome, Question, Wording }
import ./state { State }

pub type Status = open | resolved(Outcome) | canceled

pub data Summary {
  key id: Text,
  wording: Wording,
  status: Status,
  zone: Text,
  opened_on: Date,
  last_day: Date,  // This is today in the question's time zone, or else the day that it closed.
}

pub data ShownRuling { outcome: Outcome?, note: Text, moderator: Text, made_on: Date }
pub data QuestionPage { summary: Summary, rulings: List<ShownRuling> }

export query list(_: User, db: State, now: Now) -> List<Summary> {
  access.questions(db).map(((id, question)) => summarize(id, question, now))
}

export query one(_: User, db: State, now: Now, id: Text) -> QuestionPage {
  question = access.question(db, id)
  QuestionPage {
    summary: summarize(id, question, now),
    rulings: question.rulings.map(ruling => ShownRuling {
      outcome: ruling.outcome,
      note: ruling.note,
      moderator: account.name_of(db, ruling.moderator_id),
      made_on: ruling.made_on,
    }),
  }
}

fn summarize(id: Str, question: Question, now: Moment) -> Summary {
  Summary {
    id,
    wording: question.wording,
    status: status_of(question),
    zone: question.zone,
    opened_on: question.opened_on,
    last_day: question.last_day(question.day_at(now)),
  }
}

fn status_of(question: Question) -> Status {
  if question.outcome() is some(outcome) { return :resolved(outcome) }
  if question.is_open() { :open } else { :canceled }
}
