// Entering forecasts, and reading back one's own.
import calls { Seen }
import time { Date }
import server/backend { Tx, User }
import server/private_rows { Private }
import ../share/points { Percent }
import ./access
import ./rows { Forecast, Note, Wording }
import ./state { State }

pub data Entry { percent: Percent, reason: Text, day: Date }

pub fn Entry.new(forecast: Forecast) -> Entry {
  Entry { percent: forecast.percent, reason: forecast.reason, day: forecast.day }
}

// The oldest comes first.
export query mine(user: User, db: State, question_id: Text) -> List<Entry> {
  access.own_history(db, user, question_id).map(forecast => Entry(forecast))
}

// `seen` keeps anyone from forecasting on a wording that they haven't read.
export mutation enter(
  edit db: State,
  edit tx: Tx,
  question_id: Text,
  seen: Seen<Wording>,
  percent: Percent,
  reason: Note,
) {
  question = access.question(db, question_id)
  if not question.is_open() {
    fail calls.invalid("This question has closed, so your forecast wasn't saved.")
  }

  seen.check_unchanged(
    question.wording,
    message: "The question has been reworded. Read it again first.",
  )

  number = db.forecasts.count_under((question_id, tx.user_id))
  forecast = Forecast { percent, reason, day: question.day_at(tx.now) }
  db.forecasts.insert((question_id, tx.user_id, number), Private(tx.user_id, forecast))
}
