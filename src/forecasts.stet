// Entering forecasts, and reading back one's own.
import calls { Seen }
import time { Date }
import server/backend { Tx, User }
import server/private_rows { Private }
import ../share/points { Percent }
import ./access
import ./ledger
import ./rows { Forecast, ForecastKey, Note, Wording }
import ./state { State }

pub data Entry { percent: Percent, reason: Text, day: Date }

pub fn Entry.new(forecast: Forecast) -> Entry {
  Entry { percent: forecast.percent, reason: forecast.reason, day: forecast.day }
}

// Whether the entries show this whole history, just as it was entered.
pub spec fn shows(entries: [Entry], history: [Forecast]) -> Bool {
  entries.size == history.size and every i, entry in entries {
    entry.percent == history[i].percent
      and entry.reason == history[i].reason
      and entry.day == history[i].day
  }
}

// The oldest comes first.
export query mine(user: User, db: State, question_id: Text) -> List<Entry> {
  claim succeeds
    and if ledger.authors_own_their_forecasts(db) {
      shows(result, ledger.history(db, question_id, user.id))
    }

  access.own_history(db, user, question_id).map(forecast => Entry(forecast))
}

// Forecasts are kept for good and are sent to everyone, so each person has an allowance on each
// question. It grows every day, so that using it up doesn't keep them from following the news.
const first_allowance = 100
const daily_allowance = 10

// `seen` keeps anyone from forecasting on a wording, a season or a weight that they haven't read.
export mutation enter(
  edit db: State,
  edit tx: Tx,
  question_id: Text,
  seen: Seen<Wording>,
  percent: Percent,
  reason: Note,
) {
  // `State.rules` would also be kept by refusing every forecast, or by saving another number.
  spec author = (old tx).user_id
  spec key = (question_id, author, (old db).forecasts.count_in(:under((question_id, author))))
  claim succeeds
    == ((old db).questions.row(question_id) is some(asked)
      and asked.rulings.size == 0
      and asked.wording == seen.value
      and fits_history(old db, key, asked.opened_on, asked.day_at((old tx).now)))
  claim if succeeds {
    ledger.forecast(db, key) is some(saved) and saved.percent == percent and saved.reason == reason
  }

  question = access.question(db, question_id)
  if not question.is_open() {
    fail calls.invalid("This question has closed, so your forecast wasn't saved.")
  }

  seen.check_unchanged(
    question.wording,
    message: if seen.value.placement == question.wording.placement {
      "The question has been reworded. Read it again first."
    } else {
      "The question's season or weight has changed. Read it again first."
    },
  )

  today = question.day_at(tx.now)
  number = db.forecasts.count_under((question_id, tx.user_id))
  previous_day = access.own_forecast_day(db, tx, (question_id, tx.user_id, number - 1))
  if today < question.opened_on or (previous_day is some(day) and today < day) {
    fail calls.invalid("The server's clock has gone back, so your forecast wasn't saved.")
  }

  if number >= first_allowance + daily_allowance * time.days_between(question.opened_on, today) {
    fail calls.invalid("You've revised this forecast too often. You can again tomorrow.")
  }

  forecast = Forecast { percent, reason, day: today }
  db.forecasts.insert((question_id, tx.user_id, number), Private(tx.user_id, forecast))
}

// Whether one more forecast would leave the history within its allowance, and in order of date.
spec fn fits_history(db: State, key: ForecastKey, opened_on: Date, today: Date) -> Bool {
  previous = (key.0, key.1, key.2 - 1)
  key.2 < 100 + 10 * time.days_between(opened_on, today)
    and opened_on <= today
    and if db.forecasts.row(previous)?.owner == key.1 {
      ledger.forecast(db, previous) is some(revised) and revised.day <= today
    }
}
