// How forecasts may change.
import time { Date }
import server/private_rows { Private }
import server/saved_state { Tx }
import ../rows { Forecast }
import ../state { State }

pub fn check(before: State, after: State, edit tx: Tx) {
  only_added =
    tx.keeps_rule("a forecast is never changed or removed", are_only_added(before, after))
  proved require only_added

  added_to_own_history = tx.keeps_rule(
    "a forecast goes at the end of its author's own history",
    are_added_to_own_history(before, after, tx),
  )
  proved require added_to_own_history

  made_in_time = tx.keeps_rule(
    "a forecast is dated today, and its question is open",
    are_made_in_time(before, after, tx),
  )
  proved require made_in_time

  dated_in_order = tx.keeps_rule(
    "a forecast isn't dated before its question, or before the forecast that it revises",
    are_dated_in_order(before, after, tx),
  )
  proved require dated_in_order

  within_allowance = tx.keeps_rule(
    "a history has at most 100 forecasts, and 10 more for each day since its question was posted",
    are_within_allowance(before, after, tx),
  )
  proved require within_allowance
}

fn are_only_added(before: State, after: State) -> Bool {
  after.forecasts.all_old_rows(before.forecasts, _ => false)
}

fn are_added_to_own_history(before: State, after: State, tx: Tx) -> Bool {
  after.forecasts.all_changes(before.forecasts, (key, _, now) => {
    (question_id, person_id, number) = key
    person_id == tx.user_id
      and now?.owner == tx.user_id
      and number == before.forecasts.count_under((question_id, person_id))
  })
}

fn are_made_in_time(before: State, after: State, tx: Tx) -> Bool {
  after.forecasts.all_changes(before.forecasts, (key, _, now) => {
    question = before.questions.get(key.0) else return false
    question.is_open() and own_day(now, tx) == question.day_at(tx.now)
  })
}

fn are_dated_in_order(before: State, after: State, tx: Tx) -> Bool {
  after.forecasts.all_changes(before.forecasts, (key, _, now) => {
    question = before.questions.get(key.0) else return false
    day = own_day(now, tx) else return false
    revised_day = own_day(before.forecasts.get((key.0, key.1, key.2 - 1)), tx) else day
    question.opened_on <= day and revised_day <= day
  })
}

// This is none if there's no such forecast, or if it isn't the caller's.
fn own_day(stored: Private<Forecast>?, tx: Tx) -> Date? {
  (try stored).read(private_rows.read_as(tx.user_id))?.day
}

// The numbers are spelled out, so that a slip in `forecasts.enter` doesn't change them too.
fn are_within_allowance(before: State, after: State, tx: Tx) -> Bool {
  after.forecasts.all_changes(before.forecasts, (key, _, _) => {
    question = before.questions.get(key.0) else return false
    key.2 < 100 + 10 * time.days_between(question.opened_on, question.day_at(tx.now))
  })
}
