// How questions and their rulings may change.
import time { Date }
import server/saved_state { Tx }
import ../blank_text { is_visible }
import ../roles { Role }
import ../rows { Question, Ruling }
import ../state { State }

pub fn check(before: State, after: State, edit tx: Tx) {
  changed_by_moderator = tx.keeps_rule(
    "only a moderator can post or change a question",
    are_changed_by_moderator(before, after, tx),
  )
  proved require changed_by_moderator

  opened_today = tx.keeps_rule(
    "a new question's first day is today, in its own time zone",
    are_opened_today(before, after, tx),
  )
  proved require opened_today

  kept_with_calendar = tx.keeps_rule(
    "a question is never removed, and keeps its time zone and its first day",
    are_kept_with_calendar(before, after),
  )
  proved require kept_with_calendar

  reworded_in_time = tx.keeps_rule(
    "a question isn't reworded once it has a forecast",
    are_reworded_in_time(before, after),
  )
  proved require reworded_in_time

  placed_in_time = tx.keeps_rule(
    "a question's season and weight don't change once it has a forecast or has closed",
    are_placed_in_time(before, after),
  )
  proved require placed_in_time

  moved_while_running = tx.keeps_rule(
    "a question only joins or leaves a season that's running",
    are_moved_while_running(before, after),
  )
  proved require moved_while_running

  ruled_on_in_order = tx.keeps_rule(
    "a ruling is only added, in its maker's name, with a known day on which the question was open",
    are_ruled_on_in_order(before, after, tx),
  )
  proved require ruled_on_in_order

  ruled_on_with_reasons = tx.keeps_rule(
    "a ruling that cancels or corrects has a reason that can be seen",
    are_ruled_on_with_reasons(before, after),
  )
  proved require ruled_on_with_reasons
}

fn are_changed_by_moderator(before: State, after: State, tx: Tx) -> Bool {
  after.questions.all_changes(before.questions, (_, _, _) => tx.role >= Role.moderator.rank())
}

fn are_opened_today(before: State, after: State, tx: Tx) -> Bool {
  after.questions.all_changes(before.questions, (_, was, now) => {
    question = now else return true
    was is not none or rows.day_in(question.zone, tx.now) == question.opened_on
  })
}

fn are_kept_with_calendar(before: State, after: State) -> Bool {
  after.questions.all_changes(before.questions, (_, was, now) => {
    earlier = was else return true
    now is some(question)
      and question.zone == earlier.zone
      and question.opened_on == earlier.opened_on
  })
}

// This is their part of the rule about blank text, which is in `State.rules`.
pub fn are_visibly_titled(before: State, after: State) -> Bool {
  after.questions.all_new_values(before.questions, it => it.wording.title, it => is_visible(it))
}

fn are_reworded_in_time(before: State, after: State) -> Bool {
  after.questions.all_changes(before.questions, (id, was, now) => {
    was is none or was?.wording == now?.wording or after.forecasts.count_under(id) == 0
  })
}

fn are_placed_in_time(before: State, after: State) -> Bool {
  after.questions.all_changes(before.questions, (id, was, now) => {
    earlier = was else return true
    earlier.wording.placement == now?.wording.placement
      or (earlier.is_open() and after.forecasts.count_under(id) == 0)
  })
}

fn are_moved_while_running(before: State, after: State) -> Bool {
  after.questions.all_changes(before.questions, (_, was, now) => {
    (left, joined) = (was?.season_id(), now?.season_id())
    left == joined or (after.is_none_or_running(left) and after.is_none_or_running(joined))
  })
}

// Rulings are only added to, so a question that has closed never opens again.
fn are_ruled_on_in_order(before: State, after: State, tx: Tx) -> Bool {
  after.questions.all_changes(before.questions, (_, was, now) => {
    question = now else return true
    earlier = was else return question.is_open()
    if question.rulings == earlier.rulings { return true }

    added = question.rulings.last() else return false
    question.rulings[..question.rulings.size - 1] == earlier.rulings
      and added.moderator_id == tx.user_id
      and is_well_dated(added, earlier, earlier.day_at(tx.now))
  })
}

fn is_well_dated(ruling: Ruling, question: Question, today: Date) -> Bool {
  if ruling.made_on != today { return false }
  outcome = ruling.outcome else return true
  question.opened_on <= outcome.known_on <= question.last_day(today)
}

// Only a first ruling that resolves its question may go without a reason.
fn are_ruled_on_with_reasons(before: State, after: State) -> Bool {
  after.questions.all_changes(before.questions, (_, was, now) => {
    question = now else return true
    if question.rulings.size == was?.rulings.size { return true }

    added = question.rulings.last() else return true
    is_visible(added.note) or (question.rulings.size == 1 and added.outcome is not none)
  })
}
