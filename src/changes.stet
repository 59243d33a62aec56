// How saved rows may change. `State.rules` holds every mutation to these.
import time { Date }
import ./blank_text { is_visible }
import ./rows { Question, Ruling }

pub fn opens_today(before: Question?, after: Question?, now: Moment) -> Bool {
  question = after else return true
  before is not none or rows.day_in(question.zone, now) == question.opened_on
}

pub fn keeps_calendar(before: Question?, after: Question?) -> Bool {
  was = before else return true
  after is some(now) and now.zone == was.zone and now.opened_on == was.opened_on
}

// Rulings are only added to, so a question that has closed never opens again.
pub fn only_adds_ruling(before: Question?, after: Question?, user_id: Str, now: Moment) -> Bool {
  question = after else return true
  was = before else return question.is_open()
  if question.rulings == was.rulings { return true }

  added = question.rulings.last() else return false
  question.rulings[..question.rulings.size - 1] == was.rulings
    and added.moderator_id == user_id
    and is_well_dated(added, was, was.day_at(now))
}

fn is_well_dated(ruling: Ruling, question: Question, today: Date) -> Bool {
  if ruling.made_on != today { return false }
  outcome = ruling.outcome else return true
  question.opened_on <= outcome.known_on <= question.last_day(today)
}

// Only a first ruling that resolves its question may go without a reason.
pub fn gives_reason(before: Question?, after: Question?) -> Bool {
  question = after else return true
  if question.rulings.size == before?.rulings.size { return true }

  added = question.rulings.last() else return true
  is_visible(added.note) or (question.rulings.size == 1 and added.outcome is not none)
}
