// What moderators do to questions. Each export takes `Staff`, so it refuses anyone else.
import calls { Edit, Seen }
import time { Date }
import tzdata
import server/backend { Staff, Tx }
import ./access
import ./blank_text { is_visible }
import ./rows { Clarification, Note, Outcome, Question, Remark, Ruling, Wording }
import ./state { State }

pub data Zones { names: List<Text>, last_used: Text? }

export query zones(_: Staff, db: State) -> Zones {
  Zones { names: tzdata.names(), last_used: access.questions(db).first()?.1.zone }
}

// Returns the new question's id.
export mutation post(_: Staff, edit db: State, edit tx: Tx, wording: Wording, zone: Text) -> Text {
  today = rows.day_in(zone, tx.now)
    else fail calls.invalid("Choose a time zone from the list.", field: "zone")
  check_title(wording.title)
  check_not_past(wording.expected_on, today)
  check_season_is_running(db, wording)

  id = tx.new_id()
  db.questions.insert(id, Question { wording, zone, opened_on: today })
  id
}

export mutation reword(
  _: Staff,
  edit db: State,
  edit tx: Tx,
  id: Text,
  change: Edit<Wording>,
) -> Wording {
  question = open_question(db, id)
  if db.forecasts.count_under(id) > 0 {
    fail calls.invalid(
      "Someone has forecast on this wording, so it's fixed. Add a clarification instead."
    )
  }

  wording = change.over(question.wording)
  if wording.title != question.wording.title { check_title(wording.title) }
  check_not_past(wording.expected_on, question.day_at(tx.now))
  check_season_is_running(db, question.wording)
  check_season_is_running(db, wording)
  db.questions.put(id, Question { ..question, wording })
  wording
}

export mutation clarify(_: Staff, edit db: State, edit tx: Tx, id: Text, text: Remark) {
  made_on = open_question(db, id).day_at(tx.now)
  if not is_visible(text) {
    fail calls.invalid("Enter text that can be seen.", field: "text")
  }

  db.clarifications.insert((id, tx.new_id()), Clarification {
    text,
    moderator_id: tx.user_id,
    made_on,
  })
}

fn open_question(db: State, id: Str) -> Question {
  question = access.question(db, id)
  if not question.is_open() { fail calls.invalid("This question has closed.") }
  question
}

fn check_title(title: Str) {
  if not is_visible(title) {
    fail calls.invalid("Enter a question that can be seen.", field: "title")
  }
}

fn check_not_past(expected_on: Date, today: Date) {
  if expected_on < today {
    fail calls.invalid("That date has already passed.", field: "expected_on")
  }
}

fn check_season_is_running(db: State, wording: Wording) {
  if not db.is_none_or_running(wording.placement?.season_id) {
    fail calls.invalid("That season isn't running.", field: "placement.season_id")
  }
}

// What a moderator was looking at when they ruled. If another has reworded, clarified or ruled on
// the question since, they have to look again.
pub data Basis { id: Text, wording: Wording, clarification_count: Int, ruling_count: Int }

// Resolves a question, or cancels it if there's no outcome. A later ruling corrects an earlier one.
export mutation rule(
  _: Staff,
  edit db: State,
  edit tx: Tx,
  seen: Seen<Basis>,
  outcome: Outcome?,
  note: Note,
) {
  // `State.rules` would also be kept by saving another answer or day, or by saving nothing.
  claim if succeeds {
    db.questions.row(seen.value.id) is some(ruled)
      and ruled.rulings.last() is some(saved)
      and saved.outcome == outcome
      and saved.note == note
  }

  id = seen.value.id
  var question = access.question(db, id)
  seen.check_unchanged(
    Basis {
      id,
      wording: question.wording,
      clarification_count: db.clarifications.count_under(id),
      ruling_count: question.rulings.size,
    },
    message: "Another moderator has just changed this question. Check what they did first.",
  )

  today = question.day_at(tx.now)
  if outcome is some(known) { check_known_day(question, known.known_on, today) }
  if not is_visible(note) and (outcome is none or not question.is_open()) {
    fail calls.invalid("Say why, since everyone's scores depend on it.", field: "note")
  }

  question.rulings.push(Ruling { outcome, note, moderator_id: tx.user_id, made_on: today })
  db.questions.put(id, question)
}

fn check_known_day(question: Question, known_on: Date, today: Date) {
  claim succeeds
    == (question.opened_on <= known_on <= question.last_day(today) and known_on <= today)

  if known_on > today {
    fail calls.invalid("That day hasn't come yet.", field: "known_on")
  }

  if known_on > question.last_day(today) {
    fail calls.invalid(
      "Forecasting had closed by then. Choose the day it closed, or an earlier one.",
      field: "known_on",
    )
  }

  if known_on < question.opened_on {
    fail calls.invalid(
      "That's before the question was posted. If the answer was already known, cancel it.",
      field: "known_on",
    )
  }
}
