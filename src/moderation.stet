// What moderators do to questions. Each export takes `Staff`, so it refuses anyone else.
import calls
import time { Date }
import tzdata
import server/backend { Staff, Tx }
import ./access
import ./rows { Question, Wording }
import ./state { State }

pub data Zones { names: List<Text>, last_used: Text? }

export query zones(_: Staff, db: State) -> Zones {
  Zones { names: tzdata.names(), last_used: access.questions(db).first()?.1.zone }
}

// Returns the new question's id.
export mutation post(_: Staff, edit db: State, edit tx: Tx, wording: Wording, zone: Text) -> Text {
  today = rows.day_in(zone, tx.now)
    else fail calls.invalid("Choose a time zone from the list.", field: "zone")
  check_not_past(wording.expected_on, today)

  id = tx.new_id()
  db.questions.insert(id, Question { wording, zone, opened_on: today })
  id
}

fn check_not_past(expected_on: Date, today: Date) {
  if expected_on < today {
    fail calls.invalid("That date has already passed.", field: "expected_on")
  }
}
