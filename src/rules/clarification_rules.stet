// How clarifications may change.
import server/saved_state { Tx }
import ../blank_text { is_visible }
import ../roles { Role }
import ../state { State }

pub fn check(before: State, after: State, edit tx: Tx) {
  only_added = tx.keeps_rule(
    "a clarification is only added, by a moderator in their own name",
    are_only_added(before, after, tx),
  )
  proved require only_added

  made_in_time = tx.keeps_rule(
    "a clarification is dated today, and its question is open",
    are_made_in_time(before, after, tx),
  )
  proved require made_in_time
}

fn are_only_added(before: State, after: State, tx: Tx) -> Bool {
  after.clarifications.all_changes(before.clarifications, (_, was, now) => {
    was is none and tx.role >= Role.moderator.rank() and now?.moderator_id == tx.user_id
  })
}

fn are_made_in_time(before: State, after: State, tx: Tx) -> Bool {
  after.clarifications.all_changes(before.clarifications, (key, _, now) => {
    question = before.questions.get(key.0) else return false
    question.is_open() and now?.made_on == question.day_at(tx.now)
  })
}

// This is their part of the rule about blank text, which is in `State.rules`.
pub fn are_visible(before: State, after: State) -> Bool {
  after.clarifications.all_new_values(before.clarifications, it => it.text, it => is_visible(it))
}
