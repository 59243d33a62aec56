// How people's names may change.
import server/saved_state { Tx }
import ../blank_text { is_visible }
import ../namesakes { name_key }
import ../roles { Role }
import ../state { State }

pub fn check(before: State, after: State, edit tx: Tx) {
  // This is the only rule that's checked but not proved.
  tx.guard_rule(
    "only a moderator can set someone else's name",
    are_set_by_owner_or_moderator(before, after, tx),
  )

  unshared =
    tx.keeps_rule("nobody is given a name that another account has", are_unshared(before, after))
  proved require unshared
}

fn are_set_by_owner_or_moderator(before: State, after: State, tx: Tx) -> Bool {
  after.names.all_changes(before.names, (member_id, _, _) => member_id == tx.user_id)
    or tx.role >= Role.moderator.rank()
}

fn are_unshared(before: State, after: State) -> Bool {
  after.names.all_changes(before.names, (_, was, now) => {
    key = name_key(now else return true)
    (was is some(old_name) and name_key(old_name) == key)
      or after.names.count_by(it => it.name_key, key) == 1
  })
}

// This is their part of the rule about blank text, which is in `State.rules`.
pub fn are_visible(before: State, after: State) -> Bool {
  after.names.all_new_values(before.names, it => it, it => is_visible(it))
}
