// How seasons and their finishes may change.
import server/saved_state { Tx }
import ../blank_text { is_visible }
import ../namesakes { name_key }
import ../roles { Role }
import ../state { State }

pub fn check(before: State, after: State, edit tx: Tx) {
  changed_by_moderator = tx.keeps_rule(
    "only a moderator can start or rename a season, and none is removed",
    are_changed_by_moderator(before, after, tx),
  )
  proved require changed_by_moderator

  named_apart = tx.keeps_rule(
    "a season's name isn't blank, and differs from All time and every other season's",
    are_named_apart(before, after),
  )
  proved require named_apart

  finished_by_admin = tx.keeps_rule(
    "only an admin finishes a season, in their own name",
    are_finished_by_admin(before, after, tx),
  )
  proved require finished_by_admin

  finished_once_closed = tx.keeps_rule(
    "a season isn't finished while it has an open question",
    are_finished_once_closed(before, after),
  )
  proved require finished_once_closed

  finished_for_good = tx.keeps_rule(
    "a finished season keeps its name and its figures, and never reopens",
    are_finished_for_good(before, after),
  )
  proved require finished_for_good
}

fn are_changed_by_moderator(before: State, after: State, tx: Tx) -> Bool {
  after.seasons.all_changes(before.seasons, (_, _, now) => {
    tx.role >= Role.moderator.rank() and now is not none
  })
}

fn are_named_apart(before: State, after: State) -> Bool {
  after.seasons.all_changes(before.seasons, (_, was, now) => {
    name = now?.name else return true
    key = name_key(name)
    (was is some(earlier) and name_key(earlier.name) == key)
      or (is_visible(name)
        and key != name_key("All time")
        and after.seasons.count_by(it => it.name_key, key) == 1)
  })
}

fn are_finished_by_admin(before: State, after: State, tx: Tx) -> Bool {
  after.finishes.all_changes(before.finishes, (_, _, now) => {
    tx.role >= Role.admin.rank() and now?.admin_id == tx.user_id
  })
}

fn are_finished_once_closed(before: State, after: State) -> Bool {
  after.finishes.all_changes(before.finishes, (id, _, _) => {
    after.seasons.has(id)
      and not after.questions.all_with_key(it => it.season, id).values().any(it => it.is_open())
  })
}

fn are_finished_for_good(before: State, after: State) -> Bool {
  after.finishes.all_old_rows(before.finishes, _ => false)
    and after.seasons.all_changes(
      before.seasons,
      (id, was, _) => was is none or not before.finishes.has(id),
    )
}
