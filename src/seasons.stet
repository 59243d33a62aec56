// Starting, renaming and finishing seasons.
import calls { Edit, Seen }
import server/backend { Staff, Tx, User }
import ../share/direction { isolated }
import ./access
import ./blank_text { is_visible }
import ./leaderboard
import ./ledger
import ./namesakes { name_key }
import ./roles { Role }
import ./rows { Counted, Season, SeasonName }
import ./state { State }

pub data ListedSeason { key id: Text, name: SeasonName, is_finished: Bool }

// The most recently started comes first.
export query list(_: User, db: State) -> List<ListedSeason> {
  access.seasons(db)
    .map(((id, season)) => ListedSeason { id, name: season.name, is_finished: db.finishes.has(id) })
}

// Returns the new season's id.
export mutation start(_: Staff, edit db: State, edit tx: Tx, name: SeasonName) -> Text {
  check_name_is_visible(name)
  check_name_is_free(db, name)
  id = tx.new_id()
  db.seasons.insert(id, Season { name })
  id
}

// This is a record so that a refusal can point at the form's field.
pub data Naming { name: SeasonName }

export mutation rename(_: Staff, edit db: State, id: Text, change: Edit<Naming>) -> Naming {
  season = running_season(db, id)
  renamed = change.over(Naming { name: season.name })
  check_name_is_visible(renamed.name)
  is_respelled = name_key(renamed.name) == name_key(season.name)
  if not is_respelled { check_name_is_free(db, renamed.name) }
  db.seasons.put(id, Season { name: renamed.name })
  renamed
}

fn running_season(db: State, id: Str) -> Season {
  if db.finishes.has(id) { fail calls.invalid("This season has finished.") }
  access.season(db, id)
}

fn check_name_is_visible(name: Str) {
  if not is_visible(name) {
    fail calls.invalid("Enter a name that can be seen.", field: "name")
  }
}

fn check_name_is_free(db: State, name: Str) {
  key = name_key(name)
  if key == name_key("All time") or db.seasons.count_by(it => it.name_key, key) > 0 {
    fail calls.invalid("That name is taken.", field: "name")
  }
}

// What an admin was looking at when they finished a season. `ruling_count` is over all of its
// questions. Any ruling raises it, and nothing lowers it, since a closed question can't be moved.
pub data FinishBasis { id: Text, ruling_count: Int }

pub fn FinishBasis.new(id: Str, questions: [Counted]) -> FinishBasis {
  FinishBasis { id, ruling_count: questions.sum(it => it.ruling_count) }
}

export mutation finish(_: Staff, edit db: State, edit tx: Tx, seen: Seen<FinishBasis>) {
  // `State.rules` would also be kept by refusing every call, or by saving other figures.
  spec counted = ledger.counted(old db, seen.value.id)
  claim succeeds
    == ((old tx).role >= Role.admin.rank()
      and (old db).seasons.row(seen.value.id) is not none
      and (old db).finishes.row(seen.value.id) is none
      and every it in counted { it.ruling_count > 0 }
      and counted.sum(it => it.ruling_count) == seen.value.ruling_count)
  claim if succeeds {
    db.finishes.row(seen.value.id) is some(saved)
      and identical(saved.questions, counted)
      and leaderboard.is_up_to_date(old db, saved)
  }

  if tx.role < Role.admin.rank() { fail calls.forbidden("Only an admin can finish a season.") }

  id = seen.value.id
  _ = running_season(db, id)
  questions = access.season_questions(db, id)
  open = questions.filter(it => it.is_open())
  if not open.is_empty() {
    titles = open.map(it => "“{isolated(access.question(db, it.id).wording.title)}”").join(", ")
    fail calls.invalid("First resolve or cancel what's still open: {titles}.")
  }

  // The rule against finishing with an open question goes by the index, and not by that list.
  proof ledger.all_are_closed(db, id)
  prove every it in db.questions.all_with_key(by => by.season, id).values() { it.season_id() == id }
  prove every it in db.questions.all_with_key(by => by.season, id).values() { not it.is_open() }

  seen.check_unchanged(
    FinishBasis(id, questions),
    message: "A ruling has changed since you looked. Check who would win first.",
  )

  db.finishes.insert(id, leaderboard.finish(db, questions, tx.user_id))
}
