// Starting seasons, and naming them.
import calls { Edit }
import server/backend { Staff, Tx, User }
import ./access
import ./namesakes { name_key }
import ./rows { Season, SeasonName }
import ./state { State }

pub data ListedSeason { key id: Text, name: SeasonName }

// The most recently started comes first.
export query list(_: User, db: State) -> List<ListedSeason> {
  access.seasons(db).map(((id, season)) => ListedSeason { id, name: season.name })
}

// Returns the new season's id.
export mutation start(_: Staff, edit db: State, edit tx: Tx, name: SeasonName) -> Text {
  check_name_is_free(db, name)
  id = tx.new_id()
  db.seasons.insert(id, Season { name })
  id
}

// This is a record so that a refusal can point at the form's field.
pub data Naming { name: SeasonName }

export mutation rename(_: Staff, edit db: State, id: Text, change: Edit<Naming>) -> Naming {
  season = access.season(db, id)
  renamed = change.over(Naming { name: season.name })
  if name_key(renamed.name) != name_key(season.name) { check_name_is_free(db, renamed.name) }
  db.seasons.put(id, Season { name: renamed.name })
  renamed
}

fn check_name_is_free(db: State, name: Str) {
  key = name_key(name)
  if key == "" {
    fail calls.invalid("Enter a name that can be seen.", field: "name")
  }

  if key == name_key("All time") or db.seasons.count_by(it => it.name_key, key) > 0 {
    fail calls.invalid("That name is taken.", field: "name")
  }
}
