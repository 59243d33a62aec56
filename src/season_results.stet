// How people are doing in each season.
import server/backend { User }
import ./access
import ./account
import ./leaderboard { Leaderboard }
import ./rows { Counted, SeasonName }
import ./scoring
import ./state { State }

pub data SeasonQuestion {
  counted: Counted,
  title: Text,
  is_ruled_on_since: Bool,
  my_points: Int?,  // the user's season points, if they have a scored day
}

pub data SeasonPage {
  id: Text,
  name: SeasonName,
  finished_by: Text?,  // the admin's name, or none while it's running
  board: Leaderboard,
  questions: List<SeasonQuestion>,
}

export query one(user: User, db: State, id: Text) -> SeasonPage {
  name = access.season(db, id).name
  (counted, board) = figures(db, id)
  SeasonPage {
    id,
    name,
    finished_by: db.finishes.get(id).map(it => account.name_of(db, it.admin_id)),
    board,
    questions: counted.map(it => show_question(db, user, it)),
  }
}

// A season's questions as it counts them, and what they add up to.
fn figures(db: State, id: Str) -> (List<Counted>, Leaderboard) {
  if db.finishes.get(id) is some(finish) {
    return (finish.questions, leaderboard.as_finished(db, finish))
  }

  counted = access.season_questions(db, id)
  (counted, leaderboard.over(db, counted))
}

fn show_question(db: State, user: User, counted: Counted) -> SeasonQuestion {
  question = db.questions.get(counted.id) else panic("a question is never removed")
  SeasonQuestion {
    counted,
    title: question.wording.title,
    is_ruled_on_since: question.rulings.size > counted.ruling_count,
    my_points: own_points(db, user, counted),
  }
}

fn own_points(db: State, user: User, counted: Counted) -> Int? {
  outcome = try counted.outcome
  score = scoring.total(scoring.score_each(access.own_history(db, user, counted.id), outcome))
  if score.days > 0 { counted.weight * score.points() } else { none }
}

// The id of the most recently started season that has anyone ranked.
export query latest_ranked(_: User, db: State) -> Text? {
  access.seasons(db).first_where(((id, _)) => has_anyone_ranked(db, id))?.0
}

// This goes a question at a time, since the first that's resolved usually settles it.
fn has_anyone_ranked(db: State, id: Str) -> Bool {
  if db.finishes.get(id) is some(finish) { return not finish.standings.is_empty() }
  access.season_questions(db, id).any(it => not leaderboard.over(db, [it]).standings.is_empty())
}

pub data SeasonPlace { key id: Text, name: Text, is_finished: Bool, rank: Int?, points: Int }

// The seasons in which someone is ranked. The most recently started comes first.
export query of_person(_: User, db: State, person_id: Text) -> List<SeasonPlace> {
  access.seasons(db).filter_map(((id, season)) => place_in(db, id, season.name, person_id))
}

fn place_in(db: State, id: Str, name: Str, person_id: Str) -> SeasonPlace? {
  (_, board) = figures(db, id)
  standing = try board.standings.first_where(it => it.person_id == person_id)
  SeasonPlace {
    id,
    name,
    is_finished: db.finishes.has(id),
    rank: standing.rank,
    points: standing.weighted.points(),
  }
}
