// How people are doing in each season.
import server/backend { User }
import ./access
import ./leaderboard { Leaderboard }
import ./rows { Counted, SeasonName }
import ./scoring
import ./state { State }

pub data SeasonQuestion {
  counted: Counted,
  title: Text,
  my_points: Int?,  // the user's season points, if they have a scored day
}

pub data SeasonPage {
  id: Text,
  name: SeasonName,
  board: Leaderboard,
  questions: List<SeasonQuestion>,
}

export query one(user: User, db: State, id: Text) -> SeasonPage {
  name = access.season(db, id).name
  counted = access.season_questions(db, id)
  SeasonPage {
    id,
    name,
    board: leaderboard.over(db, counted),
    questions: counted.map(it => show_question(db, user, it)),
  }
}

fn show_question(db: State, user: User, counted: Counted) -> SeasonQuestion {
  question = db.questions.get(counted.id) else panic("a question is never removed")
  SeasonQuestion {
    counted,
    title: question.wording.title,
    my_points: own_points(db, user, counted),
  }
}

fn own_points(db: State, user: User, counted: Counted) -> Int? {
  outcome = try counted.outcome
  score = scoring.total(scoring.score_each(access.own_history(db, user, counted.id), outcome))
  if score.days > 0 { counted.weight * score.points() } else { none }
}

// The id of the most recently started season that has anyone ranked.
export query latest_ranked(_: User, db: State) -> Text? {
  access.seasons(db).first_where(((id, _)) => has_anyone_ranked(db, id))?.0
}

// This goes a question at a time, since the first that's resolved usually settles it.
fn has_anyone_ranked(db: State, id: Str) -> Bool {
  access.season_questions(db, id).any(it => not leaderboard.over(db, [it]).standings.is_empty())
}
