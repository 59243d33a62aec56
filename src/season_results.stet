// How people are doing in each season.
import server/backend { User }
import ../share/points { Percent }
import ./access
import ./account
import ./daily
import ./leaderboard { Leaderboard, Standing }
import ./ledger
import ./ranking
import ./rows { Counted, Forecast, SeasonName, Status }
import ./scoring
import ./seasons { FinishBasis }
import ./state { State }

// How one person did on one of a season's questions.
pub type Showing =
  | hidden  // It's someone else, and the question is now open or canceled.
  | no_forecast
  | not_scored(latest: Percent)
  | scored(last_counted: Percent, days: Int, season_points: Int)

pub fn Showing.points(self) -> Int? {
  if self is :scored(_, _, season_points) { season_points } else { none }
}

pub data SeasonQuestion {
  counted: Counted,
  title: Text,
  status: Status,  // as the season counts it
  is_ruled_on_since: Bool,
  showing: Showing,
}

pub data SeasonPage {
  id: Text,
  name: SeasonName,
  finished_by: Text?,  // the admin's name, or none while it's running
  board: Leaderboard,
  person_id: Text,  // whose figures `questions` and `total` have
  questions: List<SeasonQuestion>,
  total: Int?,         // their season points, if they're ranked
  basis: FinishBasis,  // what to send back to finish it
}

// It has the figures of `picked_id` if they're ranked in the season, and otherwise the user's own.
export query one(user: User, db: State, id: Text, picked_id: Text?) -> SeasonPage {
  claim succeeds == (db.seasons.row(id) is not none)
  claim if succeeds {
    are_figures(db, id, result.questions.map(it => it.counted), result.board)
  }

  claim if succeeds {
    is_offered = any it in result.board.standings { it.person_id == picked_id }
    if is_offered { result.person_id == picked_id } else { result.person_id == user.id }
  }

  claim if succeeds {
    every it in result.questions { is_due(db, user.id, result.person_id, it) }
  }

  // The total agrees with the standings, and in a running season with the rows too.
  claim if succeeds {
    is_total(result.total, result.person_id, result.board.standings)
  }

  claim if succeeds and db.finishes.row(id) is none {
    result.questions.sum(it => it.showing.points() else 0) == (result.total else 0)
  }

  name = access.season(db, id).name
  (counted, board) = figures(db, id)
  person_id = board.standings.first_where(it => it.person_id == picked_id)?.person_id else user.id
  questions = counted.map(it => show_question(db, user, person_id, it))
  proof ledger.unscored_earn_nothing(db, counted, person_id)
  prove if db.finishes.row(id) is none {
    questions.sum(it => it.showing.points() else 0)
      == ledger.weighted_points(db, counted, person_id)
  }

  total = board.standings.first_where(it => it.person_id == person_id)?.points
  prove if db.finishes.row(id) is none {
    (total else 0) == ledger.weighted_points(db, counted, person_id)
  }

  SeasonPage {
    id,
    name,
    finished_by: db.finishes.get(id).map(it => account.name_of(db, it.admin_id)),
    board,
    person_id,
    questions,
    total,
    basis: FinishBasis(id, counted),
  }
}

// A season's questions as it counts them, and what they add up to.
fn figures(db: State, id: Str) -> (List<Counted>, Leaderboard) {
  claim are_figures(db, id, result.0, result.1)

  if db.finishes.get(id) is some(finish) {
    return (finish.questions, leaderboard.as_finished(db, finish))
  }

  counted = access.season_questions(db, id)
  (counted, leaderboard.over(db, counted))
}

// A finished season's figures depend only on its Finish, which `State.rules` never lets change.
spec fn are_figures(db: State, id: Str, questions: [Counted], board: Leaderboard) -> Bool {
  if db.finishes.row(id) is some(finish) {
    identical(questions, finish.questions) and leaderboard.has_figures_of(finish, board)
  } else {
    identical(questions, ledger.counted(db, id))
      and leaderboard.are_standings(db, questions, board.standings)
  }
}

fn show_question(db: State, user: User, person_id: Str, counted: Counted) -> SeasonQuestion {
  claim identical(result.counted, counted) and is_due(db, user.id, person_id, result)
  claim if counted.outcome == ledger.outcome(db, counted.id) {
    (result.showing.points() else 0)
      == counted.weight
        * (2_500 * ledger.days(db, counted.id, person_id) - ledger.error(db, counted.id, person_id))
  }

  question = db.questions.get(counted.id) else panic("a question is never removed")
  visible = access.visible_history(db, user, counted.id, person_id)
  SeasonQuestion {
    counted,
    title: question.wording.title,
    status: counted.status(),
    is_ruled_on_since: question.rulings.size > counted.ruling_count,
    showing: if visible is some(history) { showing_of(history, counted) } else { :hidden },
  }
}

fn showing_of(history: [Forecast], counted: Counted) -> Showing {
  claim sums_up(result, history, counted)

  latest = history.last()?.percent else return :no_forecast
  outcome = counted.outcome else return :not_scored(latest)
  scored = scoring.score_each(history, outcome)
  last_counted = scored.last_where(it => it.days > 0) else return :not_scored(latest)
  score = scoring.total(scored)
  :scored(last_counted.percent, score.days, counted.weight * score.points())
}

// Whether a row has this person's figures, or else is hidden just if the viewer mayn't see them.
spec fn is_due(db: State, viewer_id: Str, person_id: Str, row: SeasonQuestion) -> Bool {
  is_resolved = ledger.outcome(db, row.counted.id) is not none
  if person_id != viewer_id and not is_resolved { return row.showing is :hidden }
  if is_resolved or ledger.authors_own_their_forecasts(db) {
    sums_up(row.showing, ledger.history(db, row.counted.id, person_id), row.counted)
  }
}

// The last forecast that counted is the one that stood on the day before the outcome was known.
spec fn sums_up(showing: Showing, history: [Forecast], counted: Counted) -> Bool {
  latest = history.last() else return showing is :no_forecast
  outcome = counted.outcome else return showing == :not_scored(latest.percent)
  known = outcome.known_on.day_number()
  if daily.days(history, known) == 0 { return showing == :not_scored(latest.percent) }
  showing is :scored(last_counted, days, season_points)
    and last_counted == daily.standing(history, known - 1)
    and days == daily.days(history, known)
    and season_points
      == counted.weight * (2_500 * days - daily.error(history, known, outcome.answer))
}

spec fn is_total(total: Int?, person_id: Str, standings: [Standing]) -> Bool {
  earned = total else return every it in standings { it.person_id != person_id }
  any it in standings { it.person_id == person_id and it.points == earned }
}

// The id of the most recently started season that has anyone ranked.
export query latest_ranked(_: User, db: State) -> Text? {
  claim succeeds

  access.seasons(db).first_where(((id, _)) => has_anyone_ranked(db, id))?.0
}

// This goes a question at a time, since the first that's resolved usually settles it.
fn has_anyone_ranked(db: State, id: Str) -> Bool {
  if db.finishes.get(id) is some(finish) { return not finish.standings.is_empty() }
  access.season_questions(db, id).any(it => not leaderboard.over(db, [it]).standings.is_empty())
}

pub data SeasonPlace { key id: Text, name: Text, is_finished: Bool, rank: Int?, points: Int }

// The seasons in which someone is ranked. The most recently started comes first.
export query of_person(_: User, db: State, person_id: Text) -> List<SeasonPlace> {
  claim succeeds and every place in result { is_place(db, person_id, place) }

  access.seasons(db).filter_map(((id, season)) => place_in(db, id, season.name, person_id))
}

fn place_in(db: State, id: Str, name: Str, person_id: Str) -> SeasonPlace? {
  claim if result is some(place) { is_place(db, person_id, place) }

  (_, board) = figures(db, id)
  standing = try board.standings.first_where(it => it.person_id == person_id)
  SeasonPlace {
    id,
    name,
    is_finished: db.finishes.has(id),
    rank: standing.rank,
    points: standing.points,
  }
}

spec fn is_place(db: State, person_id: Str, place: SeasonPlace) -> Bool {
  if db.finishes.row(place.id) is some(finish) {
    place.is_finished and any it in finish.standings {
      it.person_id == person_id
        and it.rank == place.rank
        and ranking.worth(it.weighted) == place.points
    }
  } else {
    not place.is_finished
      and place.points == ledger.weighted_points(db, ledger.counted(db, place.id), person_id)
  }
}
