// What the server saves, and the rules that it follows. Rows are held in memory, and each change is
// synced to a log on disk before the reply is sent.
import time
import server/members
import server/private_rows { Private }
import server/saved_state
import server/store
import ./blank_text { is_visible }
import ./changes
import ./namesakes { name_key }
import ./roles { Role }
import ./rows { Clarification, Finish, Forecast, ForecastKey, Question, Season }

// A form shows the message that follows each `where`.
pub type UserName = Text
  where not it.is_blank() and it.char_count() <= 100, "Enter a name of up to 100 characters."

// This isn't a unique index, since older data may have namesakes.
pub data NameIndexes { name_key: store.Index<Text> }

pub NameIndexes is store.Indexes<Text, UserName> {
  fn add_keys(edit self, _user_id: Text, name: UserName) { @name_key.add(name_key(name)) }
}

pub data QuestionIndexes { season: store.Index<Text> }

pub QuestionIndexes is store.Indexes<Text, Question> {
  fn add_keys(edit self, _id: Text, question: Question) {
    if question.wording.placement is some(placement) { @season.add(placement.season_id) }
  }
}

// `first` has each person's first forecast under its question, so forecasters are cheap to count.
pub data ForecastIndexes { first: store.Index<Text> }

pub ForecastIndexes is store.Indexes<ForecastKey, Private<Forecast>> {
  fn add_keys(edit self, key: ForecastKey, _forecast: Private<Forecast>) {
    (question_id, _, number) = key
    if number == 0 { @first.add(question_id) }
  }
}

pub data SeasonIndexes { name_key: store.Index<Text> }

pub SeasonIndexes is store.Indexes<Text, Season> {
  fn add_keys(edit self, _id: Text, season: Season) { @name_key.add(name_key(season.name)) }
}

pub type State {
  // By user id. Forecasters see these, and never each other's email addresses.
  pub names: store.Table<Text, UserName, store.InMemory, NameIndexes> = store.Table(),
  // By id.
  pub questions: store.Table<Text, Question, store.InMemory, QuestionIndexes> = store.Table(),
  // By the question's id, and then an id of its own.
  pub clarifications: store.Table<(Text, Text), Clarification> = store.Table(),
  pub forecasts: store.Table<ForecastKey, Private<Forecast>, store.InMemory, ForecastIndexes> =
    store.Table(),
  pub seasons: store.Table<Text, Season, store.InMemory, SeasonIndexes> = store.Table(),  // by id
  pub finishes: store.Table<Text, Finish> = store.Table(),  // by the season's id
}

pub State is store.Tables

pub fn State.is_none_or_running(self, season_id: Text?) -> Bool {
  id = season_id else return true
  @seasons.has(id) and not @finishes.has(id)
}

pub const database = saved_state.Database<State>.new()

// Users sign in with an email address that they've shown is theirs. Their session is in a cookie.
pub const store_options: saved_state.Options = saved_state.Options {
  members: members.Options {
    token_transport: :cookie,
    names: :confirmed_emails,
    // So that an admin who leaves can be removed by another.
    top_role: Role.admin.rank(),
  },
}

pub State is saved_state.Stored {
  keeps_members = true
  keeps_jobs = true
  staff_role = Role.moderator.rank()  // The lowest rank for an export that takes `Staff`.

  // This runs after every change. If a rule is broken, nothing is saved. Each `proved require` also
  // has `stet prove` show that no mutation can break its rule.
  fn rules(before: State, after: State, edit tx: saved_state.Tx) {
    State { names, questions, clarifications, forecasts, seasons, finishes } = after
    is_moderator = tx.role >= Role.moderator.rank()

    only_own_name = names.all_changes(before.names, (member_id, _, _) => member_id == tx.user_id)
    tx.guard_rule("only a moderator can set someone else's name", only_own_name or is_moderator)

    are_names_unshared = names.all_changes(before.names, (_, was, now) => {
      key = name_key(now else return true)
      (was is some(old_name) and name_key(old_name) == key)
        or names.count_by(it => it.name_key, key) == 1
    })

    kept_names =
      tx.keeps_rule("nobody is given a name that another account has", are_names_unshared)
    proved require kept_names

    kept_visible = tx.keeps_rule(
      "a new name, title or clarification isn't blank to the eye",
      names.all_new_values(before.names, it => it, it => is_visible(it))
        and questions.all_new_values(before.questions, it => it.wording.title, it => is_visible(it))
        and clarifications.all_new_values(
          before.clarifications,
          it => it.text,
          it => is_visible(it),
        ),
    )
    proved require kept_visible

    kept_moderation = tx.keeps_rule(
      "only a moderator can post or change a question",
      questions.all_changes(before.questions, (_, _, _) => is_moderator),
    )
    proved require kept_moderation

    kept_opening = tx.keeps_rule(
      "a new question's first day is today, in its own time zone",
      questions.all_changes(
        before.questions,
        (_, was, now) => changes.opens_today(was, now, tx.now),
      ),
    )
    proved require kept_opening

    kept_calendar = tx.keeps_rule(
      "a question is never removed, and keeps its time zone and its first day",
      questions.all_changes(before.questions, (_, was, now) => changes.keeps_calendar(was, now)),
    )
    proved require kept_calendar

    kept_rulings = tx.keeps_rule(
      "a ruling is only added, in its maker's name, with a known day on which the question was open",
      questions.all_changes(
        before.questions,
        (_, was, now) => changes.only_adds_ruling(was, now, tx.user_id, tx.now),
      ),
    )
    proved require kept_rulings

    kept_reasons = tx.keeps_rule(
      "a ruling that cancels or corrects has a reason that can be seen",
      questions.all_changes(before.questions, (_, was, now) => changes.gives_reason(was, now)),
    )
    proved require kept_reasons

    is_worded_in_time = questions.all_changes(before.questions, (id, was, now) => {
      was is none or was?.wording == now?.wording or forecasts.count_under(id) == 0
    })

    kept_wording =
      tx.keeps_rule("a question isn't reworded once it has a forecast", is_worded_in_time)
    proved require kept_wording

    are_only_added = clarifications.all_changes(before.clarifications, (_, was, now) => {
      was is none and is_moderator and now?.moderator_id == tx.user_id
    })

    kept_clarifications = tx.keeps_rule(
      "a clarification is only added, by a moderator in their own name",
      are_only_added,
    )
    proved require kept_clarifications

    are_clarified_in_time = clarifications.all_changes(before.clarifications, (key, _, now) => {
      question = before.questions.get(key.0) else return false
      question.is_open() and now?.made_on == question.day_at(tx.now)
    })

    kept_clarified_in_time = tx.keeps_rule(
      "a clarification is dated today, and its question is open",
      are_clarified_in_time,
    )
    proved require kept_clarified_in_time

    kept_forecasts = tx.keeps_rule(
      "a forecast is never changed or removed",
      forecasts.all_old_rows(before.forecasts, _ => false),
    )
    proved require kept_forecasts

    are_own = forecasts.all_changes(before.forecasts, (key, _, stored) => {
      (question_id, person_id, number) = key
      person_id == tx.user_id
        and stored?.owner == tx.user_id
        and number == before.forecasts.count_under((question_id, person_id))
    })

    kept_own = tx.keeps_rule("a forecast goes at the end of its author's own history", are_own)
    proved require kept_own

    are_timely = forecasts.all_changes(before.forecasts, (key, _, new_row) => {
      question = before.questions.get(key.0) else return false
      stored = new_row else return false
      day = stored.read(private_rows.read_as(tx.user_id))?.day
      question.is_open() and day == question.day_at(tx.now)
    })

    kept_timely = tx.keeps_rule("a forecast is dated today, and its question is open", are_timely)
    proved require kept_timely

    are_in_order = forecasts.all_changes(before.forecasts, (key, _, new_row) => {
      reader = private_rows.read_as(tx.user_id)
      question = before.questions.get(key.0) else return false
      stored = new_row else return false
      day = stored.read(reader)?.day else return false
      if day < question.opened_on { return false }
      previous = before.forecasts.get((key.0, key.1, key.2 - 1)) else return true
      revised = previous.read(reader) else return true
      revised.day <= day
    })

    kept_order = tx.keeps_rule(
      "a forecast isn't dated before its question, or before the forecast that it revises",
      are_in_order,
    )
    proved require kept_order

    are_few = forecasts.all_changes(before.forecasts, (key, _, _) => {
      question = before.questions.get(key.0) else return false
      key.2 < 100 + 10 * time.days_between(question.opened_on, question.day_at(tx.now))
    })

    kept_few = tx.keeps_rule(
      "a history has at most 100 forecasts, and 10 more for each day since its question was posted",
      are_few,
    )
    proved require kept_few

    kept_seasons = tx.keeps_rule(
      "only a moderator can start or rename a season, and none is removed",
      seasons.all_changes(before.seasons, (_, _, now) => is_moderator and now is not none),
    )
    proved require kept_seasons

    are_seasons_distinct = seasons.all_changes(before.seasons, (_, was, now) => {
      name = now?.name else return true
      key = name_key(name)
      (was is some(old_season) and name_key(old_season.name) == key)
        or (is_visible(name)
          and key != name_key("All time")
          and seasons.count_by(it => it.name_key, key) == 1)
    })

    kept_season_names = tx.keeps_rule(
      "a season's name isn't blank, and differs from All time and every other season's",
      are_seasons_distinct,
    )
    proved require kept_season_names

    are_placed_in_time = questions.all_changes(before.questions, (id, was, now) => {
      old_question = was else return true
      old_question.wording.placement == now?.wording.placement
        or (old_question.is_open() and forecasts.count_under(id) == 0)
    })

    kept_placements = tx.keeps_rule(
      "a question's season and weight don't change once it has a forecast or has closed",
      are_placed_in_time,
    )
    proved require kept_placements

    are_moved_while_running = questions.all_changes(before.questions, (_, was, now) => {
      (left, joined) = (was?.season_id(), now?.season_id())
      left == joined or (after.is_none_or_running(left) and after.is_none_or_running(joined))
    })

    kept_moves = tx.keeps_rule(
      "a question only joins or leaves a season that's running",
      are_moved_while_running,
    )
    proved require kept_moves

    are_finished_by_admin = finishes.all_changes(before.finishes, (_, _, now) => {
      tx.role >= Role.admin.rank() and now?.admin_id == tx.user_id
    })

    kept_finishers =
      tx.keeps_rule("only an admin finishes a season, in their own name", are_finished_by_admin)
    proved require kept_finishers

    are_finished_in_time = finishes.all_changes(before.finishes, (id, _, _) => {
      seasons.has(id)
        and not questions.all_with_key(it => it.season, id).values().any(it => it.is_open())
    })

    kept_finished_in_time =
      tx.keeps_rule("a season isn't finished while it has an open question", are_finished_in_time)
    proved require kept_finished_in_time

    kept_finishes = tx.keeps_rule(
      "a finished season keeps its name and its figures, and never reopens",
      finishes.all_old_rows(before.finishes, _ => false)
        and seasons.all_changes(
          before.seasons,
          (id, was, _) => was is none or not before.finishes.has(id),
        ),
    )
    proved require kept_finishes
  }
}
