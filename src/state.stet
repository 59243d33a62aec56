// What the server saves. Rows are held in memory, and each change is synced to a log on disk before
// the reply is sent. The rules for each table are in rules/.
import server/members
import server/private_rows { Private }
import server/saved_state
import server/store
import ./namesakes { name_key }
import ./roles { Role }
import ./rows { Clarification, Finish, Forecast, ForecastKey, Question, Season }
import ./rules/clarification_rules
import ./rules/forecast_rules
import ./rules/name_rules
import ./rules/question_rules
import ./rules/season_rules

// A form shows the message that follows each `where`.
pub type UserName = Text
  where not it.is_blank() and it.char_count() <= 100, "Enter a name of up to 100 characters."

// This isn't a unique index, since older data may have namesakes.
pub data NameIndexes { name_key: store.Index<Text> }

pub NameIndexes is store.Indexes<Text, UserName> {
  fn add_keys(edit self, _user_id: Text, name: UserName) { @name_key.add(name_key(name)) }
}

pub data QuestionIndexes { season: store.Index<Text> }

pub QuestionIndexes is store.Indexes<Text, Question> {
  fn add_keys(edit self, _id: Text, question: Question) {
    if question.wording.placement is some(placement) { @season.add(placement.season_id) }
  }
}

// `first` has each person's first forecast under its question, so forecasters are cheap to count.
pub data ForecastIndexes { first: store.Index<Text> }

pub ForecastIndexes is store.Indexes<ForecastKey, Private<Forecast>> {
  fn add_keys(edit self, key: ForecastKey, _forecast: Private<Forecast>) {
    (question_id, _, number) = key
    if number == 0 { @first.add(question_id) }
  }
}

pub data SeasonIndexes { name_key: store.Index<Text> }

pub SeasonIndexes is store.Indexes<Text, Season> {
  fn add_keys(edit self, _id: Text, season: Season) { @name_key.add(name_key(season.name)) }
}

pub type State {
  // By user id. Forecasters see these, and never each other's email addresses.
  pub names: store.Table<Text, UserName, store.InMemory, NameIndexes> = store.Table(),
  // By id.
  pub questions: store.Table<Text, Question, store.InMemory, QuestionIndexes> = store.Table(),
  // By the question's id, and then an id of its own.
  pub clarifications: store.Table<(Text, Text), Clarification> = store.Table(),
  pub forecasts: store.Table<ForecastKey, Private<Forecast>, store.InMemory, ForecastIndexes> =
    store.Table(),
  pub seasons: store.Table<Text, Season, store.InMemory, SeasonIndexes> = store.Table(),  // by id
  pub finishes: store.Table<Text, Finish> = store.Table(),  // by the season's id
}

pub State is store.Tables

pub fn State.is_none_or_running(self, season_id: Text?) -> Bool {
  id = season_id else return true
  @seasons.has(id) and not @finishes.has(id)
}

pub const database = saved_state.Database<State>.new()

// Users sign in with an email address that they've shown is theirs. Their session is in a cookie.
pub const store_options: saved_state.Options = saved_state.Options {
  members: members.Options {
    token_transport: :cookie,
    names: :confirmed_emails,
    // So that an admin who leaves can be removed by another.
    top_role: Role.admin.rank(),
  },
}

pub State is saved_state.Stored {
  keeps_members = true
  keeps_jobs = true
  staff_role = Role.moderator.rank()  // The lowest rank for an export that takes `Staff`.

  // This runs after every change. If a rule is broken, nothing is saved. Each `proved require` in
  // these files also has `stet prove` show that no mutation can break its rule.
  fn rules(before: State, after: State, edit tx: saved_state.Tx) {
    // A new table won't compile until it's listed here, as a reminder to give it rules.
    State { names: _, questions: _, clarifications: _, forecasts: _, seasons: _, finishes: _ } =
      after

    name_rules.check(before, after, edit tx)
    question_rules.check(before, after, edit tx)
    clarification_rules.check(before, after, edit tx)
    forecast_rules.check(before, after, edit tx)
    season_rules.check(before, after, edit tx)

    // This rule spans three tables. Stet also needs a `proved require` here to pass on the others.
    visible = tx.keeps_rule(
      "a new name, title or clarification isn't blank to the eye",
      name_rules.are_visible(before, after)
        and question_rules.are_visibly_titled(before, after)
        and clarification_rules.are_visible(before, after),
    )
    proved require visible
  }
}
