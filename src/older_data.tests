// Starts the server on data that earlier releases saved. Their tables are declared here with no
// rules, so they can hold what today's would refuse.
import test_tabs { css }
import time { Date }
import server/members
import server/private_rows { Private }
import server/rules
import server/saved_state
import server/scenarios
import server/store
import ../share/points { Percent, Score }
import ./calibration { Band, Calibration }
import ./helpers {
  forecast, joined, march, own_name, play_with, posted, rename_season, rename_to, resolve,
  reword_to, signed_in, skip_days, standings_in, started, worded, worded_in,
}
import ./main
import ./people
import ./questions
import ./results
import ./rows { Counted, Forecast, ForecastKey, Outcome, Question, Ruling, Season, Weight, Wording }
import ./seasons
import ./state { UserName }

// Adds an account for each of `people`, and has `save` fill the tables, given their ids. It then
// runs today's server on that. Those in `invited` have no password yet.
fn main_after_saving<S: saved_state.Stored>(
  people: [Str],
  invited: [Str] = [],
  save: pure fn(edit S, [Text]),
) -> u8 {
  database = saved_state.Database<S>.new()
  {
    with saved_state.Store = database.open(state.store_options) {
      chosen = members.hash_password("a-password", database)
      database.change(rules.no_caller(), (db, tx) => {
        var ids = List<Text>()
        for person in people {
          password = if invited.has(person) { members.no_password() } else { chosen }
          ids.push(members.add_account(edit tx, "{person}@example.com", password, database).id)
        }

        save(edit db, ids)
      })
    }
  } catch e {
    panic("{e}")
  }

  main.main()
}

fn said(person_id: Str, percent: Percent, day: Int) -> Private<Forecast> {
  Private(person_id, Forecast { percent, reason: "", day: march(day) })
}

// ## From before there were seasons

data UnplacedWording { title: Text, details: Text, expected_on: Date }

data UnplacedQuestion {
  wording: UnplacedWording,
  zone: Text,
  opened_on: Date,
  rulings: List<Ruling> = [],
}

type StateBeforeSeasons {
  names: store.Table<Text, UserName> = store.Table(),
  questions: store.Table<Text, UnplacedQuestion> = store.Table(),
  forecasts: store.Table<ForecastKey, Private<Forecast>> = store.Table(),
}

StateBeforeSeasons is store.Tables

StateBeforeSeasons is saved_state.Stored {
  keeps_members = true
  keeps_jobs = true

  fn rules(_before: StateBeforeSeasons, _after: StateBeforeSeasons, edit _tx: saved_state.Tx) {}
}

// Mo is called Admin, and three people are called Sam. Mo said 80% on two of three questions, and
// one of those was yes after four days.
fn main_before_seasons() -> u8 {
  main_after_saving<StateBeforeSeasons>(["mo", "sam1", "sam2", "sam3"], ["sam3"], (db, ids) => {
    mo = ids[0]
    for id in ids {
      db.names.insert(id, if id == mo { "Admin" } else { "Sam" })
    }

    wording = UnplacedWording { title: "Will it?", details: "", expected_on: march(20) }
    open = UnplacedQuestion { wording, zone: "UTC", opened_on: march(-4) }
    outcome = Outcome { answer: :yes, known_on: march(0) }
    rulings: List<Ruling> = [Ruling { outcome, note: "", moderator_id: mo, made_on: march(0) }]
    db.questions.insert("resolved", UnplacedQuestion { ..open, rulings })
    for id in ["busy", "new"] { db.questions.insert(id, open) }
    for id in ["resolved", "busy"] { db.forecasts.insert((id, mo, 0), said(mo, 80, -4)) }
  })
}

test "saved namesakes go on playing, and nobody else gets their name" with scenarios {
  play_with(main_before_seasons, () => {
    (admin, first, second) = (signed_in("admin"), signed_in("sam1"), signed_in("sam2"))
    expect own_name(admin) == "Admin 2"
    id = posted(admin)
    for sam in [first, second] {
      expect own_name(sam) == "Sam"
      forecast(sam, id, 70)
    }

    expect rename_to(joined("bo"), "Sam") fails e and e.message == "That name is taken."
    admin.send(Server.people.invite("Sam", "sam3@example.com", :forecaster))
    rename_to(first, "SAM")
    rename_to(first, "Sam Lee")
    expect rename_to(first, "Sam") fails e and e.message == "That name is taken."
    rename_to(second, "Sam Wu")
  })
}

test "older questions have no season and keep their figures, and one with no forecast can join one"
    with scenarios, test_tabs {
  play_with(main_before_seasons, () => {
    admin = signed_in("admin")
    expect admin.send(Server.seasons.list()).is_empty()
    tab = admin.open_tab("/leaderboard")
    expect tab.texts(css("h1")) == ["All time"]
    expect standings_in(tab)
      == ["1 A Admin | +84.00 | 0.040 | 1 | 4 | 80% | 100% | Too early to say"]

    placed = worded_in(started(admin, "Spring"), 3, "Will it?")
    expect reword_to(admin, "busy", placed) fails e and e.message.contains("so it's fixed")
    reword_to(admin, "new", placed)
    for id in ["busy", "new"] { forecast(admin, id, 70) }
    expect admin.send(Server.questions.list()).map(it => it.season_name) == [none, "Spring", none]
  })
}

// ## With seasons

// These are written out as they were first saved, so that they don't follow a change to the real
// types.
type SavedJudgment = justified | too_modest | overconfident | could_be_luck | too_early | uneven

data SavedStanding {
  person_id: Text,
  rank: Int?,
  score: Score,
  weighted: Score,
  question_count: Int,
  calibration: Calibration?,
  judgment: SavedJudgment,
}

data SavedFinish {
  admin_id: Text,
  questions: List<Counted>,
  standings: List<SavedStanding>,
  bands: List<Band>,
}

type StateWithSeasons {
  names: store.Table<Text, UserName> = store.Table(),
  questions: store.Table<Text, Question> = store.Table(),
  forecasts: store.Table<ForecastKey, Private<Forecast>> = store.Table(),
  seasons: store.Table<Text, Season> = store.Table(),
  finishes: store.Table<Text, SavedFinish> = store.Table(),
}

StateWithSeasons is store.Tables

StateWithSeasons is saved_state.Stored {
  keeps_members = true
  keeps_jobs = true

  fn rules(_before: StateWithSeasons, _after: StateWithSeasons, edit _tx: saved_state.Tx) {}
}

// Saves a finished Spring of twenty questions with one scored day each. The first five were no, and
// the rest yes. Ann said 100% on the first ten, and 51% on the others.
fn save_spring(
  edit db: StateWithSeasons,
  ann: Str,
  weight: Weight,
  standings: List<SavedStanding>,
) {
  var questions = List<Counted>()
  for i in 0..20 {
    outcome = Outcome { answer: if i < 5 { :no } else { :yes }, known_on: march(0) }
    question = Question {
      wording: worded_in("spring", weight, "Will it?"),
      zone: "UTC",
      opened_on: march(-1),
      rulings: [Ruling { outcome, note: "", moderator_id: ann, made_on: march(0) }],
    }

    db.questions.insert("q{i}", question)
    db.forecasts.insert(("q{i}", ann, 0), said(ann, if i < 10 { 100 } else { 51 }, -1))
    questions.push(Counted("q{i}", question, weight))
  }

  db.names.insert(ann, "ann")
  db.seasons.insert("spring", Season { name: "Spring" })
  db.finishes.insert("spring", SavedFinish { admin_id: ann, questions, standings, bands: [] })
}

// What that gave her at a weight of 1, before anyone could be uneven.
fn anns_standing(ann: Str) -> SavedStanding {
  SavedStanding {
    person_id: ann,
    rank: 1,
    score: Score { days: 20, error: 74_010 },
    weighted: Score { days: 20, error: 74_010 },
    question_count: 20,
    calibration: Calibration { days: 20, confidence: 76, right: 75 },
    judgment: :justified,
  }
}

fn main_on_justified_spring() -> u8 {
  main_after_saving<StateWithSeasons>(["ann"], (db, ids) => {
    save_spring(edit db, ids[0], 1, [anns_standing(ids[0])])
  })
}

test "a season that finished before anyone could be uneven keeps its verdicts"
    with scenarios, test_tabs {
  play_with(main_on_justified_spring, () => {
    figures = "1 a ann | −240.10 | 0.370 | 20 | 20 | 76% | 75%"
    tab = signed_in("ann").open_tab("/leaderboard/seasons/spring")
    expect standings_in(tab) == ["{figures} | Justified"]
    tab.visit("/leaderboard/all-time")
    expect standings_in(tab) == ["{figures} | Uneven"]
  })
}

// Here the weight is 2, Bo said 70% on all twenty, and the last was canceled after the finish.
fn main_on_weighted_spring() -> u8 {
  main_after_saving<StateWithSeasons>(["ann", "bo"], (db, ids) => {
    (ann, bo) = (ids[0], ids[1])
    save_spring(edit db, ann, 2, [
      SavedStanding {
        person_id: bo,
        rank: 1,
        score: Score { days: 20, error: 38_000 },
        weighted: Score { days: 40, error: 76_000 },
        question_count: 20,
        calibration: Calibration { days: 20, confidence: 70, right: 75 },
        judgment: :justified,
      },
      SavedStanding {
        ..anns_standing(ann),
        rank: 2,
        weighted: Score { days: 40, error: 148_020 },
        judgment: :uneven,
      },
    ])

    db.names.insert(bo, "bo")
    for i in 0..20 { db.forecasts.insert(("q{i}", bo, 0), said(bo, 70, -1)) }
    canceling = Ruling { outcome: none, note: "Unclear.", moderator_id: ann, made_on: march(0) }
    _ = db.questions.update("q19", question => { question.rulings.push(canceling) })
  })
}

test "a saved season keeps its weighted points, its verdicts and its winner"
    with scenarios, test_tabs {
  play_with(main_on_weighted_spring, () => {
    tab = signed_in("ann").open_tab("/leaderboard/seasons/spring")
    expect tab.texts(css(".winners :is(strong, .points)")) == ["bo", "+240.00"]
    expect standings_in(tab) == [
      "1 b bo | +240.00 | 0.190 | 20 | 20 | 70% | 75% | Justified",
      "2 a ann | −480.20 | 0.370 | 20 | 20 | 76% | 75% | Uneven",
    ]

    tab.visit("/leaderboard/all-time")
    expect standings_in(tab) == [
      "1 b bo | +104.00 | 0.195 | 19 | 19 | 70% | 74% | Justified",
      "2 a ann | −241.09 | 0.377 | 19 | 19 | 77% | 74% | Uneven",
    ]
  })
}

fn main_on_blank_text() -> u8 {
  main_after_saving<StateWithSeasons>(["ann"], (db, ids) => {
    open = Question { wording: worded("\u{2800}"), zone: "UTC", opened_on: march(0) }
    canceling = Ruling { outcome: none, note: "\u{200e}", moderator_id: ids[0], made_on: march(0) }
    db.names.insert(ids[0], "\u{200e}")
    db.questions.insert("open", open)
    db.questions.insert("canceled", Question { ..open, rulings: [canceling] })
    db.seasons.insert("spring", Season { name: "\u{fffc}" })
  })
}

test "a saved name, title or reason that's blank still works, but can't become another blank"
    with scenarios, test_tabs {
  play_with(main_on_blank_text, () => {
    (admin, ann) = (signed_in("admin"), signed_in("ann"))
    expect rename_to(ann, "\u{3164}") fails e and e.field == "name"
    expect reword_to(admin, "open", worded("\u{3164}")) fails e and e.field == "title"
    for name in ["\u{3164}", "\u{fffc}"] {
      expect rename_season(admin, "spring", name) fails e and e.field == "name"
    }

    reword_to(admin, "open", Wording { ..worded("\u{2800}"), expected_on: march(30) })

    tab = ann.open_tab("/questions/open")
    tab.type("Chance of yes", "80")
    tab.click("Save forecast")
    tab.click("Your account")
    tab.type("Name", "Ann")
    tab.click("Change name")
    tab.close()

    skip_days(1)
    resolve(admin, "open", :yes, 2)
    resolve(admin, "canceled", :no, 0, "It was clear after all.")
    expect admin.send(Server.results.of_question("open")).map(it => "{it.name} {it.score.points()}")
      == ["Ann 2100"]
  })
}
