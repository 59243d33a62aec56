// Starts the server on data that an earlier release could save, and that this one wouldn't.
import test_tabs
import server/members
import server/private_rows { Private }
import server/rules
import server/saved_state
import server/scenarios
import server/store
import ../share/points { Percent, Score }
import ./calibration { Calibration }
import ./helpers {
  march, play_with, rename_season, rename_to, resolve, reword_to, signed_in, skip_days,
  standings_in, worded, worded_in,
}
import ./main
import ./results
import ./rows {
  Counted, FinalStanding, Finish, Forecast, ForecastKey, Outcome, Question, Ruling, Season, Wording,
}
import ./state { UserName }

// This has no rules.
type LaxState {
  names: store.Table<Text, UserName> = store.Table(),
  questions: store.Table<Text, Question> = store.Table(),
  forecasts: store.Table<ForecastKey, Private<Forecast>> = store.Table(),
  seasons: store.Table<Text, Season> = store.Table(),
  finishes: store.Table<Text, Finish> = store.Table(),
}

LaxState is store.Tables

LaxState is saved_state.Stored {
  keeps_members = true
  keeps_jobs = true

  fn rules(_before: LaxState, _after: LaxState, edit _tx: saved_state.Tx) {}
}

const lax_database = saved_state.Database<LaxState>.new()

// `save` is given the id of Ann's account.
fn save_with_ann(name: UserName, save: fn(edit LaxState, Str)) {
  with saved_state.Store = lax_database.open(state.store_options) {
    password = members.hash_password("a-password", lax_database)
    lax_database.change(rules.no_caller(), (db, tx) => {
      ann = members.add_account(edit tx, "ann@example.com", password, lax_database)
      db.names.insert(ann.id, name)
      save(edit db, ann.id)
    })
  }
}

// Ann said 100% on ten questions and was wrong on five, and 51% on ten that were all yes.
fn save_justified_spring(edit db: LaxState, ann_id: Str) {
  var questions = List<Counted>()
  for i in 0..20 {
    (id, percent) = ("q{i}", Percent(if i < 10 { 100 } else { 51 }))
    outcome = Outcome { answer: if i < 5 { :no } else { :yes }, known_on: march(0) }
    question = Question {
      wording: worded_in("spring", 1, "Will it?"),
      zone: "UTC",
      opened_on: march(-1),
      rulings: [Ruling { outcome, note: "", moderator_id: ann_id, made_on: march(0) }],
    }

    db.questions.insert(id, question)
    said = Forecast { percent, reason: "", day: march(-1) }
    db.forecasts.insert((id, ann_id, 0), Private(ann_id, said))
    questions.push(Counted(id, question, 1))
  }

  score = Score { days: 20, error: 74_010 }
  standing = FinalStanding {
    person_id: ann_id,
    rank: 1,
    score,
    weighted: score,
    question_count: 20,
    calibration: Calibration { days: 20, confidence: 76, right: 75 },
    judgment: :justified,
  }

  db.seasons.insert("spring", Season { name: "Spring" })
  db.finishes.insert("spring", Finish {
    admin_id: ann_id,
    questions,
    standings: [standing],
    bands: [],
  })
}

fn main_on_justified_spring() -> u8 {
  save_with_ann("ann", (db, id) => save_justified_spring(edit db, id)) catch e { panic("{e}") }
  main.main()
}

test "a season that finished before anyone could be uneven keeps its verdicts"
    with scenarios, test_tabs {
  play_with(main_on_justified_spring, () => {
    figures = "1 a ann | −240.10 | 0.370 | 20 | 20 | 76% | 75%"
    tab = signed_in("ann").open_tab("/leaderboard/seasons/spring")
    expect standings_in(tab) == ["{figures} | Justified"]
    tab.visit("/leaderboard/all-time")
    expect standings_in(tab) == ["{figures} | Uneven"]
  })
}

fn save_blank_text(edit db: LaxState, ann_id: Str) {
  open = Question { wording: worded("\u{2800}"), zone: "UTC", opened_on: march(0) }
  canceling = Ruling { outcome: none, note: "\u{200e}", moderator_id: ann_id, made_on: march(0) }
  db.questions.insert("open", open)
  db.questions.insert("canceled", Question { ..open, rulings: [canceling] })
  db.seasons.insert("spring", Season { name: "\u{fffc}" })
}

fn main_on_blank_text() -> u8 {
  save_with_ann("\u{200e}", (db, id) => save_blank_text(edit db, id)) catch e { panic("{e}") }
  main.main()
}

test "a saved name, title or reason that's blank still works, but can't become another blank"
    with scenarios, test_tabs {
  play_with(main_on_blank_text, () => {
    (admin, ann) = (signed_in("admin"), signed_in("ann"))
    expect rename_to(ann, "\u{3164}") fails e and e.field == "name"
    expect reword_to(admin, "open", worded("\u{3164}")) fails e and e.field == "title"
    expect rename_season(admin, "spring", "\u{3164}") fails e and e.field == "name"
    reword_to(admin, "open", Wording { ..worded("\u{2800}"), expected_on: march(30) })

    tab = ann.open_tab("/questions/open")
    tab.type("Chance of yes", "80")
    tab.click("Save forecast")
    tab.click("Your account")
    tab.type("Name", "Ann")
    tab.click("Change name")
    tab.close()

    skip_days(1)
    resolve(admin, "open", :yes, 2)
    resolve(admin, "canceled", :no, 0, "It was clear after all.")
    expect admin.send(Server.results.of_question("open")).map(it => "{it.name} {it.score.points()}")
      == ["Ann 2100"]
  })
}
