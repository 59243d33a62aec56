// Starts the server on data that has namesakes and no seasons, as older releases could save.
import test_tabs { css }
import time { Date }
import server/members
import server/private_rows { Private }
import server/rules
import server/saved_state
import server/scenarios
import server/store
import ./helpers {
  forecast, joined, march, own_name, play_with, posted, rename_to, reword_to, signed_in,
  standings_in, started, worded_in,
}
import ./main
import ./people
import ./questions
import ./rows { Forecast, ForecastKey, Outcome, Ruling }
import ./seasons
import ./state { UserName }

data OlderWording { title: Text, details: Text, expected_on: Date }

data OlderQuestion {
  wording: OlderWording,
  zone: Text,
  opened_on: Date,
  rulings: List<Ruling> = [],
}

// These names have no index and no rules.
type OlderState {
  names: store.Table<Text, UserName> = store.Table(),
  questions: store.Table<Text, OlderQuestion> = store.Table(),
  forecasts: store.Table<ForecastKey, Private<Forecast>> = store.Table(),
}

OlderState is store.Tables

OlderState is saved_state.Stored {
  keeps_members = true
  keeps_jobs = true

  fn rules(_before: OlderState, _after: OlderState, edit _tx: saved_state.Tx) {}
}

const older_database = saved_state.Database<OlderState>.new()

fn save_older_data() {
  with saved_state.Store = older_database.open(state.store_options) {
    password = members.hash_password("a-password", older_database)
    save_account("mo@example.com", "Admin", password)
    save_account("sam1@example.com", "Sam", password)
    save_account("sam2@example.com", "Sam", password)
    save_account("sam3@example.com", "Sam", members.no_password())
    save_questions()
  }
}

fn save_account(email: Str, name: UserName, password: members.PasswordHash) {
  older_database.change(rules.no_caller(), (db, tx) => {
    member = members.add_account(edit tx, email, password, older_database)
    db.names.insert(member.id, name)
  })
}

// Mo said 80% on two of three questions, and one of those was yes after four days.
fn save_questions() {
  wording = OlderWording { title: "Will it?", details: "", expected_on: march(20) }
  open = OlderQuestion { wording, zone: "UTC", opened_on: march(-4) }
  outcome = Outcome { answer: :yes, known_on: march(0) }
  older_database.change(rules.no_caller(), (db, _) => {
    (mo, _) = db.names.all().to_list().first_where(it => it.1 == "Admin") else panic("Mo is saved")
    rulings: List<Ruling> = [Ruling { outcome, note: "", moderator_id: mo, made_on: march(0) }]
    db.questions.insert("resolved", OlderQuestion { ..open, rulings })
    for id in ["busy", "new"] { db.questions.insert(id, open) }
    for id in ["resolved", "busy"] {
      db.forecasts.insert((id, mo, 0), Private(mo, Forecast {
        percent: 80,
        reason: "",
        day: march(-4),
      }))
    }
  })
}

fn main_on_older_data() -> u8 {
  save_older_data() catch e { panic("{e}") }
  main.main()
}

test "saved namesakes go on playing, and nobody else gets their name" with scenarios {
  play_with(main_on_older_data, () => {
    (admin, first, second) = (signed_in("admin"), signed_in("sam1"), signed_in("sam2"))
    expect own_name(admin) == "Admin 2"
    id = posted(admin)
    for sam in [first, second] {
      expect own_name(sam) == "Sam"
      forecast(sam, id, 70)
    }

    expect rename_to(joined("bo"), "Sam") fails e and e.message == "That name is taken."
    admin.send(Server.people.invite("Sam", "sam3@example.com", :forecaster))
    rename_to(first, "SAM")
    rename_to(first, "Sam Lee")
    expect rename_to(first, "Sam") fails e and e.message == "That name is taken."
    rename_to(second, "Sam Wu")
  })
}

test "older questions have no season and keep their figures, and one with no forecast can join one"
    with scenarios, test_tabs {
  play_with(main_on_older_data, () => {
    admin = signed_in("admin")
    expect admin.send(Server.seasons.list()).is_empty()
    tab = admin.open_tab("/leaderboard")
    expect tab.texts(css("h1")) == ["All time"]
    expect standings_in(tab)
      == ["1 A Admin | +84.00 | 0.040 | 1 | 4 | 80% | 100% | Too early to say"]

    placed = worded_in(started(admin, "Spring"), 3, "Will it?")
    expect reword_to(admin, "busy", placed) fails e and e.message.contains("so it's fixed")
    reword_to(admin, "new", placed)
    for id in ["busy", "new"] { forecast(admin, id, 70) }
    expect admin.send(Server.questions.list()).map(it => it.season_name) == [none, "Spring", none]
  })
}
