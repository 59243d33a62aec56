// These tests break each rule in rules/ on purpose. The mutations never do, so nothing else would
// notice if a rule were weakened or removed.
import ./helpers { march, worded }
import ./rows { Outcome, Placement, Ruling }

fn opened(day: Int) -> Question {
  Question { wording: worded("Will it?"), zone: "UTC", opened_on: march(day) }
}

fn ruling(known: Int, made: Int) -> Ruling {
  outcome = Outcome { answer: :yes, known_on: march(known) }
  Ruling { outcome, note: "I checked.", moderator_id: "mo", made_on: march(made) }
}

fn forecast_by(owner: Str, day: Int) -> Private<Forecast> {
  Private(owner, Forecast { percent: 70, reason: "", day: march(day) })
}

fn clarification_by(moderator_id: Str, text: rows.Remark = "By noon.") -> Clarification {
  Clarification { text, moderator_id, made_on: march(10) }
}

fn finish_by(admin_id: Str) -> Finish {
  Finish { admin_id, questions: [], standings: [], bands: [] }
}

fn sample_state() -> State {
  var sample = State {}
  sample.questions.insert("new", opened(2))
  sample.questions.insert("closed", Question { ..opened(2), rulings: [ruling(5, 7)] })
  sample.questions.insert("busy", opened(2))
  sample.forecasts.insert(("busy", "ann", 0), forecast_by("ann", 3))
  sample.clarifications.insert(("busy", "1"), clarification_by("mo"))
  sample.seasons.insert("spring", Season { name: "Spring" })
  sample.seasons.insert("winter", Season { name: "Winter" })
  sample.finishes.insert("winter", finish_by("ada"))
  sample
}

// Returns whether the rules let someone make this edit as March 10 begins in UTC. Only Mo is a
// moderator, and only Ada is an admin.
fn is_allowed(user_id: Str, make_edit: fn(edit State)) -> Bool {
  is_allowed_in(sample_state(), user_id, make_edit)
}

fn is_allowed_in(before: State, user_id: Str, make_edit: fn(edit State)) -> Bool {
  role = match user_id {
    "ada" => Role.admin
    "mo" => Role.moderator
    else => Role.forecaster
  }

  var after = copy before, tx = saved_state.fake_tx(user_id, march(10).start_of_day(), role.rank())
  make_edit(edit after)
  saved_state.run_rules(before, after, edit tx)
  tx.broken_rule is none
}

// ## Names

test "only a moderator can set someone else's name" {
  expect is_allowed(each("ann", "mo"), db => db.names.put("ann", "Ann"))
  expect not is_allowed("bo", db => db.names.put("ann", "Ann"))
}

test "nobody is given a name that another account has" {
  var before = sample_state()
  for (id, name) in [("ann", "Ann"), ("sam", "Sam"), ("other sam", "Sam")] {
    before.names.insert(id, name)
  }

  expect not is_allowed_in(before, "mo", db => db.names.put(each("new", "sam"), "ANN"))
  expect not is_allowed_in(before, "mo", db => db.names.put(each("new", "ann"), "Sam"))
  expect not is_allowed_in(before, "mo", db => {
    db.names.put("ann", "Oracle")
    db.names.put("sam", "oracle")
  })

  expect is_allowed_in(before, "ann", db => db.names.put("ann", "ANN"))
  expect is_allowed_in(before, "sam", db => db.names.put("sam", each("SAM", "Samuel")))
}

test "a new name, title or clarification isn't blank to the eye" {
  (text, is_seen) = each(("\u{200e} \u{3164}", false), ("\u{200e}?", true))
  expect is_allowed("ann", db => db.names.put("ann", text)) == is_seen
  titled = Question { ..opened(10), wording: worded(text) }
  expect is_allowed("mo", db => db.questions.put("another", titled)) == is_seen
  retitled = Question { ..opened(2), wording: worded(text) }
  expect is_allowed("mo", db => db.questions.put("new", retitled)) == is_seen
  clarification = clarification_by("mo", text)
  expect is_allowed("mo", db => db.clarifications.put(("busy", "2"), clarification)) == is_seen
}

// ## Questions

test "only a moderator can post or change a question" {
  reworded = Question { ..opened(2), wording: worded("Won't it?") }
  expect is_allowed("mo", db => db.questions.put("another", opened(10)))
  expect is_allowed("mo", db => db.questions.put("new", reworded))
  expect not is_allowed("ann", db => db.questions.put("another", opened(10)))
  expect not is_allowed("ann", db => db.questions.put("new", reworded))
}

test "a new question's first day is today, in its own time zone" {
  expect may_post("UTC", 10) and may_post("America/New_York", 9)
  expect not may_post("UTC", each(9, 11))
  expect not may_post("America/New_York", 10) and not may_post("Mars/Olympus", 10)
}

fn may_post(zone: Str, day: Int) -> Bool {
  is_allowed("mo", db => db.questions.put("another", Question { ..opened(day), zone }))
}

test "a question is never removed, and keeps its time zone and its first day" {
  in_tokyo = Question { ..opened(2), zone: "Asia/Tokyo" }
  expect not is_allowed("mo", db => db.questions.remove("new"))
  expect not is_allowed("mo", db => db.questions.put("new", opened(1)))
  expect not is_allowed("mo", db => db.questions.put("new", in_tokyo))
}

test "a question isn't reworded once it has a forecast" {
  reworded = Question { ..opened(2), wording: worded("Won't it?") }
  expect not is_allowed("mo", db => db.questions.put("busy", reworded))
}

fn place(edit db: State, id: Str, placement: Placement?) {
  var question = db.questions.get(id) else opened(10)
  question.wording.placement = placement
  db.questions.put(id, question)
}

fn may_move(id: Str, from: Placement?, to: Placement?) -> Bool {
  var before = sample_state()
  if from is not none { place(edit before, id, from) }
  is_allowed_in(before, "mo", db => place(edit db, id, to))
}

test "a question's season and weight don't change once it has a forecast or has closed" {
  (light, heavy) = (Placement { season_id: "spring" }, Placement { season_id: "spring", weight: 2 })
  (id, is_in_time) = each(("new", true), ("busy", false), ("closed", false))
  expect may_move(id, none, light) == is_in_time
  expect may_move(id, light, heavy) == is_in_time
  expect may_move(id, light, none) == is_in_time
}

test "a question only joins or leaves a season that's running" {
  id = each("new", "another")
  expect may_move(id, none, Placement { season_id: "spring" })
  expect not may_move(id, none, Placement { season_id: each("missing", "winter") })
  expect not may_move("new", Placement { season_id: "winter" }, none)
}

fn may_set_rulings(id: Str, rulings: List<Ruling>) -> Bool {
  is_allowed("mo", db => db.questions.put(id, Question { ..opened(2), rulings }))
}

test "a ruling is never changed or removed" {
  expect may_set_rulings("closed", [ruling(5, 7), ruling(4, 10)])
  expect not may_set_rulings("closed", [])
  expect not may_set_rulings("closed", [ruling(4, 10)])
  expect not may_set_rulings("closed", [ruling(6, 7), ruling(4, 10)])
}

test "a ruling is made today, in its maker's name" {
  expect not may_set_rulings("new", [ruling(5, each(9, 11))])
  expect not may_set_rulings("new", [Ruling { ..ruling(5, 10), moderator_id: "ann" }])
  expect not may_set_rulings("another", [ruling(5, 10)])
  already_ruled = Question { ..opened(10), rulings: [ruling(10, 10)] }
  expect not is_allowed("mo", db => db.questions.put("another", already_ruled))
}

test "a ruling that cancels or corrects has a reason that can be seen" {
  (note, is_seen) = each(("", false), ("\u{2800}", false), ("Oops.", true))
  resolving = Ruling { ..ruling(5, 10), note }
  expect may_set_rulings("new", [resolving])
  expect may_set_rulings("new", [Ruling { ..resolving, outcome: none }]) == is_seen
  expect may_set_rulings("closed", [ruling(5, 7), resolving]) == is_seen
}

test "an outcome became known while its question was open" {
  expect may_set_rulings("new", [ruling(each(2, 10), 10)])
  expect not may_set_rulings("new", [ruling(each(1, 11), 10)])
  expect may_set_rulings("closed", [ruling(5, 7), ruling(7, 10)])
  expect not may_set_rulings("closed", [ruling(5, 7), ruling(8, 10)])
}

// ## Clarifications

test "a clarification is only added, by a moderator in their own name" {
  expect is_allowed("mo", db => db.clarifications.put(("busy", "2"), clarification_by("mo")))
  expect not is_allowed(
    each("mo", "ann"),
    db => db.clarifications.put(("busy", "2"), clarification_by("ann")),
  )
  expect not is_allowed(
    "mo",
    db => db.clarifications.put(("busy", "1"), clarification_by("mo", "By dusk.")),
  )
  expect not is_allowed("mo", db => db.clarifications.remove(("busy", "1")))
}

test "a clarification is dated today, and its question is open" {
  misdated = Clarification { ..clarification_by("mo"), made_on: march(each(9, 11)) }
  expect not is_allowed("mo", db => db.clarifications.put(("busy", "2"), misdated))
  id = each("closed", "missing")
  expect not is_allowed("mo", db => db.clarifications.put((id, "1"), clarification_by("mo")))
}

// ## Forecasts

fn may_ann_put(key: ForecastKey, owner: Str = "ann", day: Int = 10) -> Bool {
  is_allowed("ann", db => db.forecasts.put(key, forecast_by(owner, day)))
}

test "a forecast is never changed or removed" {
  expect not may_ann_put(("busy", "ann", 0))
  expect not is_allowed(each("ann", "mo"), db => db.forecasts.remove(("busy", "ann", 0)))
}

test "a forecast goes at the end of its author's own history" {
  expect may_ann_put(("busy", "ann", 1))
  expect not may_ann_put(("busy", "ann", each(-1, 2)))
  expect not may_ann_put(("busy", "ann", 1), owner: "bo")
  expect not may_ann_put(("busy", "bo", 0), owner: each("ann", "bo"))
}

test "a forecast is dated today, and its question is open" {
  expect not may_ann_put(("busy", "ann", 1), day: each(9, 11))
  expect not may_ann_put((each("closed", "missing"), "ann", 0))
}

test "a forecast isn't dated before its question, or before the forecast that it revises" {
  (day, fits) = each((10, true), (11, false))
  var before = sample_state()
  before.questions.put("new", opened(day))
  before.forecasts.put(("busy", "ann", 0), forecast_by("ann", day))
  key: ForecastKey = each(("new", "ann", 0), ("busy", "ann", 1))
  expect is_allowed_in(before, "ann", db => db.forecasts.put(key, forecast_by("ann", 10))) == fits
}

test "a history has at most 100 forecasts, and 10 more for each day since its question was posted" {
  // The question is eight days old.
  (count, fits) = each((179, true), (180, false))
  var before = sample_state()
  for number in 0..count {
    before.forecasts.put(("new", "ann", number), forecast_by("ann", 10))
  }

  next = forecast_by("ann", 10)
  expect is_allowed_in(before, "ann", db => db.forecasts.put(("new", "ann", count), next)) == fits
}

// ## Seasons

fn may_name_season(user_id: Str, id: Str, name: rows.SeasonName) -> Bool {
  is_allowed(user_id, db => db.seasons.put(id, Season { name }))
}

test "only a moderator can start or rename a season, and none is removed" {
  id = each("another", "spring")
  expect may_name_season("mo", id, "Summer") and not may_name_season("ann", id, "Summer")
  expect not is_allowed("mo", db => db.seasons.remove("spring"))
}

test "a season's name isn't blank, and differs from All time and every other season's" {
  expect not may_name_season("mo", each("another", "spring"), each("WINTER", "alltime", "\u{3164}"))
  expect may_name_season("mo", "spring", "SPRING")
}

test "only an admin finishes a season, in their own name" {
  expect is_allowed("ada", db => db.finishes.put("spring", finish_by("ada")))
  expect not is_allowed(each("ada", "mo"), db => db.finishes.put("spring", finish_by("mo")))
}

test "a season isn't finished while it has an open question" {
  (id, is_closed) = each(("closed", true), ("new", false))
  var before = sample_state()
  place(edit before, id, Placement { season_id: "spring" })
  expect is_allowed_in(before, "ada", db => db.finishes.put("spring", finish_by("ada")))
    == is_closed
  expect not is_allowed("ada", db => db.finishes.put("missing", finish_by("ada")))
}

test "a finished season keeps its name and its figures, and never reopens" {
  recounted = Finish { ..finish_by("ada"), questions: [rows.Counted("new", opened(2), 1)] }
  expect not is_allowed("ada", db => db.finishes.put("winter", recounted))
  expect not is_allowed("ada", db => db.finishes.remove("winter"))
  expect not may_name_season("ada", "winter", "WINTER")
}
