// Plays random tournaments on the server and on a plain model of NOTES.md, and compares every
// figure. The model scores one day at a time, and calls none of the server's code.
import random
import server/scenarios { TestClient, kill, move_clock, start }
import ../share/points { Answer, Percent, Score }
import ./calibration { Band, Calibration, Verdict }
import ./helpers {
  cancel, finish_season, forecast, invited, march, play, resolve, season_page, signed_in, started,
  worded, worded_in,
}
import ./leaderboard { Leaderboard, Standing }
import ./moderation
import ./questions
import ./results
import ./rows { Weight }
import ./scoring { Scored }
import ./season_results { SeasonPage, Showing }
import ./track_record

// People are numbered in order of name, and days are those of March.
const names = ["ann", "bo", "cy"]
const zones = [("UTC", 0), ("Asia/Tokyo", 9), ("Pacific/Honolulu", -10), ("Pacific/Kiritimati", 14)]

data Said { person: Int, day: Int, percent: Int }

data ModelQuestion {
  id: Text,
  utc_offset: Int,  // in hours
  opened: Int,
  season_id: Text?,
  weight: Int,
  closed: Int? = none,
  outcome: (Answer, Int)? = none,
  said: List<Said> = [],
}

// `hour` counts from the start of March in UTC.
fn local_day(hour: Int, utc_offset: Int) -> Int { 1 + (hour + utc_offset).floor_div(24) }

// `entry` says which of the person's forecasts stood that day.
data ScoredDay { entry: Int, percent: Int, truth: Int }

fn ModelQuestion.history(self, person: Int) -> List<Said> {
  @said.filter(it => it.person == person)
}

fn ModelQuestion.scored_days(self, person: Int) -> List<ScoredDay> {
  (answer, known) = @outcome else return []
  history = @history(person)
  var days = List<ScoredDay>()
  for day in @opened..known {
    entry = history.find_last_where(it => it.day <= day) else continue
    truth = if answer is :yes { 100 } else { 0 }
    days.push(ScoredDay { entry, percent: history[entry].percent, truth })
  }

  days
}

// A season's points are those that these days would earn.
fn ModelQuestion.repeated_days(self, person: Int) -> List<ScoredDay> {
  List.filled(@weight, @scored_days(person)).flat_map(it => it)
}

fn miss(day: ScoredDay) -> Int { (day.percent - day.truth).abs() }

fn sureness(day: ScoredDay) -> Int { 50 + (day.percent - 50).abs() }

fn score_of(days: [ScoredDay]) -> Score {
  Score { days: days.size, error: days.sum(it => miss(it) * miss(it)) }
}

fn points_of(days: [ScoredDay]) -> Int { days.sum(it => 2_500 - miss(it) * miss(it)) }

// Takes each person's days, and returns each person and their rank, best first.
fn ranked(by_person: [List<ScoredDay>]) -> List<(Int, Int?)> {
  everyone = List.filled_by(names.size, person => person)
  totals = by_person.map(days => points_of(days))
  scored = everyone.filter(it => not by_person[it].is_empty()).sorted_by(it => -totals[it])
  (scored + everyone.filter(it => by_person[it].is_empty())).map(person => {
    place = scored.find_where(it => scored.has(person) and totals[it] == totals[person])
    (person, place.map(it => it + 1))
  })
}

fn calibration_of(days: [ScoredDay]) -> Calibration? {
  sided = days.filter(it => it.percent != 50)
  Calibration {
    days: sided.size,
    confidence: try average(sided.map(sureness)),
    right: try average(sided.map(it => if miss(it) < 50 { 100 } else { 0 })),
  }
}

fn average(numbers: [Int]) -> Int? {
  if numbers.is_empty() { return none }
  (F64(numbers.sum()) / F64(numbers.size) + 0.5).floor().to_int()
}

fn bands_of(days: [ScoredDay]) -> List<Band> {
  [5, 6, 7, 8, 9].filter_map(tens => {
    calibration_of(days.filter(it => min(sureness(it) / 10, 9) == tens)).map(calibration => Band {
      low: max(10 * tens, 51),
      high: if tens == 9 { 100 } else { 10 * tens + 9 },
      calibration,
    })
  })
}

fn verdict_of(by_question: [List<ScoredDay>]) -> Verdict {
  by_band = [5, 6, 7, 8, 9].map(tens => {
    verdict_of_average(
      by_question.map(days => days.filter(it => min(sureness(it) / 10, 9) == tens))
    )
  })

  on_average = verdict_of_average(by_question)
  is_uneven = on_average is :justified and by_band.has(:overconfident) and by_band.has(:too_modest)
  if is_uneven { :uneven } else { on_average }
}

fn verdict_of_average(by_question: [List<ScoredDay>]) -> Verdict {
  if by_question.count(days => days.any(it => it.percent != 50)) < 3 { return :too_early }
  overall = calibration_of(by_question.flat_map(it => it)) else panic("they've taken a side")
  (sure, gap) = (overall.confidence, (overall.confidence - overall.right).abs())
  if gap <= 10 { return :justified }
  counts = by_question.map(days => Int(days.count(it => it.percent != 50)))
  if (gap * counts.sum()).pow(2) <= 4 * sure * (100 - sure) * counts.sum(it => it.pow(2)) {
    return :could_be_luck
  }

  if overall.confidence > overall.right { :overconfident } else { :too_modest }
}

// The tournaments below are too short for anyone to be uneven.
test "longer records get the verdicts that the model gives" {
  var rng = random.new(1), reached = Set<Verdict>()
  for _ in 0..1_000 {
    // Each habit is how sure someone says they are, and how often they're then right.
    habits = List.filled_by(2 + rng.below(2), _ => (50 + rng.below(51), 25 * (1 + rng.below(4))))
    var scored = List<List<Scored>>(), modeled = List<List<ScoredDay>>()
    for _ in 0..rng.below(30) {
      (answer, truth) = if rng.below(2) == 0 { (Answer.yes, 100) } else { (Answer.no, 0) }
      history = List.filled_by(1 + rng.below(2), _ => {
        (sure, right) = habits[rng.below(habits.size)]
        says_yes = (rng.below(100) < right) == (answer is :yes)
        Scored {
          percent: Percent(if says_yes { sure } else { 100 - sure }),
          days: rng.below(4),
          answer,
        }
      })

      modeled.push(history.flat_map(it => List.filled(it.days, ScoredDay {
        entry: 0,
        percent: it.percent,
        truth,
      })))

      scored.push(history)
    }

    expect calibration.judge(scored) == verdict_of(modeled)
    reached.add(verdict_of(modeled))
  }

  expect reached.size == Verdict.all.size
}

// ## Playing it on the server

data Tournament {
  admin: TestClient,
  players: List<(TestClient, Text)>,
  questions: List<ModelQuestion> = [],               // The newest comes first.
  season_ids: List<Text> = [],                       // So does the newest of these.
  finished: Map<Text, List<ModelQuestion>> = Map(),  // each season's questions, as it finished
  hour: Int = 9,
}

test "every figure is what a plain model gives" (seed: u32) with scenarios {
  set_time_limit(5m)
  play(() => {
    var rng = random.new(seed)
    var game = Tournament {
      admin: signed_in("admin"),
      players: names.reversed().map(name => invited(name)).reversed(),
    }

    for name in ["Spring", "Summer"] { game.season_ids.insert(0, started(game.admin, name)) }

    for (zone, utc_offset) in zones {
      // Most go in one season, so that it may have enough for a verdict.
      season_id: Text? = game.season_ids.get([0, 1, 1, 1, 1, 2][rng.below(6)])
      weight = Weight(1 + rng.below(20))
      wording = season_id.map(it => worded_in(it, weight, "Will it?")) else worded("Will it?")
      id = game.admin.send(Server.moderation.post(wording, zone))
      opened = local_day(game.hour, utc_offset)
      game.questions.insert(0, ModelQuestion { id, utc_offset, opened, season_id, weight })
    }

    for _ in 0..30 { game.forecast_later(edit rng) }
    for index in 0..zones.size {
      game.rule(index, edit rng)
      for _ in 0..3 { game.forecast_later(edit rng) }
      game.try_finishing(edit rng)
      game.compare()
    }

    game.rule(rng.below(zones.size), edit rng)
    kill()
    start([])
    game.compare()
  })
}

fn Tournament.forecast_later(edit self, edit rng: random.Rng) {
  hours = rng.below(6)
  move_clock(1h * hours)
  @hour += hours

  person = rng.below(names.size)
  percent = Percent(if rng.below(2) == 0 { 50 * rng.below(3) } else { rng.below(101) })
  edit question = @questions[rng.below(zones.size)]
  if question.closed is none {
    forecast(@players[person].0, question.id, percent)
    question.said.push(Said { person, day: local_day(@hour, question.utc_offset), percent })
  } else {
    expect forecast(@players[person].0, question.id, percent) fails e
      and e.message.starts_with("This question has closed")
  }
}

// Resolves or cancels a question, or corrects its ruling if it has one.
fn Tournament.rule(edit self, index: Int, edit rng: random.Rng) {
  edit question = @questions[index]
  closed = question.closed else local_day(@hour, question.utc_offset)
  question.closed = closed
  if rng.below(6) == 0 {
    cancel(@admin, question.id)
    question.outcome = none
  } else {
    (answer, known) = (Answer.all[rng.below(2)], max(question.opened, closed - rng.below(3)))
    resolve(@admin, question.id, answer, known, "I checked.")
    question.outcome = (answer, known)
  }
}

fn Tournament.try_finishing(edit self, edit rng: random.Rng) {
  id = @season_ids[rng.below(@season_ids.size)]
  counted = @counted_in(id)
  if @finished.has(id) or counted.any(it => it.closed is none) {
    expect finish_season(@admin, id) fails e and e.kind is :invalid
  } else {
    finish_season(@admin, id)
    @finished[id] = counted
  }
}

fn Tournament.compare(self) {
  for question in @questions { @compare_results(question) }
  for person in 0..names.size {
    @compare_cards(person)
    @compare_record(person)
  }

  expect @admin.send(Server.leaderboard.current())
    == @board(@questions.map(it => ModelQuestion { ..it, weight: 1 }))
  for id in @season_ids { @compare_season(id) }
  expect @admin.send(Server.season_results.latest_ranked())
    == @season_ids.first_where(id => not @board(@counted_in(id)).standings.is_empty())
}

fn Tournament.all_days(self, person: Int) -> List<ScoredDay> {
  @questions.flat_map(it => it.scored_days(person))
}

fn Tournament.compare_results(self, question: ModelQuestion) {
  shown = @admin.send(Server.results.of_question(question.id))
  places = ranked(List.filled_by(names.size, person => question.scored_days(person)))
    .filter(place => question.outcome is not none and not question.history(place.0).is_empty())
  expect shown.map(it => (it.person_id, it.rank)) == places.map(it => (@players[it.0].1, it.1))

  for i, (person, _) in places {
    (days, history) = (question.scored_days(person), question.history(person))
    expect shown[i].name == names[person] and shown[i].score == score_of(days)
    expect shown[i].history.map(it => (it.entry.day, Int(it.entry.percent)))
      == history.map(it => (march(it.day), it.percent))
    for entry, scored in shown[i].history {
      expect scored.score == score_of(days.filter(it => it.entry == entry))
    }
  }
}

fn Tournament.compare_cards(self, person: Int) {
  cards = @players[person].0.send(Server.questions.list())
  expect cards.map(it => it.id) == @questions.map(it => it.id)
  for i, question in @questions {
    expect cards[i].opened_on == march(question.opened)
    expect cards[i].last_day == march(question.closed else local_day(@hour, question.utc_offset))
    expect cards[i].forecaster_count == Set.of(question.said.map(it => it.person)).size
    expect cards[i].my_percent.map(it => Int(it)) == question.history(person).last()?.percent
    expect cards[i].my_score == score_of(question.scored_days(person))
  }
}

fn Tournament.compare_record(self, person: Int) {
  record = @admin.send(Server.track_record.of_person(@players[person].1))
  expect record.questions.map(it => (it.id, it.score))
    == @questions.map(it => (it.id, score_of(it.scored_days(person)))).filter(it => it.1.days > 0)
  expect record.name == names[person] and record.bands == bands_of(@all_days(person))

  places = @admin.send(Server.season_results.of_person(@players[person].1))
  expect places.map(it => (it.id, it.is_finished, it.rank, it.points))
    == @season_ids.filter_map(id => {
      counted = @counted_in(id)
      standing = try @board(counted).standings.first_where(it => it.name == names[person])
      earned = counted.sum(it => it.weight * points_of(it.scored_days(person)))
      some((id, @finished.has(id), standing.rank, earned))
    })
}

fn Tournament.board(self, counted: [ModelQuestion]) -> Leaderboard {
  days = List.filled_by(names.size, person => counted.flat_map(it => it.scored_days(person)))
  repeated = List.filled_by(names.size, person => counted.flat_map(it => it.repeated_days(person)))
  standings = ranked(repeated).filter(it => it.1 is not none).map(((person, rank)) => Standing {
    person_id: @players[person].1,
    name: names[person],
    rank,
    points: points_of(repeated[person]),
    score: score_of(days[person]),
    question_count: counted.count(it => not it.scored_days(person).is_empty()),
    calibration: calibration_of(days[person]),
    verdict: verdict_of(counted.map(it => it.scored_days(person))),
  })

  Leaderboard { standings, bands: bands_of(days.flat_map(it => it)) }
}

fn Tournament.counted_in(self, season_id: Str) -> List<ModelQuestion> {
  @finished.get(season_id) else @questions.filter(it => it.season_id == season_id)
}

fn Tournament.compare_season(self, id: Str) {
  counted = @counted_in(id)
  for viewer, (player, _) in @players {
    for picked in [none, some(0), some(1), some(2)] {
      page = season_page(player, id, picked.map(it => @players[it].1))
      expect page.board == @board(counted)
      expect page.questions.map(it => (it.counted.id, Int(it.counted.weight)))
        == counted.map(it => (it.id, it.weight))

      is_offered = picked is some(other) and counted.any(it => not it.scored_days(other).is_empty())
      @compare_points(page, counted, viewer, if is_offered { picked else viewer } else { viewer })
    }
  }
}

fn Tournament.compare_points(
  self,
  page: SeasonPage,
  counted: [ModelQuestion],
  viewer: Int,
  person: Int,
) {
  expect page.person_id == @players[person].1
  for i, question in counted {
    is_resolved_now = @questions.any(it => it.id == question.id and it.outcome is not none)
    expect page.questions[i].showing
      == if person == viewer or is_resolved_now { question.showing(person) } else { :hidden }
  }

  days = counted.flat_map(it => it.repeated_days(person))
  expect page.total == if days.is_empty() { none } else { points_of(days) }
}

fn ModelQuestion.showing(self, person: Int) -> Showing {
  days = @scored_days(person)
  if days.last() is some(last) {
    return :scored(Percent(last.percent), days.size, @weight * points_of(days))
  }

  if @history(person).last() is some(latest) {
    :not_scored(Percent(latest.percent))
  } else {
    :no_forecast
  }
}
