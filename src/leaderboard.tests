import test_tabs { css }
import server/scenarios { TestClient, anonymous, kill, start }
import ./account
import ./helpers {
  cancel, forecast, has_mark, invited, joined, own_id, play, posted, rename_to, resolve, rows_of,
  signed_in, skip_days, standings_in,
}
import ./people
import ./questions
import ./results { PersonResult }
import ./track_record { TrackRecord }

// Rain is yes after four days, Snow is no after two, and Hail is no after one. Nothing else counts.
//
//         Rain          Snow          Hail          Points
//   Ann   80%: 4 × 21   30%: 2 × 16   60%: 1 × -11  105
//   Bo    90%: 4 × 24   90%: 2 × -56  100%: 1 × -75 -91
//   Cy    80%: 3 × 21   too late                    63
//   Di    too late
fn play_weather_questions() {
  (admin, ann, bo, cy, di) =
    (signed_in("admin"), joined("ann"), joined("bo"), joined("cy"), joined("di"))
  (rain, snow, hail) = (posted(admin, "Rain?"), posted(admin, "Snow?"), posted(admin, "Hail?"))
  (open, canceled) = (posted(admin), posted(admin))
  forecast(ann, rain, 80)
  forecast(ann, snow, 30)
  for id in [hail, open, canceled] { forecast(ann, id, 60) }
  for id in [rain, snow] { forecast(bo, id, 90) }
  forecast(bo, hail, 100)
  skip_days(1)
  forecast(cy, rain, 80)
  skip_days(3)
  forecast(cy, snow, 0)
  forecast(di, rain, 100)
  resolve(admin, rain, :yes, 5)
  resolve(admin, snow, :no, 3)
  resolve(admin, hail, :no, 2)
  cancel(admin, canceled)
}

test "the standings add up resolved questions, and last through a restart" with scenarios {
  play(() => {
    play_weather_questions()
    kill()
    start([])
    standings = signed_in("di").send(Server.leaderboard.current()).standings
    expect standings.map(it => "{it.name} {it.score.points()}")
      == ["ann 10500", "cy 6300", "bo -9100"]
    expect anonymous().send(Server.leaderboard.current()) fails e and e.kind is :signed_out
    expect anonymous().send(Server.track_record.of_person(standings[0].person_id)) fails e
      and e.kind is :signed_out
  })
}

// Ann revises on both questions, and no one of her forecasts gives these totals by itself.
//
//          March 1         March 2   March 3     March 4   March 5
//   Rain   10%, then 60%   stands    90%         stands    100%, and known to be yes
//          9               9         24          24                            66 points
//   Snow   70%             20%       stands      known to be no
//          -24             21        21                                        18 points
test "revisions count alike on the question, its card, the leaderboard and the record"
    with scenarios {
  play(() => {
    (admin, (ann, ann_id)) = (signed_in("admin"), invited("ann"))
    (rain, snow) = (posted(admin, "Rain?"), posted(admin, "Snow?"))
    forecast(ann, rain, 10)
    forecast(ann, rain, 60)
    forecast(ann, snow, 70)
    skip_days(1)
    forecast(ann, snow, 20)
    skip_days(1)
    forecast(ann, rain, 90)
    skip_days(2)
    forecast(ann, rain, 100)
    resolve(admin, rain, :yes, 5)
    resolve(admin, snow, :no, 4)

    scores = [snow, rain].map(id => ann.send(Server.results.of_question(id))[0].score)
    expect scores.map(it => (it.days, it.points())) == [(3, 1_800), (4, 6_600)]
    expect ann.send(Server.questions.list()).map(it => it.my_score) == scores
    record = admin.send(Server.track_record.of_person(ann_id))
    expect record.questions.map(it => it.score) == scores

    board = admin.send(Server.leaderboard.current())
    expect board.standings.map(it => (it.score.days, it.score.points())) == [(7, 8_400)]
    expect board.standings[0].calibration == Calibration { days: 7, confidence: 76, right: 86 }
    expect board.bands.map(it => (it.low, it.calibration.days, it.calibration.right))
      == [(60, 2, 100), (70, 1, 0), (80, 2, 100), (90, 2, 100)]
    expect record.bands == board.bands
  })
}

test "someone who is disabled keeps their forecasts, their record and their place" with scenarios {
  play(() => {
    play_weather_questions()
    (admin, ann, bo) = (signed_in("admin"), signed_in("ann"), signed_in("bo"))
    ann_id = own_id(ann)
    before = all_results(bo, ann_id)
    expect before.0.standings[0].name == "ann" and before.1.questions.size == 3

    admin.send(Server.people.set_disabled(ann_id, true))
    expect ann.send(Server.account.me()) fails e and e.kind is :signed_out
    expect all_results(bo, ann_id) == before

    // Either of these would take her name off her scores, if it treated her as never having joined.
    expect admin.send(Server.people.withdraw(ann_id)) fails e and e.kind is :invalid
    expect admin.send(Server.people.invite("Nobody", "ann@example.com", :forecaster)) fails e
      and e.kind is :invalid
    kill()
    start([])
    expect all_results(bo, ann_id) == before

    admin.send(Server.people.set_disabled(ann_id, false))
    expect signed_in("ann").send(Server.questions.list()).map(it => it.my_percent)
      == [60, 60, 60, 30, 80]
  })
}

// Returns the leaderboard, one person's record, and the results of each question.
fn all_results(
  viewer: TestClient,
  person_id: Str,
) -> (Leaderboard, TrackRecord, List<List<PersonResult>>) {
  (
    viewer.send(Server.leaderboard.current()),
    viewer.send(Server.track_record.of_person(person_id)),
    viewer.send(Server.questions.list()).map(it => viewer.send(Server.results.of_question(it.id))),
  )
}

// ## Through the page

test "the leaderboard shows each figure, and draws confidence against results"
    with scenarios, test_tabs {
  play(() => {
    play_weather_questions()
    tab = signed_in("cy").open_tab("/leaderboard")
    expect standings_in(tab) == [
      "1 a ann | +105.00 | 0.100 | 3 | 7 | 74% | 86% | Could be luck",
      "2 c cy | +63.00 | 0.040 | 1 | 3 | 80% | 100% | Too early to say",
      "3 b bo | −91.00 | 0.380 | 3 | 7 | 91% | 57% | Could be luck",
    ]

    expect tab.count(css(".mark")) == 7 and tab.texts(css(".mark.mine")) == ["c"]
    expect has_mark(tab, "ann: 74% sure, and right on 86% of 7 days", 48, 86)
    expect has_mark(tab, "bo: 91% sure, and right on 57% of 7 days", 82, 57)
    expect has_mark(tab, "cy: 80% sure, and right on 100% of 3 days", 60, 100)
    expect has_mark(tab, "60% sure, and right on 0% of 1 day", 20, 0)
    expect has_mark(tab, "70% sure, and right on 100% of 2 days", 40, 100)
    expect has_mark(tab, "80% sure, and right on 100% of 7 days", 60, 100)
    expect has_mark(tab, "91% sure, and right on 57% of 7 days", 82, 57)
  })
}

// Five one-day questions all end in yes, and Cy and Di forecast on just three of them.
//
//         Says   G     G² × D²   4 × C × (100 − C) × S
//   Ann   55%    45    50,625    49,500
//   Bo    95%    5
//   Cy    80%    20    3,600     19,200
//   Di    40%    60    32,400    28,800
test "each verdict reaches the page, which explains luck and labels nobody else"
    with scenarios, test_tabs {
  play(() => {
    (admin, ann, bo, cy, di) =
      (signed_in("admin"), joined("ann"), joined("bo"), joined("cy"), joined("di"))
    ids = List.filled_by(5, _ => posted(admin))
    for (person, percent, count) in [(ann, 55, 5), (bo, 95, 5), (cy, 80, 3), (di, 40, 3)] {
      for id in ids[..count] { forecast(person, id, percent) }
    }

    skip_days(1)
    for id in ids { resolve(admin, id, :yes, 2) }

    explanation = "“Could be luck” means that chance alone could explain the gap between how sure someone was and how often they were right."
    tab = cy.open_tab("/leaderboard")
    expect tab.texts(css("tbody .badge"))
      == ["Justified", "Could be luck", "Too modest", "Overconfident"]
    expect tab.texts(css(".badge:not(.success, .primary, .warning, .danger)")) == ["Could be luck"]
    expect tab.is_visible(explanation)

    tab.click("My record")
    expect tab.is_visible("Could be luck") and tab.is_visible(explanation)
    expect not tab.screen().contains("Too modest") and not tab.screen().contains("Overconfident")
    tab.visit("/scoring")
    expect tab.screen().contains(explanation)
  })
}

test "each band's figures can be read without a mouse" with scenarios, test_tabs {
  play(() => {
    play_weather_questions()
    expect signed_in("cy").open_tab("/leaderboard").texts(css(".bands li")) == [
      "60% sure, and right on 0% of 1 day",
      "70% sure, and right on 100% of 2 days",
      "80% sure, and right on 100% of 7 days",
      "91% sure, and right on 57% of 7 days",
    ]
  })
}

test "each tooltip has a row of a table or a list too" with scenarios, test_tabs {
  play(() => {
    play_weather_questions()
    tab = signed_in("ann").open_tab("/")
    screens = [
      ("Leaderboard", "tbody tr, .bands li"),
      ("My record", ".bands li"),
      ("Rain?", ".history li"),
    ]
    for (link, listed) in screens {
      tab.click(link)
      expect tab.count(css("[data-tip]")) == tab.count(css(listed))
    }
  })
}

test "one person's long name doesn't push the scores off everyone's leaderboard"
    with scenarios, test_tabs {
  play(() => {
    play_weather_questions()
    rename_to(signed_in("bo"), "W".repeat(100))
    tab = signed_in("cy").open_tab("/leaderboard")
    tab.resize(1280, 800)
    table = tab.bounding_box(css("table"))
    expect table.x + table.width <= 1280.0
  })
}

test "on a phone, each person takes two lines, which have their rank, points and verdict"
    with scenarios, test_tabs {
  play(() => {
    play_weather_questions()
    rename_to(signed_in("bo"), "WWW ".repeat(25))
    tab = signed_in("cy").open_tab("/leaderboard")
    for width in [320, 390, 768] {
      tab.resize(width, 800)
      [rows, ranks, points, verdicts] = ["tr", ".rank", ".points", ".badge"].map(
        it => tab.bounding_boxes(css("tbody {it}"))
      ) else panic("there are four")
      expect rows.size == 3 and not tab.overflows_horizontally(css(".standings, .standings td"))
      for i, row in rows {
        expect row.height < 85.0
        expect [ranks[i], points[i], verdicts[i]].all(it => it.width > 0.0 and it.overlaps(row))
      }
    }
  })
}

test "no mark can cover a chart's labels, even from a corner" with scenarios, test_tabs {
  play(() => {
    admin = signed_in("admin")
    id = posted(admin)
    for percent in [0, 49, 51, 100] { forecast(joined("at{percent}"), id, percent) }
    skip_days(1)
    resolve(admin, id, :yes, 2)

    tab = admin.open_tab("/leaderboard")
    for width in [1280, 320] {
      tab.resize(width, 800)
      labels = tab.bounding_boxes(css(".region"))
      expect labels.size == 4
      for covered in tab.bounding_boxes(css(".plot, .mark")) {
        expect not labels.any(label => label.overlaps(covered))
      }
    }
  })
}

test "an empty leaderboard says so, and leads to how scoring works" with scenarios, test_tabs {
  play(() => {
    tab = joined("ann").open_tab("/leaderboard")
    expect tab.has_text(css(".empty"), "Nobody has been scored yet.")
    tab.click("How scoring works")
    expect rows_of(tab, "tbody tr")[..3]
      == ["100% | +25.00 | −75.00", "95% | +24.75 | −65.25", "80% | +21.00 | −39.00"]
  })
}

test "a person's record has their totals, questions and confidence" with scenarios, test_tabs {
  play(() => {
    play_weather_questions()
    tab = signed_in("di").open_tab("/leaderboard")
    tab.click(css("tbody tr:first-child a"))
    expect rows_of(tab, ".stats > div") == [
      "Rank | 1 | of 3",
      "Points | +105.00 | in 7 days",
      "Average error | 0.100 | Saying 50% gets 0.250",
      "Sure / right | 74% / 86% | Could be luck",
    ]
    expect rows_of(tab, "tbody tr")
      == ["Hail? | No | 1 | −11.00", "Snow? | No | 2 | +32.00", "Rain? | Yes | 4 | +84.00"]
    expect tab.count(css(".mark")) == 3
      and has_mark(tab, "80% sure, and right on 100% of 4 days", 60, 100)

    tab.click("Rain?")
    expect tab.is_visible("ann's history")
    tab.click("My record")
    expect tab.texts(css("h1")) == ["di"]
      and tab.has_text(css(".empty"), "Nothing has been scored yet.")
    tab.visit("/forecasters/nobody")
    expect tab.is_visible("There's no such forecaster.")
  })
}
