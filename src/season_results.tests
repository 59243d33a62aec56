import test_tabs { css, open_tab }
import server/scenarios { anonymous }
import ./helpers {
  all_time, cancel, forecast, has_mark, places, play, posted_in, questions_in, resolve, season_page,
  signed_in, skip_days, standings_in, started,
}
import ./results
import ./sample_season { Spring, resolved_spring, spring_with_a_open }

test "a season weights its own resolved questions, and nothing else is weighted" with scenarios {
  play(() => {
    Spring { id, a, b, mo, ann, .. } = spring_with_a_open()
    expect places(season_page(ann, id).board) == ["1 bo 21000", "2 ann -11000"]
    expect season_page(ann, id).questions.map(it => it.showing.points()) == [-11_000, none]

    resolve(mo, a, :yes, 11)
    expect places(season_page(ann, id).board) == ["1 bo 30000", "2 ann 10000"]
    expect season_page(ann, id).questions.map(it => it.showing.points()) == [-11_000, 21_000]
    expect season_page(mo, id).questions.map(it => it.showing.points()) == [none, none]
    expect ann.send(Server.results.of_question(b)).map(it => it.score.points()) == [4_200, -2_200]
    expect all_time(ann) == ["1 ann 28400", "2 bo 13200"]

    cancel(mo, b)
    expect places(season_page(ann, id).board) == ["1 ann 21000", "2 bo 9000"]
    expect season_page(anonymous(), id) fails e and e.kind is :signed_out
    expect season_page(ann, "nothing") fails e and e.kind is :not_found
  })
}

test "the leaderboard opens on the most recently started season that has anyone ranked"
    with scenarios {
  play(() => {
    (admin, asking) = (signed_in("admin"), Server.season_results.latest_ranked())
    _ = started(admin, "Winter")
    expect admin.send(asking) is none

    Spring { id, mo, ann, .. } = resolved_spring()
    autumn = started(mo, "Autumn")
    (scored, unscored) = (posted_in(mo, autumn, 1, "D"), posted_in(mo, autumn, 1, "E"))
    for question in [scored, unscored] { forecast(ann, question, 50) }
    resolve(mo, unscored, :yes, 11)
    expect admin.send(asking) == id
    skip_days(1)
    resolve(mo, scored, :yes, 12)
    expect admin.send(asking) == autumn
    cancel(mo, scored)
    expect admin.send(asking) == id
  })
}

// ## Through the page

test "a season's page has its standings, its charts, and one's own points from each question"
    with scenarios, test_tabs {
  play(() => {
    Spring { id, mo, ann, .. } = resolved_spring()
    cancel(mo, posted_in(mo, id, 2, "D"))
    open = posted_in(mo, id, 20, "E")
    for percent in [75, 35] { forecast(ann, open, percent) }
    tab = ann.open_tab("/leaderboard/seasons/{id}")
    expect tab.texts(css("h1, hgroup .badge")) == ["Spring", "Running"]
    expect standings_in(tab) == [
      "1 b bo | +300.00 | 0.140 | 2 | 12 | 63% | 100% | Too early to say",
      "2 a ann | +100.00 | 0.093 | 2 | 12 | 77% | 83% | Too early to say",
    ]
    expect questions_in(tab) == [
      "E | Open | 20 | 35% Not scored | – | –",
      "D | Canceled | 2 | – | – | –",
      "B | No, known on Mar 3, 2027 | 5 | 60% | 2 | −110.00",
      "A | Yes, known on Mar 11, 2027 | 1 | 80% | 10 | +210.00",
    ]
    expect tab.texts(css(".season-total")) == ["Your season total +100.00"]
    expect has_mark(tab, "ann: 77% sure, and right on 83% of 12 days", 54, 83)
    expect tab.texts(css(".bands li"))
      == ["60% sure, and right on 83% of 12 days", "80% sure, and right on 100% of 12 days"]

    tab.click("How scoring works")
    expect tab.is_visible("Seasons weight their questions")
  })
}

test "the leaderboard offers All time and every season, each at its own address"
    with scenarios, test_tabs {
  play(() => {
    Spring { id, mo, ann, .. } = resolved_spring()
    autumn = started(mo, "Autumn")
    tab = ann.open_tab("/")
    tab.click("Leaderboard")
    expect tab.address() == "/leaderboard/seasons/{id}"
    tab.back()
    expect tab.address() == "/"

    tab.click("Leaderboard")
    tab.click("Seasons")
    expect tab.texts(css("[role=menuitem]")) == ["All time", "Autumn", "Spring"]
    tab.click("All time")
    expect tab.address() == "/leaderboard/all-time"
    expect tab.texts(css("tbody .points")) == ["+284.00", "+132.00"]
    tab.click("Seasons")
    tab.click("Autumn")
    expect tab.address() == "/leaderboard/seasons/{autumn}"
    expect tab.is_visible("This season has no questions.")

    visitor = open_tab("/leaderboard/seasons/{id}")
    expect visitor.is_visible("Sign in")
      and visitor.texts(css("body")) == open_tab("/").texts(css("body"))
    expect not visitor.received_text().contains("Spring")
  })
}
