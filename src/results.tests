import test_tabs { css }
import server/scenarios { anonymous, becomes_true }
import ./helpers { cancel, forecast, joined, play, posted, resolve, rows_of, signed_in, skip_days }

test "forecasts are revealed only while their question is resolved" with scenarios {
  play(() => {
    (admin, ann, bo) = (signed_in("admin"), joined("ann"), joined("bo"))
    id = posted(admin)
    asking = Server.results.of_question(id)
    forecast(ann, id, 80)
    expect bo.send(asking).is_empty() and admin.send(asking).is_empty()
    resolve(admin, id, :yes, 1)
    expect bo.send(asking)[0].history[0].entry.percent == 80
    expect anonymous().send(asking) fails e and e.kind is :signed_out
    cancel(admin, id)
    expect bo.send(asking).is_empty() and admin.send(asking).is_empty()
  })
}

// Plays a question that's known to be yes on March 5, and is resolved on March 6. Returns its id.
fn played_question() -> Text {
  (admin, ann, bo, cy) = (signed_in("admin"), joined("ann"), joined("bo"), joined("cy"))
  id = posted(admin)
  forecast(bo, id, 10)
  forecast(bo, id, 60, "The lease is signed.")
  skip_days(1)
  forecast(ann, id, 30)
  skip_days(2)
  forecast(bo, id, 90)
  skip_days(1)
  forecast(bo, id, 100)
  skip_days(1)
  forecast(cy, id, 100)
  resolve(admin, id, :yes, 5)
  id
}

test "a resolved question shows each score, and how each forecast counted"
    with scenarios, test_tabs {
  play(() => {
    id = played_question()
    tab = signed_in("ann").open_tab("/questions/{id}")

    // Bo had three days at 60%, each with an error of 0.16, and one at 90%. Ann had three at 30%.
    expect rows_of(tab, "tbody tr") == [
      "1 b bo | +51.00 | 0.123 | 4 | 90%",
      "2 a ann | −72.00 | 0.490 | 3 | 30%",
      "– c cy | 0.00 | – | 0 | –",
    ]
    expect rows_of(tab, ".history > li") == ["30% | Mar 2, 2027 | −72.00 in 3 days"]
    tab.click("Show bo's history")
    expect rows_of(tab, ".history > li") == [
      "100% | Mar 5, 2027 | Too late to count",
      "90% | Mar 4, 2027 | +24.00 in 1 day",
      "60% | Mar 1, 2027 The lease is signed. | +27.00 in 3 days",
      "10% | Mar 1, 2027 | Replaced that day",
    ]

    resolve(signed_in("admin"), id, :no, 3, "I misread the memo.")
    expect becomes_true(5s, () => tab.is_visible("I misread the memo."))
    expect rows_of(tab, "tbody tr")[..2]
      == ["1 a ann | +16.00 | 0.090 | 1 | 30%", "2 b bo | −22.00 | 0.360 | 2 | 60%"]
  })
}

test "a resolved question that nobody forecast on says so" with scenarios, test_tabs {
  play(() => {
    admin = signed_in("admin")
    id = posted(admin)
    resolve(admin, id, :no, 1)
    expect admin.open_tab("/questions/{id}").is_visible("Nobody forecast on this question.")
  })
}

test "the chart draws each day's last forecast, the average, and the days that weren't scored"
    with scenarios, test_tabs {
  play(() => {
    id = played_question()
    tab = signed_in("bo").open_tab("/questions/{id}")
    expect tab.attribute(css("figure svg"), "viewBox") == "0 0 6 100"
    expect tab.texts(css(".tick")) == ["Mar 1", "Mar 3", "Mar 5"]
    expect tab.count(css("polyline.anyone")) == 3
    expect tab.attribute(css("polyline.picked"), "points") == "0,40 3,40 3,10 4,10 4,0 6,0"
    expect (tab.attribute(css(".unscored"), "style") else "").contains("left: 66.66")

    // It's 60% with Bo alone, 45% once Ann joins, 60% and 65% as Bo revises, and 77% with Cy.
    expect tab.attribute(css("polyline.average"), "points")
      == "0,40 1,40 1,55 3,55 3,40 4,40 4,35 5,35 5,23 6,23"
    tab.click("Show ann's history")
    expect tab.attribute(css("polyline.picked"), "points") == "1,70 6,70"
  })
}
