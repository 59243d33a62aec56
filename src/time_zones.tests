// Picking a time zone that's just so many hours from UTC.
import test_tabs { BrowserTab, css }
import server/scenarios { TestClient, move_clock }
import ./helpers { forecast, invited, joined, play, resolve, signed_in, worded }
import ./moderation
import ./questions
import ./results

fn offered_for(tab: BrowserTab, typed: Str) -> List<Text> {
  tab.type("Time zone", typed)
  tab.texts(css("[role=option]"))
}

// Each person's name, the day of their first forecast, their scored days and their points.
fn scores(viewer: TestClient, id: Str) -> List<Text> {
  viewer.send(Server.results.of_question(id))
    .map(it => "{it.name} {it.history[0].entry.day} {it.score.days} {it.score.points()}")
}

test "a question that's posted in GMT+8 has days that end at 16:00 UTC" with scenarios, test_tabs {
  play(() => {
    ((mo, _), ann, bo) = (invited("mo", :moderator), joined("ann"), joined("bo"))
    tab = mo.open_tab("/new")
    tab.type("Question", "Will it?")
    tab.type("Answer expected by", "2027-03-20")
    expect offered_for(tab, "GMT+8") == ["UTC+8"]
    tab.click(css("[role=option]"))
    tab.click("Post question")
    expect tab.has_text(css(".own-history"), "Days end at midnight in UTC+8.")
    tab.close()

    id = ann.send(Server.questions.list())[0].id
    move_clock(3 * 24h + 6h + 59m)  // It was 09:00 on March 1, and a few seconds.
    forecast(ann, id, 100)
    move_clock(2m)
    forecast(bo, id, 100)
    resolve(mo, id, :yes, 5)
    expect scores(ann, id) == ["ann 2027-03-04 1 2500", "bo 2027-03-05 0 0"]
  })
}

test "a hyphen finds a minus, and places are found by their names" with scenarios, test_tabs {
  play(() => {
    tab = signed_in("admin").open_tab("/new")
    for typed in ["GMT-5", "UTC−5", "utc-5"] { expect offered_for(tab, typed) == ["UTC−5"] }
    expect offered_for(tab, "Singapore") == ["Asia/Singapore", "Singapore"]
    expect offered_for(tab, "port-au") == ["America/Port-au-Prince"]
    expect offered_for(tab, "new y") == ["America/New York"]
  })
}

test "a question that's saved in Etc/GMT+8 keeps its days, and is shown in UTC−8"
    with scenarios, test_tabs {
  play(() => {
    ((mo, _), bo) = (invited("mo", :moderator), joined("bo"))
    id = mo.send(Server.moderation.post(worded("Will it?"), "Etc/GMT+8"))
    move_clock(3 * 24h + 21h)  // 06:00 on March 5
    forecast(bo, id, 100)
    move_clock(3h)

    tab = mo.open_tab("/questions/{id}")
    expect tab.has_text(css(".own-history"), "Days end at midnight in UTC−8.")
    tab.click("Record outcome")
    expect tab.has_text(css("dialog"), "Give the date in UTC−8.")
    resolve(mo, id, :yes, 5)
    expect scores(bo, id) == ["bo 2027-03-04 1 2500"]

    tab.visit("/new")
    expect tab.value("Time zone") == "UTC−8"
    tab.type("Question", "Will it again?")
    tab.type("Answer expected by", "2027-03-20")
    tab.click("Post question")
    expect bo.send(Server.questions.list()).map(it => it.zone) == ["Etc/GMT+8", "Etc/GMT+8"]
  })
}

test "typing any offset finds it, and nothing on the other side of UTC" with scenarios, test_tabs {
  set_time_limit(2m)
  play(() => {
    tab = signed_in("admin").open_tab("/new")
    (typed_sign, sign, furthest) = each(("+", "+", 14), ("-", "−", 12), ("−", "−", 12))
    for hours in 1..=furthest {
      for base in ["GMT", "UTC"] {
        offered = offered_for(tab, "{base}{typed_sign}{hours}")
        expect offered.has("UTC{sign}{hours}") and offered.all(it => it.starts_with("UTC{sign}"))
      }
    }
  })
}
