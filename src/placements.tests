// Giving a question a season and a weight.
import calls
import tasks
import test_tabs { BrowserTab, css }
import server/scenarios { wait }
import ./forecasts
import ./helpers {
  cancel, entering, forecast, joined, play, posted, posted_in, rename_season, resolving, reword_to,
  rows_of, signed_in, started, worded, worded_in,
}
import ./moderation
import ./questions

test "the server takes only whole weights from 1 to 20, in a season that there is" with scenarios {
  play(() => {
    admin = signed_in("admin")
    call = Server.moderation.post(worded_in(started(admin, "Spring"), 7, "D"), "UTC")
    statuses = ["0", "1", "1.5", "20", "21"].map(typed => {
      body = call.body.replace(`"weight":7`, `"weight":` + typed)
      admin.post_call(calls.ExportCall { ..call, body }).status()
    })

    expect statuses == [400, 200, 400, 200, 400]
    expect posted_in(admin, "nothing", 1, "D") fails e and e.message == "That season isn't running."
  })
}

test "a season and a weight are fixed once the question has a forecast or has closed"
    with scenarios {
  play(() => {
    admin = signed_in("admin")
    (spring, summer) = (started(admin, "Spring"), started(admin, "Summer"))
    (placed, unplaced) = (posted_in(admin, spring, 2, "D"), posted(admin, "D"))
    (is_closed, refusal) = each((false, "so it's fixed"), (true, "has closed"))
    for id in [placed, unplaced] {
      if is_closed { cancel(admin, id) } else { forecast(admin, id, 70) }
    }

    for wording in [worded_in(spring, 20, "D"), worded_in(summer, 2, "D"), worded("D")] {
      expect reword_to(admin, placed, wording) fails e and e.message.contains(refusal)
    }

    expect reword_to(admin, unplaced, worded_in(spring, 1, "D")) fails e
      and e.message.contains(refusal)
  })
}

test "a forecast or a ruling on another season or weight is refused" with scenarios {
  play(() => {
    admin = signed_in("admin")
    (spring, summer) = (started(admin, "Spring"), started(admin, "Summer"))
    id = posted_in(admin, spring, 2, "D")
    (forecasting, ruling) = (entering(admin, id, 70), resolving(admin, id, :yes, 1))
    for wording in [worded_in(spring, 20, "D"), worded_in(summer, 2, "D"), worded("D")] {
      reword_to(admin, id, wording)
      expect admin.send(forecasting) fails e and e.message.contains("season or weight has changed")
      expect admin.send(ruling) fails e and e.message.contains("has just changed")
    }

    // A season that's renamed is still the same one.
    reword_to(admin, id, worded_in(spring, 2, "D"))
    rename_season(admin, spring, "Early spring")
    for call in [forecasting, ruling] { admin.send(call) }
  })
}

test "of a forecast and a new weight that race, just one is saved" with scenarios {
  play(() => {
    admin = signed_in("admin")
    spring = started(admin, "Spring")
    id = posted_in(admin, spring, 2, "D")
    (forecasting, place) = (entering(admin, id, 90), each(0, 1))
    raising = Server.moderation.reword(
      id,
      calls.Edit.of(worded_in(spring, 2, "D"), worded_in(spring, 20, "D")),
    )
    replies = simulate(only: [], () => tasks.map_index(2, i => {
      if i == place { admin.post_call(forecasting) } else { admin.post_call(raising) }
    }))

    summary = admin.send(Server.questions.one(id)).summary
    expect replies.count(reply => reply.status() == 200) == 1
    expect summary.wording.placement?.weight == if summary.my_percent is none { 20 } else { 2 }
  })
}

// ## Through the page

test "a moderator picks a season and a weight, edits them, and everyone sees them"
    with scenarios, test_tabs {
  play(() => {
    admin = signed_in("admin")
    _ = (started(admin, "Spring"), started(admin, "Summer"))
    tab = admin.open_tab("/new")
    tab.type("Question", "Will it snow?")
    tab.type("Answer expected by", "2027-03-20")
    expect not tab.is_visible("Weight")
    tab.type("Season", "Spring")
    expect tab.value("Weight") == "1"
    for typed in ["0", "21", "1.5"] {
      tab.type("Weight", typed)
      tab.click("Post question")
      expect tab.attribute("Weight", "aria-invalid") == "true" and tab.address() == "/new"
    }

    tab.type("Weight", "5")
    tab.click("Post question")
    expect tab.texts(css(".season-tag")) == ["Spring · Weight 5"]
    expect joined("ann").open_tab("/").texts(css(".card .season-tag")) == ["Spring · Weight 5"]

    for (picked, shown) in [
      ("Summer", "Summer · Weight 5"), ("No season", ""), ("Spring", "Spring · Weight 1"),
    ] {
      tab.click("Edit")
      tab.type("Season", picked)
      tab.click("Save question")
      expect tab.count(css("dialog")) == 0 and tab.texts(css(".season-tag")).join("") == shown
    }
  })
}

test "a forecast from a page that showed another weight is refused, and the typing stays"
    with scenarios, test_tabs {
  play(() => {
    (admin, ann) = (signed_in("admin"), joined("ann"))
    spring = started(admin, "Spring")
    id = posted_in(admin, spring, 2, "D")
    tab = ann.open_tab("/questions/{id}")
    tab.type("Chance of yes", "70")
    tab.type("Why? (optional)", "A hunch.")

    // The weight changes while her forecast is on its way, or else just before she sends it.
    is_on_its_way = each(true, false)
    tab.set_network(:late_request(2s), only: "/_calls/forecasts/enter")
    if is_on_its_way { tab.click("Save forecast") }
    reword_to(admin, id, worded_in(spring, 20, "D"))
    wait(5s)
    if not is_on_its_way { tab.click("Save forecast") }
    wait(5s)
    expect tab.has_text(css("form"), "has changed")
      and ann.send(Server.forecasts.mine(id)).is_empty()
    expect tab.is_visible("Spring · Weight 20")

    tab.click("Save forecast")
    wait(5s)
    expect ann.send(Server.forecasts.mine(id)).map(it => "{it.percent} {it.reason}")
      == ["70 A hunch."]
  })
}

test "the season's name on a question's page leads to the season" with scenarios, test_tabs {
  play(() => {
    admin = signed_in("admin")
    (spring, _) = (started(admin, "Spring"), started(admin, "Summer"))
    (a, b) = (posted_in(admin, spring, 1, "A"), posted_in(admin, spring, 5, "B"))
    tab = joined("ann").open_tab("/")
    expect tab.count(css(".season-tag")) == 2 and tab.count(css(".season-tag a")) == 0
    for id in [a, b] {
      tab.visit("/questions/{id}")
      tab.click("Spring")
      expect tab.address() == "/leaderboard/seasons/{spring}" and tab.texts(css("h1")) == ["Spring"]
    }
  })
}

test "the form also gives season points a day, just where the weight is above 1"
    with scenarios, test_tabs {
  play(() => {
    admin = signed_in("admin")
    (spring, tab) = (started(admin, "Spring"), joined("ann").open_tab("/"))
    (no, yes) = ("If it's no | −39.00 points a day", "If it's yes | +21.00 points a day")
    expect stakes_at_80(tab, posted_in(admin, spring, 1, "A")) == [no, yes]
    expect stakes_at_80(tab, posted_in(admin, spring, 5, "B"))
      == ["{no} | −195.00 season points a day", "{yes} | +105.00 season points a day"]
    expect stakes_at_80(tab, posted(admin, "C")) == [no, yes]
    expect stakes_at_80(tab, posted_in(admin, spring, 2, "D"))
      == ["{no} | −78.00 season points a day", "{yes} | +42.00 season points a day"]
  })
}

fn stakes_at_80(tab: BrowserTab, question_id: Str) -> List<Text> {
  tab.visit("/questions/{question_id}")
  tab.type("Chance of yes", "80")
  rows_of(tab, ".stakes > div")
}
