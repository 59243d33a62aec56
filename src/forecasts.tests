import calls { Edit }
import tasks
import test_tabs { css }
import server/scenarios { TestClient, anonymous, becomes_true, kill, set_disk_fault, start, wait }
import ./helpers {
  cancel, entering, forecast, invited, joined, march, play, posted, resolve, resolving, rows_of,
  sign_in_by_form, signed_in, skip_days, worded,
}
import ./moderation
import ./people
import ./questions
import ./results

fn percents(person: TestClient, id: Str) -> List<Int> {
  person.send(Server.forecasts.mine(id)).map(entry => Int(entry.percent))
}

test "each revision is kept for its author, through a restart" with scenarios {
  play(() => {
    (admin, ann, bo) = (signed_in("admin"), joined("ann"), joined("bo"))
    (id, other) = (posted(admin), posted(admin))
    forecast(ann, id, 60, "A hunch.")
    forecast(ann, other, 1)
    forecast(bo, id, 10)
    skip_days(1)
    forecast(ann, id, 80)
    kill()
    start([])

    expect ann.send(Server.forecasts.mine(id)) == [
      Entry { percent: 60, reason: "A hunch.", day: march(1) },
      Entry { percent: 80, reason: "", day: march(2) },
    ]
    expect percents(bo, id) == [10] and percents(admin, id).is_empty()
    summary = ann.send(Server.questions.one(id)).summary
    expect summary.my_percent == 80 and summary.forecaster_count == 2
  })
}

test "a forecast's day ends at midnight in the question's time zone" with scenarios {
  play(() => {
    (admin, ann) = (signed_in("admin"), joined("ann"))
    id = admin.send(Server.moderation.post(worded("Will it?"), "Asia/Tokyo"))
    wait(5h + 55m)  // It was 18:00 in Tokyo.
    forecast(ann, id, 60)
    wait(10m)
    forecast(ann, id, 70)
    expect ann.send(Server.forecasts.mine(id)).map(entry => entry.day) == [march(1), march(2)]
  })
}

test "the server takes only whole percentages from 0 to 100" with scenarios {
  play(() => {
    admin = signed_in("admin")
    id = posted(admin)
    call = entering(admin, id, 70)
    statuses = ["-1", "0", "70.5", "100", "101"].map(typed => {
      body = call.body.replace(`"percent":70`, `"percent":` + typed)
      admin.post_call(calls.ExportCall { ..call, body }).status()
    })

    expect statuses == [400, 200, 400, 200, 400] and percents(admin, id) == [0, 100]
  })
}

test "a closed question takes no forecasts, and nor does an open one from a visitor"
    with scenarios {
  play(() => {
    (admin, ann) = (signed_in("admin"), joined("ann"))
    id = posted(admin)
    call = entering(ann, id, 99)
    expect anonymous().send(call) fails e and e.kind is :signed_out
    if each(true, false) { resolve(admin, id, :yes, 1) } else { cancel(admin, id) }
    expect ann.send(call) fails e and e.message.starts_with("This question has closed")
    expect percents(ann, id).is_empty()
  })
}

// Each run of a scene is long, so `simulate` tries few orders. Starting the ruling in each place
// multiplies them. Its call is made beforehand, or the forecasts would all be a round trip ahead.
test "forecasts that race each other and a ruling are each either saved or refused" with scenarios {
  play(() => {
    (admin, ann) = (signed_in("admin"), joined("ann"))
    id = posted(admin)
    (ruling, place) = (resolving(admin, id, :yes, 1), each(0..=4))
    var racing = [10, 20, 30, 40].map(percent => entering(ann, id, percent))
    racing.insert(place, ruling)
    set_disk_fault(each(:ok, :slow(20ms)))
    var replies = simulate(only: [], () => tasks.map_index(5, i => {
      if i != place { return ann.post_call(racing[i]) }
      admin.send(racing[i])
      admin.post_call(Server.results.of_question(id))
    }))

    // No forecast slips in once they've been revealed.
    expect replies.remove(place).body == ann.post_call(Server.results.of_question(id)).body
    kept = percents(ann, id)
    for i, reply in replies {
      is_saved = reply.status() == 200
      expect is_saved or reply.contains("This question has closed")
      expect kept.count(it => it == 10 * (i + 1)) == if is_saved { 1 } else { 0 }
    }
  })
}

test "just the forecasts that arrive before a ruling are kept, while it waits for the disk"
    with scenarios {
  play(() => {
    admin = signed_in("admin")
    (id, place) = (posted(admin), each(0..=4))
    var racing = [10, 20, 30, 40].map(percent => entering(admin, id, percent))
    racing.insert(place, resolving(admin, id, :yes, 1))
    set_disk_fault(:slow(500ms))
    replies = tasks.map_index(5, i => {
      wait(20ms * i)
      admin.post_call(racing[i])
    })

    expect replies[..=place].all(reply => reply.status() == 200)
    expect replies[place + 1..].all(reply => reply.contains("This question has closed"))
    expect percents(admin, id) == [10, 20, 30, 40][..place]
  })
}

test "of a forecast and a rewording that race, just one is saved" with scenarios {
  play(() => {
    admin = signed_in("admin")
    id = posted(admin, "Will it?")
    (forecasting, place) = (entering(admin, id, 90), each(0, 1))
    rewording = Server.moderation.reword(id, Edit.of(worded("Will it?"), worded("Won't it?")))
    replies = simulate(only: [], () => tasks.map_index(2, i => {
      if i == place { admin.post_call(forecasting) } else { admin.post_call(rewording) }
    }))

    title = admin.send(Server.questions.one(id)).summary.wording.title
    if replies[place].status() == 200 {
      expect title == "Will it?" and percents(admin, id) == [90]
      expect replies[1 - place].contains("so it's fixed")
    } else {
      expect title == "Won't it?" and percents(admin, id).is_empty()
      expect replies[place].contains("has been reworded") and replies[1 - place].status() == 200
    }
  })
}

test "a forecast is saved once, even if the server crashes or its disk fails" with scenarios {
  play(() => {
    ann = joined("ann")
    id = posted(signed_in("admin"))
    (same_key, call) = (ann.with_header("idempotency-key", "first"), entering(ann, id, 70))
    _ = simulate(() => same_key.post_call(call))
    same_key.send(call)
    expect percents(ann, id) == [70]
  })
}

test "one person's flood of forecasts doesn't swell everyone's results" with scenarios {
  set_time_limit(2m)
  play(() => {
    (admin, ann) = (signed_in("admin"), joined("ann"))
    id = posted(admin)
    largest = entering(ann, id, 70, "😀".repeat(500))
    for _ in 0..300 { _ = ann.post_call(largest) }
    resolve(admin, id, :yes, 1)
    reply = admin.post_call(Server.results.of_question(id))
    expect reply.status() == 200 and reply.body.size < 250_000
  })
}

test "someone who uses their whole allowance can revise again each day, and holds up nobody else"
    with scenarios {
  set_time_limit(2m)
  play(() => {
    (admin, ann) = (signed_in("admin"), joined("ann"))
    id = posted(admin)
    call = entering(ann, id, 70)
    for allowance in [100, 10, 10] {
      for _ in 1..allowance { ann.send(call) }
      racing = tasks.map_index(3, _ => ann.post_call(call))
      expect racing.count(it => it.status() == 200) == 1
      expect racing.count(it => it.contains("You can again tomorrow.")) == 2
      forecast(admin, id, 30)
      forecast(ann, posted(admin), 30)
      skip_days(1)
    }

    expect percents(ann, id).size == 120
  })
}

test "a clock that's set back doesn't let a forecast be scored for days that are over"
    with scenarios {
  play(() => {
    (admin, ann) = (signed_in("admin"), joined("ann"))
    id = posted(admin)
    skip_days(2)
    forecast(ann, id, 10)
    skip_days(2)

    // It goes back to before Ann's forecast, or to before the question was posted.
    (name, days_back) = each(("ann", 3), ("admin", 365))
    scenarios.move_clock(-24h * days_back)
    person = signed_in(name)
    reply = person.post_call(entering(person, id, 100))
    scenarios.move_clock(24h * days_back)
    forecast(signed_in(name), id, 100)

    resolve(signed_in("admin"), id, :yes, 5)
    scored = signed_in("admin").send(Server.results.of_question(id)).filter(it => it.score.days > 0)
    expect scored.map(it => "{it.name} {it.score.points()}") == ["ann -11200"]
    expect reply.contains("The server's clock")
  })
}

// ## Through the page

test "someone sees what's at stake, forecasts, and revises" with scenarios, test_tabs {
  play(() => {
    _ = posted(signed_in("admin"))
    tab = joined("ann").open_tab("/")
    expect tab.is_visible("Needs your forecast")
    tab.click("Will the office open?")
    tab.type("Chance of yes", "101")
    tab.click("Save forecast")
    expect tab.is_visible("Enter a whole number from 0 to 100.")

    tab.type("Chance of yes", "70")
    expect rows_of(tab, ".stakes > div")
      == ["If it's no | −24.00 points a day", "If it's yes | +16.00 points a day"]
    tab.type("Why? (optional)", "The lease is signed.")
    tab.click("Save forecast")
    expect tab.value("Chance of yes") == "70" and tab.value("Why? (optional)") == ""
    tab.type("Chance slider", "75")
    tab.click("Save forecast")
    tab.hide()
    skip_days(1)
    tab.show()
    tab.type("Chance slider", "20")
    tab.click("Save forecast")
    expect rows_of(tab, ".history > li") == [
      "20% | Mar 2, 2027 | Standing",
      "75% | Mar 1, 2027",
      "70% | Mar 1, 2027 The lease is signed. | Replaced that day",
    ]
    expect tab.attribute(css("polyline"), "points") == "0,25 1,25 1,80 2,80"

    tab.click("Questions")
    expect tab.is_visible("You say 20%")
      and tab.is_visible("Expected by Mar 20, 2027 · 1 forecaster")
  })
}

test "adding a reason doesn't undo a revision that was made on another device"
    with scenarios, test_tabs {
  play(() => {
    (ann, id) = (joined("ann"), posted(signed_in("admin")))
    forecast(ann, id, 80)
    tab = ann.open_tab("/questions/{id}")
    forecast(ann, id, 20)
    wait(10s)
    tab.type("Why? (optional)", "The lease fell through.")
    tab.click("Save forecast")
    expect percents(ann, id) == [80, 20, 20]
  })
}

test "a revision from another device doesn't replace one that's being typed"
    with scenarios, test_tabs {
  play(() => {
    (ann, id) = (joined("ann"), posted(signed_in("admin")))
    tab = ann.open_tab("/questions/{id}")
    tab.type("Chance of yes", "65")
    if each(true, false) { tab.reload() }
    forecast(ann, id, 20)
    wait(10s)
    tab.click("Save forecast")
    expect percents(ann, id) == [20, 65]
  })
}

// Each step is a forecast, and whether it's entered in this tab.
test "an open screen shows what a fresh one would, wherever the forecasts were entered" (
  steps: [(Percent, Bool); 3],
) with scenarios, test_tabs {
  set_time_limit(2m)
  play(() => {
    admin = signed_in("admin")
    id = posted(admin)
    tab = admin.open_tab("/questions/{id}")
    for (percent, is_here) in steps {
      if is_here {
        tab.type("Chance of yes", "{percent}")
        tab.click("Save forecast")
      } else {
        forecast(admin, id, percent)
      }

      wait(5s)
      expect percents(admin, id).last() == percent
      expect tab.value("Chance of yes") == "{percent}" and tab.value("Chance slider") == "{percent}"
    }

    expect tab.texts(css("main")) == admin.open_tab("/questions/{id}").texts(css("main"))
  })
}

test "a forecast is saved once, whatever the network does" with scenarios, test_tabs {
  play(() => {
    (ann, id) = (joined("ann"), posted(signed_in("admin")))
    tab = ann.open_tab("/questions/{id}")
    tab.type("Chance of yes", "70")
    tab.set_network(
      each(:lost_request(1), :lost_reply(1), :repeat(5s)),
      only: "/_calls/forecasts/enter",
    )
    tab.click("Save forecast")
    wait(45s)
    expect percents(ann, id) == [70] and tab.count(css(".history > li")) == 1
  })
}

test "someone whose forecast is overtaken by the ruling is told so" with scenarios, test_tabs {
  play(() => {
    (admin, ann) = (signed_in("admin"), joined("ann"))
    id = posted(admin)
    tab = ann.open_tab("/questions/{id}")
    tab.set_network(:late_request(2s), only: "/_calls/forecasts/enter")
    tab.click("Save forecast")
    resolve(admin, id, :yes, 1)
    expect becomes_true(10s, () => tab.has_text(css("body"), "your forecast wasn't saved"))
    expect percents(ann, id).is_empty()
  })
}

test "a canceled question shows each person just their own history" with scenarios, test_tabs {
  play(() => {
    (admin, ann) = (signed_in("admin"), joined("ann"))
    id = posted(admin)
    forecast(ann, id, 70)
    forecast(admin, id, 20)
    cancel(admin, id)
    expect rows_of(ann.open_tab("/questions/{id}"), ".history > li") == ["70% | Mar 1, 2027"]
  })
}

test "the form puts each chance in words" with scenarios, test_tabs {
  play(() => {
    tab = joined("ann").open_tab("/questions/{posted(signed_in("admin"))}")
    for (lowest, highest, words) in [
      (0, 0, "Impossible"), (1, 19, "Very unlikely"), (20, 44, "Unlikely"), (45, 55, "A toss-up"),
      (56, 80, "Likely"), (81, 99, "Very likely"), (100, 100, "Certain"),
    ] {
      for percent in [lowest, highest] {
        tab.type("Chance of yes", "{percent}")
        expect tab.texts(css(".chance .badge")) == [words]
      }
    }

    tab.type("Chance of yes", "101")
    expect tab.count(css(".chance .badge")) == 0
  })
}

test "someone whose session ends over a half-typed forecast signs in again, and saves it"
    with scenarios, test_tabs {
  play(() => {
    (admin, (ann, ann_id)) = (signed_in("admin"), invited("ann"))
    id = posted(admin)
    tab = ann.open_tab("/questions/{id}")
    tab.type("Chance of yes", "70")
    tab.type("Why? (optional)", "A hunch.")
    for is_disabled in [true, false] { admin.send(Server.people.set_disabled(ann_id, is_disabled)) }
    expect becomes_true(1m, () => tab.title() == "Sign in again")
    expect tab.has_text(css("dialog"), "Your session has ended.")
    expect tab.has_text(css("dialog"), "New here? Ask a moderator to invite you.")

    sign_in_by_form(tab, "ann", "a-password")
    expect tab.value("Chance of yes") == "70" and tab.value("Why? (optional)") == "A hunch."
    tab.click("Save forecast")
    expect signed_in("ann").send(Server.forecasts.mine(id))
      == [Entry { percent: 70, reason: "A hunch.", day: march(1) }]
  })
}
