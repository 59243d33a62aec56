import test_tabs { css }
import server/scenarios { wait }
import ./helpers {
  cancel, forecast, joined, march, play, posted, resolve, reword_to, rows_of, signed_in, skip_days,
  worded,
}
import ./moderation

test "the list has open and closed questions apart, and where one stands on each"
    with scenarios, test_tabs {
  play(() => {
    (admin, ann, bo) = (signed_in("admin"), joined("ann"), joined("bo"))
    _ = admin.send(
      Server.moderation.post(Wording { ..worded("Rain?"), expected_on: march(2) }, "UTC")
    )
    (snow, hail, fog, wind) = (
      posted(admin, "Snow?"),
      posted(admin, "Hail?"),
      posted(admin, "Fog?"),
      posted(admin, "Wind?"),
    )
    for id in [snow, hail, fog] { forecast(ann, id, 20) }
    for id in [snow, hail, wind] { forecast(bo, id, 90) }
    cancel(admin, fog)
    skip_days(1)
    resolve(admin, wind, :yes, 2)
    skip_days(2)
    resolve(admin, hail, :no, 3)

    tab = ann.open_tab("/")
    expect rows_of(tab, ".questions > li") == [
      "Rain? | Answer overdue since Mar 2, 2027 · 0 forecasters | Needs your forecast",
      "Snow? | Expected by Mar 20, 2027 · 2 forecasters | You say 20%",
    ]
    tab.click("Closed (3)")
    expect rows_of(tab, ".questions > li") == [
      "Hail? | Known on Mar 3, 2027 · 2 forecasters | No You scored +42.00",
      "Wind? | Known on Mar 2, 2027 · 1 forecaster | Yes You weren't scored",
      "Fog? | Closed on Mar 1, 2027 · 1 forecaster | Canceled",
    ]
    tab.type("Search", "snow")
    expect tab.is_visible("Open (1)") and tab.is_visible("No closed question matches that.")
  })
}

// At 10:30 UTC on March 1, it's already March 2 in Kiritimati, and still February 28 in Pago Pago.
test "every date on a question goes by its own time zone" with scenarios {
  play(() => {
    (admin, ann) = (signed_in("admin"), joined("ann"))
    (zone, today) = each(("Pacific/Kiritimati", 2), ("Pacific/Pago_Pago", 0))
    wait(90m)

    due_today = Wording { ..worded("Will it?"), expected_on: march(today) }
    overdue = Wording { ..due_today, expected_on: march(today - 1) }
    expect admin.send(Server.moderation.post(overdue, zone)) fails e
      and e.message == "That date has already passed."
    id = admin.send(Server.moderation.post(worded("Will it?"), zone))
    reword_to(admin, id, due_today)
    expect reword_to(admin, id, overdue) fails e and e.message == "That date has already passed."

    summary = ann.send(Server.questions.one(id)).summary
    expect summary.zone == zone
    expect summary.opened_on == march(today) and summary.last_day == march(today)
    expect ann.send(Server.questions.list()) == [summary]

    forecast(ann, id, 70)
    admin.send(Server.moderation.clarify(id, "By noon."))
    expect resolve(admin, id, :yes, today + 1) fails e and e.message == "That day hasn't come yet."
    skip_days(1)
    forecast(ann, id, 100)  // The expected date has passed, but that's only a guide.
    resolve(admin, id, :yes, today + 1)

    skip_days(1)
    page = ann.send(Server.questions.one(id))
    expect page.clarifications.map(it => it.made_on) == [march(today)]
    expect page.rulings.map(it => it.made_on) == [march(today + 1)]
    expect page.summary.last_day == march(today + 1)
    expect page.summary.my_score == Score { days: 1, error: 900 }
  })
}

test "a question isn't overdue until its expected day has ended in its own time zone"
    with scenarios, test_tabs {
  play(() => {
    admin = signed_in("admin")
    due_today = Wording { ..worded("Rain?"), expected_on: march(0) }
    id = admin.send(Server.moderation.post(due_today, "Pacific/Pago_Pago"))  // It's 22:00 there.
    tab = admin.open_tab("/questions/{id}")
    expect tab.has_text(css(".own-history"), "Days end at midnight in Pacific/Pago Pago.")
    tab.click("Questions")
    expect tab.is_visible("Expected by Feb 28, 2027 · 0 forecasters")
    scenarios.move_clock(2h)
    tab.reload()
    expect tab.is_visible("Answer overdue since Feb 28, 2027 · 0 forecasters")
  })
}

test "a search ignores case and accents, and lasts through a reload along with the tab"
    with scenarios, test_tabs {
  play(() => {
    admin = signed_in("admin")
    _ = (posted(admin, "Will the Café open?"), posted(admin, "Will it snow?"))
    resolve(admin, posted(admin, "Will the cafe close?"), :yes, 1)
    tab = joined("ann").open_tab("/")
    tab.type("Search", "CAFE")
    expect tab.texts(css("[role=tab]")) == ["Open (1)", "Closed (1)"]
    expect tab.texts(css(".questions h2")) == ["Will the Café open?"]

    tab.click("Closed (1)")
    tab.reload()
    expect tab.value("Search") == "CAFE"
    expect tab.texts(css(".questions h2")) == ["Will the cafe close?"]
  })
}
