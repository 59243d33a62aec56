import tasks
import test_tabs { css }
import server/scenarios { TestClient, anonymous, becomes_true, set_disk_fault }
import ../share/points { Answer }
import ./helpers {
  basis, cancel, entering, forecast, invited, joined, march, play, posted, resolve, resolving,
  reword_to, rows_of, signed_in, skip_days, worded,
}
import ./questions
import ./results

test "a moderator posts questions, and everyone who is signed in sees them" with scenarios {
  play(() => {
    (admin, ann) = (signed_in("admin"), joined("ann"))
    _ = (posted(admin, "First?"), posted(admin, "Second?"))
    expect ann.send(Server.questions.list()).map(it => it.wording.title) == ["Second?", "First?"]
    expect anonymous().send(Server.questions.list()) fails e and e.kind is :signed_out
    expect posted(ann) fails e and e.kind is :forbidden
  })
}

test "a question needs a real time zone, and a date that hasn't passed there" with scenarios {
  play(() => {
    admin = signed_in("admin")
    last_night = Wording { ..worded("Late?"), expected_on: march(0) }
    expect admin.send(Server.moderation.post(worded("Where?"), "Mars/Olympus")) fails e
      and e.message == "Choose a time zone from the list."
    expect admin.send(Server.moderation.post(last_night, "UTC")) fails e
      and e.message == "That date has already passed."

    // At 09:00 UTC, it's still the evening before in Honolulu.
    _ = admin.send(Server.moderation.post(last_night, "Pacific/Honolulu"))
  })
}

test "a moderator posts a question by the form, which keeps the last time zone"
    with scenarios, test_tabs {
  play(() => {
    (tab, ann) = (signed_in("admin").open_tab("/"), joined("ann").open_tab("/"))
    expect ann.is_visible("No questions are open right now.")
      and not ann.is_visible("Post a question")

    tab.click("Post a question")
    tab.type("Question", "Will it snow?")
    tab.type("What counts as yes?", "A flake on the roof.")
    tab.type("Answer expected by", "2027-02-20")
    tab.type("Time zone", "America/New York")
    tab.click("Post question")
    expect tab.is_visible("That date has already passed.")
    tab.type("Answer expected by", "2027-03-20")
    tab.click("Post question")
    expect tab.is_visible("A flake on the roof.")
    expect tab.has_text(css("hgroup"), "Posted Mar 1, 2027 · Answer expected by Mar 20, 2027")
    expect becomes_true(5s, () => ann.is_visible("Will it snow?"))

    tab.visit("/new")
    expect tab.value("Question") == "" and tab.value("Time zone") == "America/New York"
    ann.visit("/questions/nothing")
    expect ann.is_visible("There's no such question.")
  })
}

test "only a moderator rules, and only with a day on which the question was open" with scenarios {
  play(() => {
    (admin, ann) = (signed_in("admin"), joined("ann"))
    id = posted(admin)
    skip_days(2)
    expect resolve(ann, id, :yes, 2) fails e and e.kind is :forbidden
    expect cancel(ann, id) fails e and e.kind is :forbidden
    expect resolve(admin, id, :yes, 4) fails e and e.message == "That day hasn't come yet."
    expect resolve(admin, id, :yes, 0) fails e
      and e.message.contains("before the question was posted")
    resolve(admin, id, :yes, 3)

    skip_days(2)
    expect resolve(admin, id, :no, 4, "Oops.") fails e and e.message.contains("had closed by then")
    expect resolve(admin, id, :no, 2) fails e and e.message.starts_with("Say why")
    expect cancel(admin, posted(admin), " ") fails e and e.message.starts_with("Say why")
    resolve(admin, id, :no, 2, "Oops.")
    page = ann.send(Server.questions.one(id))
    expect page.summary.status == :resolved(Outcome { answer: :no, known_on: march(2) })
    expect page.rulings.map(it => it.made_on) == [march(3), march(5)]
  })
}

test "of two moderators who rule at once, one is told to look again" with scenarios {
  play(() => {
    var moderators = [signed_in("admin"), invited("mo", :moderator).0]
    if each(false, true) { moderators.reverse() }
    set_disk_fault(each(:ok, :slow(20ms)))
    id = posted(moderators[0])
    seen = basis(moderators[0], id)
    replies = simulate(only: [], () => tasks.map_index(2, i => {
      outcome = Outcome { answer: Answer.all[i], known_on: march(1) }
      moderators[i].post_call(Server.moderation.rule(seen, outcome, "I saw it."))
    }))

    expect replies.count(reply => reply.contains("Another moderator has just changed")) == 1
    winner = replies.find_where(reply => reply.status() == 200) else panic("neither was saved")
    rulings = moderators[0].send(Server.questions.one(id)).rulings
    expect rulings.size == 1 and rulings[0].outcome?.answer == Answer.all[winner]
  })
}

test "a moderator rules by the form, and everyone sees each correction" with scenarios, test_tabs {
  play(() => {
    (admin, ann) = (signed_in("admin"), joined("ann"))
    address = "/questions/{posted(admin)}"
    skip_days(2)
    (tab, watching) = (admin.open_tab(address), ann.open_tab(address))
    expect watching.is_visible("Save forecast") and not watching.is_visible("Record outcome")

    tab.click("Record outcome")
    tab.click("No, it didn't")
    tab.type("Day it became known", "2027-03-04")
    tab.click("Save ruling")
    expect tab.is_visible("That day hasn't come yet.")
    tab.type("Day it became known", "2027-03-02")
    tab.click("Save ruling")
    expect becomes_true(5s, () => watching.texts(css(".outcome")) == ["No"])
    expect not watching.is_visible("Save forecast")

    tab.click("Correct ruling")
    tab.click("Cancel the question, and score nobody")
    tab.click("Save ruling")
    expect tab.is_visible("Say why, since everyone's scores depend on it.")
    tab.type("Note", "It was unclear.")
    tab.click("Save ruling")
    expect becomes_true(5s, () => watching.texts(css(".outcome")) == ["Canceled"])
    expect rows_of(watching, ".rulings li") == [
      "Nobody is scored on this question | It was unclear. | Recorded by Admin on Mar 3, 2027",
      "Known to be no on Mar 2, 2027 | Recorded by Admin on Mar 3, 2027",
    ]
  })
}

test "a question is edited until it has a forecast, and then only clarified"
    with scenarios, test_tabs {
  play(() => {
    (admin, ann) = (signed_in("admin"), joined("ann"))
    id = posted(admin)
    (tab, on_old_wording) = (admin.open_tab("/questions/{id}"), entering(ann, id, 90))
    tab.click("Edit")
    tab.type("Question", "Will the office close?")
    tab.click("Save question")
    expect tab.texts(css("h1")) == ["Will the office close?"]
    expect ann.send(on_old_wording) fails e and e.message.contains("has been reworded")

    forecast(ann, id, 10)
    tab.reload()
    expect not tab.is_visible("Edit")
    expect reword_to(admin, id, worded("Will it?")) fails e and e.message.contains("so it's fixed")

    tab.click("Clarify")
    tab.type("Clarification", "Holidays don't count.")
    tab.click("Add clarification")
    expect ann.open_tab("/questions/{id}").texts(css(".clarification > *"))
      == ["Clarified by Admin on Mar 1, 2027", "Holidays don't count."]
  })
}

test "only a moderator edits or clarifies a question, and only while it's open" with scenarios {
  play(() => {
    (admin, ann) = (signed_in("admin"), joined("ann"))
    id = posted(admin, "Will it?")
    rewording = Server.moderation.reword(id, Edit.of(worded("Will it?"), worded("Won't it?")))
    clarifying = Server.moderation.clarify(id, "By noon.")
    expect ann.send(rewording) fails e and e.kind is :forbidden
    expect ann.send(clarifying) fails e and e.kind is :forbidden
    cancel(admin, id)
    expect admin.send(rewording) fails e and e.message == "This question has closed."
    expect admin.send(clarifying) fails e and e.message == "This question has closed."
  })
}

test "a moderator who has the form open doesn't overrule another unawares"
    with scenarios, test_tabs {
  play(() => {
    (admin, (mo, _)) = (signed_in("admin"), invited("mo", :moderator))
    id = posted(admin)
    tab = mo.open_tab("/questions/{id}")
    tab.click("Record outcome")
    tab.click("No, it didn't")
    tab.type("Day it became known", "2027-03-01")
    tab.type("Note", "The door is locked.")
    resolve(admin, id, :yes, 1)
    scenarios.wait(each(1s, 1m))
    tab.click("Save ruling")

    // The page has heard of the other ruling by now, so it stops the press itself.
    expect tab.has_text(css("dialog"), "has changed since")
    expect admin.send(Server.questions.one(id)).rulings.size == 1
  })
}

test "a moderator who has the form open doesn't rule without seeing a new clarification"
    with scenarios, test_tabs {
  play(() => {
    (admin, (mo, _)) = (signed_in("admin"), invited("mo", :moderator))
    id = posted(admin)
    tab = mo.open_tab("/questions/{id}")
    tab.click("Record outcome")
    tab.click("Yes, it happened")
    tab.type("Day it became known", "2027-03-01")
    admin.send(Server.moderation.clarify(id, "A soft opening doesn't count."))
    scenarios.wait(3s)
    tab.click("Save ruling")
    expect admin.send(Server.questions.one(id)).summary.status is :open
    expect tab.has_text(css("dialog"), "has changed since")

    scenarios.wait(3s)
    tab.click("Save ruling")
    expect admin.send(Server.questions.one(id)).rulings.size == 1
  })
}

test "the form records the answer that was chosen, and its day" with scenarios, test_tabs {
  play(() => {
    admin = signed_in("admin")
    id = posted(admin)
    skip_days(2)
    (label, answer) = each(("Yes, it happened", Answer.yes), ("No, it didn't", Answer.no))
    tab = admin.open_tab("/questions/{id}")
    tab.click("Record outcome")
    tab.click(label)
    tab.type("Day it became known", "2027-03-02")
    tab.click("Save ruling")
    expect admin.send(Server.questions.one(id)).summary.status
      == :resolved(Outcome { answer, known_on: march(2) })
  })
}

test "the form says whose calendar the known day goes by" with scenarios, test_tabs {
  play(() => {
    admin = signed_in("admin")
    id = admin.send(Server.moderation.post(worded("Will it?"), "America/New_York"))
    tab = admin.open_tab("/questions/{id}")
    tab.click("Record outcome")
    expect tab.has_text(css("dialog"), "Give the date in America/New York.")
  })
}

test "the form warns of just what the ruling then does for good" with scenarios, test_tabs {
  play(() => {
    admin = signed_in("admin")
    id = posted(admin)
    forecast(admin, id, 70)
    earlier = each("open", "resolved", "canceled")
    if earlier == "resolved" { resolve(admin, id, :yes, 1) }
    if earlier == "canceled" { cancel(admin, id) }

    tab = admin.open_tab("/questions/{id}")
    tab.click(if earlier == "open" { "Record outcome" } else { "Correct ruling" })
    tab.click(each("Yes, it happened", "No, it didn't", "Cancel the question, and score nobody"))
    tab.type("Note", "I checked.")
    if tab.count(css("input[type=date]")) > 0 { tab.type("Day it became known", "2027-03-01") }
    warning = tab.texts(css("dialog .alert")).join(" ")
    shown_before = admin.send(Server.results.of_question(id)).size
    tab.click("Save ruling")

    is_newly_shown = admin.send(Server.results.of_question(id)).size > shown_before
    expect warning.contains("shows everyone's forecasts") == is_newly_shown
    expect warning.contains("ends forecasting for good") == (earlier == "open")
  })
}

test "a stray click outside a dialog doesn't lose what was typed in it" with scenarios, test_tabs {
  play(() => {
    admin = signed_in("admin")
    tab = admin.open_tab("/questions/{posted(admin)}")
    (button, field) = each(
      ("Edit", "What counts as yes?"),
      ("Clarify", "Clarification"),
      ("Record outcome", "Note"),
    )
    tab.click(button)
    tab.type(field, "A soft opening doesn't count.")
    tab.point_at(css("dialog"), -20.0, -20.0)
    tab.pointer_down()
    tab.pointer_up()
    expect tab.count(css("dialog")) == 1 and tab.value(field) == "A soft opening doesn't count."
    tab.press("escape")
    expect tab.count(css("dialog")) == 0
  })
}

test "a ruling on a wording that has since changed is refused" with scenarios {
  play(() => {
    admin = signed_in("admin")
    id = posted(admin, "Will it?")
    on_old_wording = resolving(admin, id, :yes, 1)
    reword_to(admin, id, worded("Won't it?"))
    expect admin.send(on_old_wording) fails e and e.message.contains("has just changed")
    expect admin.send(Server.questions.one(id)).summary.status is :open
  })
}

type Meanwhile = reworded | clarified | resolved | canceled | forecast_on

test "a ruling is refused just if the question no longer says what its maker saw" with scenarios {
  play(() => {
    admin = signed_in("admin")
    (id, other) = (posted(admin, "Will it?"), posted(admin, "Will it?"))
    (ruling, seen) = (resolving(admin, id, :yes, 1, "I saw it."), moderators_words(admin, id))
    changed = each(id, other)
    match Meanwhile.all[each(0..Meanwhile.all.size)] {
      :reworded => reword_to(admin, changed, worded("Won't it?"))
      :clarified => admin.send(Server.moderation.clarify(changed, "By noon."))
      :resolved => resolve(admin, changed, :no, 1)
      :canceled => cancel(admin, changed)
      :forecast_on => forecast(admin, changed, 70)
    }

    is_as_seen = moderators_words(admin, id) == seen
    reply = admin.post_call(ruling)
    expect if is_as_seen { reply.status() == 200 } else { reply.contains("has just changed") }
  })
}

// This is the whole page, less what forecasts change, so it covers any part that's added later.
fn moderators_words(viewer: TestClient, id: Str) -> questions.QuestionPage {
  var page = viewer.send(Server.questions.one(id))
  page.summary.forecaster_count = 0
  page.summary.my_percent = none
  page
}

test "a question shows just its own clarifications and rulings, in their makers' names"
    with scenarios {
  play(() => {
    (admin, (mo, _)) = (signed_in("admin"), invited("mo", :moderator))
    (id, other) = (posted(mo), posted(mo))
    mo.send(Server.moderation.clarify(id, "By noon."))
    mo.send(Server.moderation.clarify(other, "By dusk."))
    admin.send(Server.moderation.clarify(id, "Local time."))
    resolve(admin, id, :yes, 1)
    cancel(mo, id)
    page = admin.send(Server.questions.one(id))
    expect page.clarifications.map(it => "{it.moderator}: {it.text}")
      == ["mo: By noon.", "Admin: Local time."]
    expect page.rulings.map(it => it.moderator) == ["Admin", "mo"]
  })
}

test "a moderator is offered the newest question's time zone" with scenarios {
  play(() => {
    admin = signed_in("admin")
    _ = (posted(admin), admin.send(Server.moderation.post(worded("Will it?"), "Asia/Tokyo")))
    expect admin.send(Server.moderation.zones()).last_used == "Asia/Tokyo"
  })
}
