// Finishing a season, and what later rulings leave alone.
import tasks
import test_tabs { css }
import server/scenarios { TestClient, kill, set_disk_fault, start, wait }
import ./helpers {
  all_time, cancel, finish_season, finishing, forecast, id_of, joined, own_id, places, play, posted,
  posted_in, questions_in, rename_season, rename_to, resolve, resolving, reword_to, rows_of,
  season_page, signed_in, skip_days, started, worded_in,
}
import ./moderation
import ./people
import ./results
import ./sample_season { Spring, resolved_spring, spring_with_a_open }
import ./season_results
import ./questions

test "only an admin finishes a season, once no question is open, and that's final" with scenarios {
  play(() => {
    Spring { id, a, mo, ann, .. } = spring_with_a_open()
    admin = signed_in("admin")
    expect finish_season(admin, id) fails e and e.message.ends_with("still open: “A”.")
    resolve(mo, a, :yes, 11)
    for person in [mo, ann] {
      expect finish_season(person, id) fails e and e.kind is :forbidden
    }

    outside = posted(mo, "D")
    finish_season(admin, id)
    expect season_page(ann, id).finished_by == "Admin"

    expect finish_season(admin, id) fails e and e.message == "This season has finished."
    expect rename_season(admin, id, "Summer") fails e and e.message == "This season has finished."
    expect posted_in(mo, id, 1, "E") fails e and e.message == "That season isn't running."
    expect reword_to(mo, outside, worded_in(id, 1, "D")) fails e
      and e.message == "That season isn't running."
    expect started(mo, " SPRÍNG") fails e and e.field == "name"
  })
}

test "a finished season keeps its figures through corrections, a renaming and a restart"
    with scenarios {
  play(() => {
    Spring { id, b, mo, ann, bo, .. } = resolved_spring()
    admin = signed_in("admin")
    var expected = season_page(ann, id)
    finish_season(admin, id)
    expected.finished_by = "Admin"
    expect season_page(ann, id) == expected

    resolve(mo, b, :yes, 3, "I misread it.")
    expected.questions[0].is_ruled_on_since = true
    expect all_time(ann) == ["1 ann 32400", "2 bo 1200"] and season_page(ann, id) == expected
    cancel(mo, b)
    expect all_time(ann) == ["1 ann 30600", "2 bo 9000"] and season_page(ann, id) == expected
    for person in [ann, bo] { expect person.send(Server.results.of_question(b)).is_empty() }

    rename_to(bo, "Robert")
    admin.send(Server.people.set_disabled(id_of(admin, "bo"), true))
    kill()
    start([])
    expected.board.standings[0].name = "Robert"
    expect season_page(ann, id) == expected and places(expected.board)[0] == "1 Robert 30000"
    _ = started(mo, "Autumn")
    expect ann.send(Server.season_results.latest_ranked()) == id
  })
}

test "an admin has to look again just if one of the season's questions has been ruled on"
    with scenarios {
  play(() => {
    Spring { id, b, c, mo, .. } = resolved_spring()
    admin = signed_in("admin")
    call = finishing(admin, id)
    ruled = each(b, c, "a new one")
    resolve(
      mo,
      if ruled == "a new one" { posted_in(mo, id, 1, "D") } else { ruled },
      :no,
      11,
      "I checked.",
    )
    reply = admin.post_call(call)
    expect if ruled == c { reply.status() == 200 } else { reply.contains("since you looked") }
  })
}

test "of finishing a season and posting into it, which race, just one succeeds" with scenarios {
  play(() => {
    admin = signed_in("admin")
    id = started(admin, "Spring")
    (call, place) = (finishing(admin, id), each(0, 1))
    posting = Server.moderation.post(worded_in(id, 1, "D"), "UTC")
    set_disk_fault(each(:ok, :slow(20ms)))
    replies = simulate(only: [], () => tasks.map_index(2, i => {
      if i == place { admin.post_call(call) } else { admin.post_call(posting) }
    }))

    page = season_page(admin, id)
    if replies[place].status() == 200 {
      expect page.finished_by == "Admin" and page.questions.is_empty()
      expect replies[1 - place].contains("That season isn't running.")
    } else {
      expect page.finished_by is none and page.questions.size == 1
      expect replies[place].contains("still open") and replies[1 - place].status() == 200
    }
  })
}

test "a correction that races a finish never gives the prize to someone whom the admin didn't see"
    with scenarios {
  play(() => {
    Spring { id, b, mo, .. } = resolved_spring()
    admin = signed_in("admin")
    var racing = [finishing(admin, id), resolving(mo, b, :yes, 3, "I misread it.")]
    if each(false, true) { racing.reverse() }
    _ = simulate(only: [], () => tasks.map_index(2, i => admin.post_call(racing[i])))

    page = season_page(admin, id)
    expect places(page.board)[0]
      == if page.finished_by is none { "1 ann 30000" } else { "1 bo 30000" }
  })
}

test "of two finishes that race, just one is saved" with scenarios {
  play(() => {
    admin = signed_in("admin")
    call = finishing(admin, started(admin, "Spring"))
    replies = simulate(only: [], () => tasks.map_index(2, _ => admin.post_call(call)))
    expect replies.count(it => it.status() == 200) == 1
    expect replies.count(it => it.contains("This season has finished.")) == 1
  })
}

test "a finish counts no correction that races it" with scenarios {
  play(() => {
    admin = signed_in("admin")
    id = started(admin, "Spring")
    question = posted_in(admin, id, 1, "D")
    resolve(admin, question, :no, 1)
    var racing = [finishing(admin, id), resolving(admin, question, :yes, 1, "I misread it.")]
    if each(false, true) { racing.reverse() }
    set_disk_fault(each(:ok, :slow(20ms)))
    _ = simulate(only: [], () => tasks.map_index(2, i => admin.post_call(racing[i])))

    page = season_page(admin, id)
    is_finished = page.finished_by is not none
    expect (page.questions[0].counted.outcome?.answer == :no) == is_finished
    expect page.questions[0].is_ruled_on_since == is_finished
  })
}

// Ann and Bo each lose 11 points a day. Returns the season's id, and that of Cy's canceled
// question.
fn finished_summer() -> (Text, Text) {
  admin = signed_in("admin")
  id = started(admin, "Summer")
  (short, long, third) =
    (posted_in(admin, id, 3, "D"), posted_in(admin, id, 1, "E"), posted_in(admin, id, 1, "F"))
  for (name, question) in [("ann", short), ("bo", long), ("cy", third)] {
    forecast(joined(name), question, 60)
  }

  skip_days(3)
  resolve(admin, short, :no, 2)
  resolve(admin, long, :no, 4)
  cancel(admin, third)
  finish_season(admin, id)
  (id, third)
}

test "a canceled question that's resolved after the finish counts only in All time" with scenarios {
  play(() => {
    ((id, third), admin) = (finished_summer(), signed_in("admin"))
    resolve(admin, third, :yes, 2, "It happened after all.")
    expect all_time(admin) == ["1 cy 900", "2 ann -1100", "3 bo -3300"]
    expect places(season_page(admin, id).board) == ["1 ann -3300", "1 bo -3300"]
    rename_to(signed_in("ann"), "Zoe")
    expect places(season_page(admin, id).board) == ["1 bo -3300", "1 Zoe -3300"]
  })
}

// ## Through the page

const winners = ".winners :is(strong, .points)"

test "an admin is shown what's open, then who would win, and then the celebration"
    with scenarios, test_tabs {
  play(() => {
    Spring { id, a, mo, .. } = spring_with_a_open()
    tab = signed_in("admin").open_tab("/leaderboard/seasons/{id}")
    watching = mo.open_tab(tab.address())
    expect watching.is_visible("Rename") and not watching.is_visible("Finish season")
    tab.click("Finish season")
    expect tab.texts(css(".still-open li")) == ["A"] and not tab.is_visible("Finish for good")

    resolve(mo, a, :yes, 11)
    wait(5s)
    expect tab.texts(css(winners)) == ["bo", "+300.00"]
      and tab.has_text(css("dialog"), "This is final.")
    expect watching.count(css(".celebration")) == 0
    tab.click("Finish for good")
    wait(5s)
    for shown in [tab, watching] {
      expect shown.texts(css(".celebration :is(h2, strong, .points, small)"))
        == ["Congratulations to our winner", "bo", "+300.00", "Finished by Admin"]
      expect shown.texts(css("main > header :is(.badge, button)"))
        == ["Finished", "Seasons", "New season"]
    }

    _ = started(mo, "Autumn")
    tab.visit("/new")
    expect tab.count(css("select option")) == 2 and tab.count(css("option[value='{id}']")) == 0
  })
}

test "a canceled question isn't open, so a season of just those can be finished"
    with scenarios, test_tabs {
  play(() => {
    admin = signed_in("admin")
    id = started(admin, "Spring")
    [a, b, c] = ["A", "B", "C"].map(it => posted_in(admin, id, 1, it)) else panic("it has three")
    cancel(admin, b)
    tab = admin.open_tab("/leaderboard/seasons/{id}")
    tab.click("Finish season")
    expect tab.texts(css(".still-open li")) == ["C", "A"]
    expect finish_season(admin, id) fails e
      and e.message == "First resolve or cancel what's still open: “C”, “A”."

    for question in [a, c] { cancel(admin, question) }
    wait(5s)
    expect tab.is_visible("Nobody is ranked, so nobody would win.")
    tab.click("Finish for good")
    expect season_page(admin, id).finished_by == "Admin"
  })
}

test "an admin who was looking at one winner doesn't crown another" with scenarios, test_tabs {
  play(() => {
    Spring { id, b, mo, .. } = resolved_spring()
    tab = signed_in("admin").open_tab("/leaderboard/seasons/{id}")
    tab.click("Finish season")
    expect tab.texts(css(winners)) == ["bo", "+300.00"]

    // The correction comes while their confirmation is on its way, or else just before they send
    // it.
    is_on_its_way = each(true, false)
    tab.set_network(:late_request(2s), only: "/_calls/seasons/finish")
    if is_on_its_way { tab.click("Finish for good") }
    resolve(mo, b, :yes, 3, "I misread it.")
    wait(5s)
    if not is_on_its_way { tab.click("Finish for good") }
    wait(5s)
    expect tab.has_text(css("dialog"), "has changed since")
      and season_page(mo, id).finished_by is none
    expect tab.texts(css(winners)) == ["ann", "+300.00"]

    tab.click("Finish for good")
    wait(5s)
    expect tab.texts(css(".celebration strong")) == ["ann"]
    expect places(season_page(mo, id).board) == ["1 ann 30000", "2 bo -30000"]
  })
}

test "a finished season's page marks what's been ruled on since, and changes nothing else"
    with scenarios, test_tabs {
  play(() => {
    Spring { id, b, mo, ann, .. } = resolved_spring()
    (tab, figures) = (ann.open_tab("/leaderboard"), css("tr:has(.rank), .columns"))
    before = tab.texts(figures)
    finish_season(signed_in("admin"), id)
    for is_canceled in [false, true] {
      if is_canceled { cancel(mo, b) } else { resolve(mo, b, :yes, 3, "I misread it.") }
      wait(5s)
      expect before.size == 3 and tab.texts(figures) == before
      expect questions_in(tab) == [
        "B | Ruled on since Counted as: No, known on Mar 3, 2027 | 5 | 60% | 2 | −110.00",
        "A | Yes, known on Mar 11, 2027 | 1 | 80% | 10 | +210.00",
      ]
    }
  })
}

test "everyone who is ranked first wins, and nobody wins an empty season"
    with scenarios, test_tabs {
  play(() => {
    (_, admin) = (finished_summer(), signed_in("admin"))
    tab = admin.open_tab("/leaderboard/seasons/{started(admin, "Winter")}")
    tab.click("Finish season")
    expect tab.is_visible("Nobody is ranked, so nobody would win.")
    tab.click("Finish for good")
    expect tab.texts(css(".celebration > *"))
      == ["Nobody was ranked, so nobody won", "Finished by Admin"]

    tab.click("Leaderboard")
    expect tab.is_visible("Congratulations to our winners")
    expect tab.texts(css(winners)) == ["ann", "−33.00", "bo", "−33.00"]
  })
}

test "a moderator whose season finishes while they write a question has to choose again"
    with scenarios, test_tabs {
  play(() => {
    admin = signed_in("admin")
    id = started(admin, "Spring")
    tab = admin.open_tab("/new")
    tab.type("Question", "Will it snow?")
    tab.type("Answer expected by", "2027-03-20")
    tab.type("Season", "Spring")
    is_on_its_way = each(true, false)
    tab.set_network(:late_request(2s), only: "/_calls/moderation/post")
    if is_on_its_way { tab.click("Post question") }
    finish_season(admin, id)
    wait(5s)
    if not is_on_its_way { tab.click("Post question") }
    wait(5s)
    expect admin.send(Server.questions.list()).is_empty()
    expect tab.attribute("Season", "aria-invalid") == "true"
    expect tab.is_visible("That season isn't running.")

    tab.type("Season", "No season")
    tab.click("Post question")
    wait(5s)
    expect tab.texts(css("h1, .season-tag")) == ["Will it snow?"]
  })
}

test "a record lists the seasons in which someone is ranked, and marks their wins"
    with scenarios, test_tabs {
  play(() => {
    Spring { id, a, b, mo, ann, bo, .. } = resolved_spring()
    finish_season(signed_in("admin"), id)
    question = posted_in(mo, started(mo, "Autumn"), 2, "D")
    forecast(ann, question, 80)
    skip_days(1)
    resolve(mo, question, :yes, 12)

    // Bo then has no all-time figures at all.
    if each(false, true) {
      for counted in [a, b] { cancel(mo, counted) }
    }

    expect seasons_on_record(ann)
      == ["Autumn | Running | 1 | +42.00", "Spring | Finished | 2 | +100.00"]
    expect seasons_on_record(bo) == ["Spring | Winner | 1 | +300.00"]
    expect seasons_on_record(mo).is_empty()
  })
}

fn seasons_on_record(person: TestClient) -> List<Text> {
  tab = signed_in("admin").open_tab("/forecasters/{own_id(person)}")
  rows_of(tab, ".season-places tbody tr")
}
