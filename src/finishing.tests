// Finishing a season, and what later rulings leave alone.
import calls { Seen }
import tasks
import server/scenarios { TestClient, kill, set_disk_fault, start }
import ./account { joined, rename_to, signed_in }
import ./forecasts { forecast }
import ./main { play, skip_days }
import ./moderation { cancel, posted, posted_in, resolve, resolving, reword_to }
import ./people { id_of }
import ./results
import ./season_results {
  Spring, all_time, places, resolved_spring, season_page, spring_with_a_open,
}
import ./seasons { FinishBasis, rename_season, started }
import ./state { worded_in }

// The call that the season's page would make, if it were opened now.
pub fn finishing(viewer: TestClient, id: Str) -> calls.ExportCall<()> {
  ruling_count = season_page(viewer, id).questions.sum(it => it.counted.ruling_count)
  Server.seasons.finish(Seen.of(FinishBasis { id, ruling_count }))
}

pub fn finish_season(admin: TestClient, id: Str) { admin.send(finishing(admin, id)) }

test "only an admin finishes a season, once no question is open, and that's final" with scenarios {
  play(() => {
    Spring { id, a, mo, ann, .. } = spring_with_a_open()
    admin = signed_in("admin")
    expect finish_season(admin, id) fails e and e.message.ends_with("still open: “A”.")
    resolve(mo, a, :yes, 11)
    for person in [mo, ann] {
      expect finish_season(person, id) fails e and e.kind is :forbidden
    }

    outside = posted(mo, "D")
    finish_season(admin, id)
    expect season_page(ann, id).finished_by == "Admin"

    expect finish_season(admin, id) fails e and e.message == "This season has finished."
    expect rename_season(admin, id, "Summer") fails e and e.message == "This season has finished."
    expect posted_in(mo, id, 1, "E") fails e and e.message == "That season isn't running."
    expect reword_to(mo, outside, worded_in(id, 1, "D")) fails e
      and e.message == "That season isn't running."
    expect started(mo, " SPRÍNG") fails e and e.field == "name"
  })
}

test "a finished season keeps its figures through corrections, a renaming and a restart"
    with scenarios {
  play(() => {
    Spring { id, b, mo, ann, bo, .. } = resolved_spring()
    admin = signed_in("admin")
    var expected = season_page(ann, id)
    finish_season(admin, id)
    expected.finished_by = "Admin"
    expect season_page(ann, id) == expected

    resolve(mo, b, :yes, 3, "I misread it.")
    expected.questions[0].is_ruled_on_since = true
    expect all_time(ann) == ["1 ann 32400", "2 bo 1200"] and season_page(ann, id) == expected
    cancel(mo, b)
    expect all_time(ann) == ["1 ann 30600", "2 bo 9000"] and season_page(ann, id) == expected
    for person in [ann, bo] { expect person.send(Server.results.of_question(b)).is_empty() }

    rename_to(bo, "Robert")
    admin.send(Server.people.set_disabled(id_of(admin, "bo"), true))
    kill()
    start([])
    expected.board.standings[0].name = "Robert"
    expect season_page(ann, id) == expected and places(expected.board)[0] == "1 Robert 30000"
    _ = started(mo, "Autumn")
    expect ann.send(Server.season_results.latest_ranked()) == id
  })
}

test "an admin has to look again just if one of the season's questions has been ruled on"
    with scenarios {
  play(() => {
    Spring { id, b, c, mo, .. } = resolved_spring()
    admin = signed_in("admin")
    call = finishing(admin, id)
    ruled = each(b, c, "a new one")
    resolve(
      mo,
      if ruled == "a new one" { posted_in(mo, id, 1, "D") } else { ruled },
      :no,
      11,
      "I checked.",
    )
    reply = admin.post_call(call)
    expect if ruled == c { reply.status() == 200 } else { reply.contains("since you looked") }
  })
}

test "of finishing a season and posting into it, which race, just one succeeds" with scenarios {
  play(() => {
    admin = signed_in("admin")
    id = started(admin, "Spring")
    (call, place) = (finishing(admin, id), each(0, 1))
    posting = Server.moderation.post(worded_in(id, 1, "D"), "UTC")
    set_disk_fault(each(:ok, :slow(20ms)))
    replies = simulate(only: [], () => tasks.map_index(2, i => {
      if i == place { admin.post_call(call) } else { admin.post_call(posting) }
    }))

    page = season_page(admin, id)
    if replies[place].status() == 200 {
      expect page.finished_by == "Admin" and page.questions.is_empty()
      expect replies[1 - place].contains("That season isn't running.")
    } else {
      expect page.finished_by is none and page.questions.size == 1
      expect replies[place].contains("still open") and replies[1 - place].status() == 200
    }
  })
}

test "a correction that races a finish never gives the prize to someone whom the admin didn't see"
    with scenarios {
  play(() => {
    Spring { id, b, mo, .. } = resolved_spring()
    admin = signed_in("admin")
    var racing = [finishing(admin, id), resolving(mo, b, :yes, 3, "I misread it.")]
    if each(false, true) { racing.reverse() }
    _ = simulate(only: [], () => tasks.map_index(2, i => admin.post_call(racing[i])))

    page = season_page(admin, id)
    expect places(page.board)[0]
      == if page.finished_by is none { "1 ann 30000" } else { "1 bo 30000" }
  })
}

// Ann and Bo each lose 11 points a day. Returns the season's id, and that of Cy's canceled
// question.
fn finished_summer() -> (Text, Text) {
  admin = signed_in("admin")
  id = started(admin, "Summer")
  (short, long, third) =
    (posted_in(admin, id, 3, "D"), posted_in(admin, id, 1, "E"), posted_in(admin, id, 1, "F"))
  for (name, question) in [("ann", short), ("bo", long), ("cy", third)] {
    forecast(joined(name), question, 60)
  }

  skip_days(3)
  resolve(admin, short, :no, 2)
  resolve(admin, long, :no, 4)
  cancel(admin, third)
  finish_season(admin, id)
  (id, third)
}

test "a canceled question that's resolved after the finish counts only in All time" with scenarios {
  play(() => {
    ((id, third), admin) = (finished_summer(), signed_in("admin"))
    resolve(admin, third, :yes, 2, "It happened after all.")
    expect all_time(admin) == ["1 cy 900", "2 ann -1100", "3 bo -3300"]
    expect places(season_page(admin, id).board) == ["1 ann -3300", "1 bo -3300"]
    rename_to(signed_in("ann"), "Zoe")
    expect places(season_page(admin, id).board) == ["1 bo -3300", "1 Zoe -3300"]
  })
}
