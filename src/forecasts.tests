import tasks
import server/scenarios { TestClient, anonymous, kill, start, wait }
import ./account { joined, signed_in }
import ./main { play, skip_days }
import ./moderation { cancel, posted, resolve }
import ./questions
import ./state { march, worded }

pub fn entering(
  person: TestClient,
  id: Str,
  percent: Percent,
  reason: Note = "",
) -> calls.ExportCall<()> {
  wording = person.send(Server.questions.one(id)).summary.wording
  Server.forecasts.enter(id, Seen.of(wording), percent, reason)
}

pub fn forecast(person: TestClient, id: Str, percent: Percent, reason: Note = "") {
  person.send(entering(person, id, percent, reason))
}

fn percents(person: TestClient, id: Str) -> List<Int> {
  person.send(Server.forecasts.mine(id)).map(entry => Int(entry.percent))
}

test "each revision is kept for its author, through a restart" with scenarios {
  play(() => {
    (admin, ann, bo) = (signed_in("admin"), joined("ann"), joined("bo"))
    (id, other) = (posted(admin), posted(admin))
    forecast(ann, id, 60, "A hunch.")
    forecast(ann, other, 1)
    forecast(bo, id, 10)
    skip_days(1)
    forecast(ann, id, 80)
    kill()
    start([])

    expect ann.send(Server.forecasts.mine(id)) == [
      Entry { percent: 60, reason: "A hunch.", day: march(1) },
      Entry { percent: 80, reason: "", day: march(2) },
    ]
    expect percents(bo, id) == [10] and percents(admin, id).is_empty()
    summary = ann.send(Server.questions.one(id)).summary
    expect summary.my_percent == 80 and summary.forecaster_count == 2
  })
}

test "a forecast's day ends at midnight in the question's time zone" with scenarios {
  play(() => {
    (admin, ann) = (signed_in("admin"), joined("ann"))
    id = admin.send(Server.moderation.post(worded("Will it?"), "Asia/Tokyo"))
    wait(5h + 55m)  // It was 18:00 in Tokyo.
    forecast(ann, id, 60)
    wait(10m)
    forecast(ann, id, 70)
    expect ann.send(Server.forecasts.mine(id)).map(entry => entry.day) == [march(1), march(2)]
  })
}

test "a closed question takes no forecasts, and nor does an open one from a visitor"
    with scenarios {
  play(() => {
    (admin, ann) = (signed_in("admin"), joined("ann"))
    id = posted(admin)
    call = entering(ann, id, 99)
    expect anonymous().send(call) fails e and e.kind is :signed_out
    if each(true, false) { resolve(admin, id, :yes, 1) } else { cancel(admin, id) }
    expect ann.send(call) fails e and e.message.starts_with("This question has closed")
    expect percents(ann, id).is_empty()
  })
}

test "forecasts that race each other and a ruling are each either saved or refused" with scenarios {
  play(() => {
    (admin, ann) = (signed_in("admin"), joined("ann"))
    id = posted(admin)
    racing = [10, 20, 30, 40].map(percent => entering(ann, id, percent))
    simulate(only: [], () => {
      saved = tasks.map_index(5, i => {
        if i < 4 { return ann.post_call(racing[i]).status() == 200 }
        resolve(admin, id, :yes, 1)
        false
      })

      kept = percents(ann, id)
      for i in 0..4 {
        expect kept.count(it => it == 10 * (i + 1)) == if saved[i] { 1 } else { 0 }
      }
    })
  })
}

test "a forecast is saved once, even if the server crashes or its disk fails" with scenarios {
  play(() => {
    ann = joined("ann")
    id = posted(signed_in("admin"))
    (same_key, call) = (ann.with_header("idempotency-key", "first"), entering(ann, id, 70))
    _ = simulate(() => same_key.post_call(call))
    same_key.send(call)
    expect percents(ann, id) == [70]
  })
}
