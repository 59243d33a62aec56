import server/scenarios { TestClient, anonymous }
import ./account { joined, signed_in }
import ./main { play }
import ./questions
import ./rows { Title }
import ./state { march, worded }

// Posts a question whose days are UTC's, and returns its id.
pub fn posted(moderator: TestClient, title: Title = "Will the office open?") -> Text {
  moderator.send(Server.moderation.post(worded(title), "UTC"))
}

test "a moderator posts questions, and everyone who is signed in sees them" with scenarios {
  play(() => {
    (admin, ann) = (signed_in("admin"), joined("ann"))
    _ = (posted(admin, "First?"), posted(admin, "Second?"))
    expect ann.send(Server.questions.list()).map(it => it.wording.title) == ["Second?", "First?"]
    expect anonymous().send(Server.questions.list()) fails e and e.kind is :signed_out
    expect posted(ann) fails e and e.kind is :forbidden
  })
}

test "a question needs a real time zone, and a date that hasn't passed there" with scenarios {
  play(() => {
    admin = signed_in("admin")
    last_night = Wording { ..worded("Late?"), expected_on: march(0) }
    expect admin.send(Server.moderation.post(worded("Where?"), "Mars/Olympus")) fails e
      and e.message == "Choose a time zone from the list."
    expect admin.send(Server.moderation.post(last_night, "UTC")) fails e
      and e.message == "That date has already passed."

    // At 09:00 UTC, it's still the evening before in Honolulu.
    _ = admin.send(Server.moderation.post(last_night, "Pacific/Honolulu"))
  })
}
