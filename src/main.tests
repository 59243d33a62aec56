// Scenes run the real main on a simulated network, disk and clock.
import calls { Edit }
import test_tabs { BrowserTab, css }
import server/scenarios
import ./account { joined, signed_in }  // so that stet eval has them
import ./finishing { finish_season }
import ./forecasts { forecast }
import ./moderation { resolve }
import ./rows { Wording }
import ./seasons { started }
import ./state { worded_in }

// Starts the server and runs a scene.
pub fn play(scene: fn()) { play_with(main, scene) }

pub fn play_with(program: concurrent fn() -> u8, scene: fn()) {
  settings: [Str] = [
    "ADMIN_EMAIL=admin@example.com",
    "ADMIN_PASSWORD=a-password",
    "SMTP={scenarios.mail_relay_address("smtp")}",
    "MAIL_FROM=app@example.com",
    "SITE_URL=https://app.example",
  ]

  scenarios.run(program, settings: settings, scene)
}

pub fn skip_days(count: Int) { scenarios.wait(24h * count) }

// Reads back the elements that match `selector`, which have to be all of their parent's children.
// Each one's own children are joined by " | ".
pub fn rows_of(tab: BrowserTab, selector: Str) -> List<Text> {
  List.filled_by(
    tab.count(css(selector)),
    i => tab.texts(css("{selector}:nth-child({i + 1}) > *")).join(" | "),
  )
}

test "every screen fits its window, with the longest text in every field"
    with scenarios, test_tabs {
  set_time_limit(2m)
  play(() => {
    admin = signed_in("admin")
    _ = admin.send(Server.account.rename(Edit.of("Admin", "W".repeat(100))))
    season_ids = ["W", "M"].map(letter => started(admin, letter.repeat(60)))
    ids = season_ids.map(season_id => {
      wording = Wording { ..worded_in(season_id, 20, "W".repeat(200)), details: "W".repeat(2_000) }
      admin.send(Server.moderation.post(wording, "UTC"))
    })

    for id in ids {
      admin.send(Server.moderation.clarify(id, "W".repeat(1_000)))
      forecast(admin, id, 80, "W".repeat(500))
    }

    forecast(joined("ann"), ids[0], 30)
    skip_days(1)
    resolve(admin, ids[0], :yes, 2, "W".repeat(500))
    finish_season(admin, season_ids[0])
    resolve(admin, ids[0], :no, 2, "W".repeat(500))

    record: Text = "/forecasters/{admin.send(Server.account.me()).id}"
    addresses: List<Text> = ["/", "/new", "/leaderboard/all-time", "/people", record]
    season_addresses: List<Text> = season_ids.map(id => "/leaderboard/seasons/{id}")
    tab = admin.open_tab("/")
    tab.resize(each(1280, 390), 800)
    var too_wide = List<Text>()
    for address in addresses + ids.map(id => "/questions/{id}") + season_addresses {
      tab.visit(address)
      for part in ["html", "div:has(> table)", ".card", ".celebration"] {
        if tab.count(css(part)) > 0 and tab.overflows_horizontally(css(part)) {
          too_wide.push("{part} at {address}")
        }
      }
    }

    for (button, part) in [("Seasons", ".season-menu"), ("Finish season", "dialog")] {
      tab.click(button)
      if tab.overflows_horizontally(css(part)) { too_wide.push(part) }
      tab.press("escape")
    }

    expect too_wide == []
  })
}
