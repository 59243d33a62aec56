import test_tabs { css }
import server/scenarios
import ./helpers {
  finish_season, forecast, joined, own_id, play, rename_to, resolve, signed_in, skip_days, started,
  worded_in,
}
import ./moderation
import ./rows { Wording }

test "every screen fits its window, with the longest text in every field"
    with scenarios, test_tabs {
  set_time_limit(2m)
  play(() => {
    admin = signed_in("admin")
    rename_to(admin, "W".repeat(100))
    season_ids = ["W", "M"].map(letter => started(admin, letter.repeat(60)))
    ids = season_ids.map(season_id => {
      wording = Wording { ..worded_in(season_id, 20, "W".repeat(200)), details: "W".repeat(2_000) }
      admin.send(Server.moderation.post(wording, "UTC"))
    })

    for id in ids {
      admin.send(Server.moderation.clarify(id, "W".repeat(1_000)))
      forecast(admin, id, 80, "W".repeat(500))
    }

    forecast(joined("ann"), ids[0], 30)
    skip_days(1)
    resolve(admin, ids[0], :yes, 2, "W".repeat(500))
    finish_season(admin, season_ids[0])
    resolve(admin, ids[0], :no, 2, "W".repeat(500))

    record: Text = "/forecasters/{own_id(admin)}"
    addresses: List<Text> = ["/", "/new", "/leaderboard/all-time", "/people", record]
    season_addresses: List<Text> = season_ids.map(id => "/leaderboard/seasons/{id}")
    tab = admin.open_tab("/")
    tab.resize(each(1280, 390), 800)
    var too_wide = List<Text>()
    for address in addresses + ids.map(id => "/questions/{id}") + season_addresses {
      tab.visit(address)
      for part in ["html", "div:has(> table)", ".card", ".celebration"] {
        if tab.count(css(part)) > 0 and tab.overflows_horizontally(css(part)) {
          too_wide.push("{part} at {address}")
        }
      }
    }

    for (button, part) in [("Seasons", ".season-menu"), ("Finish season", "dialog")] {
      tab.click(button)
      if tab.overflows_horizontally(css(part)) { too_wide.push(part) }
      tab.press("escape")
    }

    expect too_wide == []
  })
}

// `stet eval` looks in this file for the scene to run its lines in.
pub fn play_for_eval(scene: fn()) { play(scene) }
