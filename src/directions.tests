// Names and titles that run from right to left, or that try to turn the text around them.
import test_tabs { BrowserTab, css }
import server/scenarios
import ./helpers {
  finish_season, finishing, forecast, has_mark, joined, own_id, play, posted_in, rename_to, resolve,
  signed_in, skip_days, started,
}
import ./moderation

test "the figures beside a name read from left to right, whatever the name"
    with scenarios, test_tabs {
  set_time_limit(2m)
  play(() => {
    (admin, ann, bo) = (signed_in("admin"), joined("ann"), joined("bo"))
    id = started(admin, "Spring")
    (long, short) = (posted_in(admin, id, 1, "A"), posted_in(admin, id, 5, "B"))
    forecast(bo, long, 60)
    forecast(bo, short, 20)
    skip_days(10)
    resolve(admin, long, :yes, 11)
    resolve(admin, short, :yes, 3)

    // A browser orders what's between U+2068 and U+2069 by itself, as it does a <bdi>.
    (name, shown, in_tip) = each(
      ("Bo\u{202e}", "Bo", "Bo"),
      ("Bo\u{2069}\u{202e}", "Bo", "Bo"),
      ("أحمد علي", "أحمد علي", "\u{2068}أحمد علي\u{2069}"),
      ("דנה", "דנה", "\u{2068}דנה\u{2069}"),
    )
    rename_to(bo, name)
    tab = ann.open_tab("/leaderboard/seasons/{id}?person={own_id(bo)}")
    line = tab.bounding_box(css(".season-total"))
    total = tab.bounding_box(css(".season-total .points"))
    expect (total.x + total.width - line.x - line.width).abs() < 1.0
    expect tab.texts(css(".season-total")) == ["{shown}'s season total −300.00"]
    expect tab.texts(css(".season-total bdi")) == [shown]
    expect has_mark(tab, "{in_tip}: 63% sure, and right on 83% of 12 days", 26, 83)
  })
}

// Its second letter shows wherever it's drawn. Then it ends its isolate, starts another, and ends
// its paragraph, with an override after each.
fn unruly(number: Int) -> Text { "אש{number}\u{2069}\u{202e}\u{2067}\u{202e}\u{2029}\u{202e}" }

// Whether an unruly text is outside any isolate in this one, or has kept one of its controls.
fn has_loose_text(text: Str) -> Bool {
  var is_isolated = false
  for char in text.chars {
    match char {
      '\u{2068}' if not is_isolated => is_isolated = true
      '\u{2069}' if is_isolated => is_isolated = false
      'ש' if not is_isolated => return true
      '\u{2029}'..='\u{202e}' | '\u{2066}'..='\u{2069}' => return true
      else => {}
    }
  }

  is_isolated
}

// Whether any unruly text on the screen, in its title or in a tooltip could turn what's around it.
fn shows_loose_text(tab: BrowserTab) -> Bool {
  if tab.texts(css("bdi, option")).any(it => has_loose_text(it.replace("ש", ""))) { return true }

  var around = tab.texts(css("body")).join(" ")
  for apart in tab.texts(css("bdi, select")) {
    (before, after) = around.cut_text(apart)
    around = "{before}{after else ""}"
  }

  loose_tips = css("[data-tip*='ש']:not([data-tip*='\u{2068}אש']), [data-tip*='\u{202e}']")
  has_loose_text(around) or has_loose_text(tab.title()) or tab.count(loose_tips) > 0
}

test "every name and title is set apart from what's around it, on every screen"
    with scenarios, test_tabs {
  set_time_limit(2m)
  play(() => {
    (admin, bo) = (signed_in("admin"), joined("bo"))
    for i, person in [admin, bo] { rename_to(person, unruly(i)) }
    [done, running, settled] =
      [2, 3, 4].map(i => started(admin, unruly(i))) else panic("it has three")
    ids = [done, running, settled].map(season_id => posted_in(admin, season_id, 2, unruly(5)))
    for id in ids {
      admin.send(Server.moderation.clarify(id, "By noon."))
      for person in [admin, bo] { forecast(person, id, 80) }
    }

    skip_days(1)
    for id in [ids[0], ids[2]] { resolve(admin, id, :yes, 2) }
    finish_season(admin, done)

    // Each is an address, and what to click there.
    bo_id = own_id(bo)
    screens: List<(Text, List<Text>)> = [
      ("/", []),
      ("/", ["Closed (2)"]),
      ("/new", []),
      ("/questions/{ids[0]}", []),
      ("/questions/{ids[1]}", ["Record outcome"]),
      ("/leaderboard/all-time", ["Seasons"]),
      ("/leaderboard/seasons/{done}?person={bo_id}", []),
      ("/leaderboard/seasons/{running}", ["Finish season"]),
      ("/leaderboard/seasons/{settled}", ["Finish season"]),
      ("/forecasters/{bo_id}", []),
      ("/people", ["Change bo@example.com", "Disable"]),
    ]
    tab = admin.open_tab("/")
    var loose = List<Text>()
    for (address, clicks) in screens {
      tab.visit(address)
      for target in clicks { tab.click(target) }
      if shows_loose_text(tab) { loose.push(address) }
    }

    expect loose == []
    expect admin.send(finishing(admin, running)) fails e
      and e.message.contains("ש")
      and not has_loose_text(e.message)
  })
}

// These are Stet's words, which site/catalogs/en.json adjusts.
test "a form sets apart the name that was saved while it was open" with scenarios, test_tabs {
  play(() => {
    bo = joined("bo")
    tab = bo.open_tab("/account")
    tab.type("Name", "Robert")
    rename_to(bo, "Bo\u{202e}")
    scenarios.wait(5s)
    tab.click("Change name")
    expect tab.has_text(css("form"), "to “\u{2068}Bo\u{202e}\u{2069}” while you were editing.")
  })
}
