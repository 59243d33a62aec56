// Names and titles that run from right to left, or that try to turn the text around them.
import test_tabs { BrowserTab, css }
import server/scenarios
import ./account { joined, rename_to, signed_in }
import ./forecasts { forecast }
import ./leaderboard { has_mark }
import ./main { play, skip_days }
import ./moderation { posted_in, resolve }
import ./seasons { started }

test "the figures beside a name read from left to right, whatever the name"
    with scenarios, test_tabs {
  set_time_limit(2m)
  play(() => {
    (admin, ann, bo) = (signed_in("admin"), joined("ann"), joined("bo"))
    id = started(admin, "Spring")
    (long, short) = (posted_in(admin, id, 1, "A"), posted_in(admin, id, 5, "B"))
    forecast(bo, long, 60)
    forecast(bo, short, 20)
    skip_days(10)
    resolve(admin, long, :yes, 11)
    resolve(admin, short, :yes, 3)

    // A browser orders what's between U+2068 and U+2069 by itself, as it does a <bdi>.
    (name, shown, in_tip) = each(
      ("Bo\u{202e}", "Bo", "Bo"),
      ("Bo\u{2069}\u{202e}", "Bo", "Bo"),
      ("أحمد علي", "أحمد علي", "\u{2068}أحمد علي\u{2069}"),
      ("דנה", "דנה", "\u{2068}דנה\u{2069}"),
    )
    rename_to(bo, name)
    tab = ann.open_tab("/leaderboard/seasons/{id}?person={bo.send(Server.account.me()).id}")
    line = tab.bounding_box(css(".season-total"))
    total = tab.bounding_box(css(".season-total .points"))
    expect (total.x + total.width - line.x - line.width).abs() < 1.0
    expect tab.texts(css(".season-total")) == ["{shown}'s season total −300.00"]
    expect tab.texts(css(".season-total bdi")) == [shown]
    expect has_mark(tab, "{in_tip}: 63% sure, and right on 83% of 12 days", 26, 83)
  })
}
