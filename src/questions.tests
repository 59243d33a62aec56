import test_tabs
import server/scenarios
import ./account { joined, signed_in }
import ./forecasts { forecast }
import ./main { play, rows_of, skip_days }
import ./moderation { cancel, posted, resolve }
import ./state { march, worded }

test "the list has open and closed questions apart, and where one stands on each"
    with scenarios, test_tabs {
  play(() => {
    (admin, ann, bo) = (signed_in("admin"), joined("ann"), joined("bo"))
    _ = admin.send(
      Server.moderation.post(Wording { ..worded("Rain?"), expected_on: march(2) }, "UTC")
    )
    (snow, hail, fog, wind) = (
      posted(admin, "Snow?"),
      posted(admin, "Hail?"),
      posted(admin, "Fog?"),
      posted(admin, "Wind?"),
    )
    for id in [snow, hail, fog] { forecast(ann, id, 20) }
    for id in [snow, hail, wind] { forecast(bo, id, 90) }
    cancel(admin, fog)
    skip_days(1)
    resolve(admin, wind, :yes, 2)
    skip_days(2)
    resolve(admin, hail, :no, 3)

    tab = ann.open_tab("/")
    expect rows_of(tab, ".questions > li") == [
      "Rain? | Answer overdue since Mar 2, 2027 · 0 forecasters | Needs your forecast",
      "Snow? | Expected by Mar 20, 2027 · 2 forecasters | You say 20%",
    ]
    tab.click("Closed (3)")
    expect rows_of(tab, ".questions > li") == [
      "Hail? | Known on Mar 3, 2027 · 2 forecasters | No You scored +42.00",
      "Wind? | Known on Mar 2, 2027 · 1 forecaster | Yes You weren't scored",
      "Fog? | Closed on Mar 1, 2027 · 1 forecaster | Canceled",
    ]
    tab.type("Search", "snow")
    expect tab.is_visible("Open (1)") and tab.is_visible("No closed question matches that.")
  })
}
