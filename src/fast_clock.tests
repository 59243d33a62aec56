// Forecasts that are dated after today, since the server's clock has been put back.
import test_tabs { BrowserTab, css }
import server/scenarios { move_clock }
import ./account { joined, signed_in }
import ./forecasts { forecast }
import ./main { play, rows_of }
import ./moderation { posted, resolve }

// Whether all of the chart is drawn inside its card, on a laptop and on a phone.
fn is_chart_in_card(tab: BrowserTab) -> Bool {
  [1280, 390, 320].all(width => {
    tab.resize(width, 800)
    card = tab.bounding_box(css(".card:has(.plot)"))
    parts = tab.bounding_boxes(css(".plot *"))
    not tab.overflows_horizontally(css("html"))
      and parts.all(it => card.x <= it.x and it.x + it.width <= card.x + card.width)
  })
}

// Ann says 20% on March 1, and 90% while the clock says March 21. Returns the question's id.
fn played_on_fast_clock() -> Text {
  (id, ann) = (posted(signed_in("admin")), joined("ann"))
  forecast(ann, id, 20)
  move_clock(20 * 24h)
  forecast(ann, id, 90)
  move_clock(-20 * 24h)
  id
}

test "a forecast from a fast clock isn't standing until its day comes" with scenarios, test_tabs {
  set_time_limit(2m)
  play(() => {
    id = played_on_fast_clock()
    tab = signed_in("ann").open_tab("/questions/{id}")
    expect rows_of(tab, ".history > li")
      == ["90% | Mar 21, 2027 | Not standing yet", "20% | Mar 1, 2027 | Standing"]
    expect is_chart_in_card(tab) and tab.value("Chance of yes") == "90"
    tab.visit("/")
    expect tab.is_visible("You say 90%")

    move_clock(20 * 24h)
    tab.visit("/questions/{id}")
    expect rows_of(tab, ".history > li") == ["90% | Mar 21, 2027 | Standing", "20% | Mar 1, 2027"]
    expect is_chart_in_card(tab) and tab.count(css(".revision")) == 2
  })
}

test "a forecast that's dated after its question closed is listed, and isn't off the chart"
    with scenarios, test_tabs {
  set_time_limit(2m)
  play(() => {
    id = played_on_fast_clock()
    move_clock(10 * 24h)
    resolve(signed_in("admin"), id, :yes, 11)
    tab = signed_in("ann").open_tab("/questions/{id}")
    expect rows_of(tab, ".history > li")
      == ["90% | Mar 21, 2027 | Too late to count", "20% | Mar 1, 2027 | −390.00 in 10 days"]
    expect is_chart_in_card(tab)
  })
}
