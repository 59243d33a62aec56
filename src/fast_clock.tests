// Forecasts that are dated after today, since the server's clock has been put back.
import test_tabs { BrowserTab, css }
import server/scenarios { move_clock }
import ../share/points { Percent }
import ./helpers { cancel, forecast, joined, play, posted, resolve, rows_of, signed_in }
import ./results

// Whether all of the chart is drawn inside its card, on a laptop and on a phone.
fn is_chart_in_card(tab: BrowserTab) -> Bool {
  [1280, 390, 320].all(width => {
    tab.resize(width, 800)
    card = tab.bounding_box(css(".card:has(.plot)"))
    parts = tab.bounding_boxes(css(".plot *"))
    not tab.overflows_horizontally(css("html"))
      and parts.all(it => card.x <= it.x and it.x + it.width <= card.x + card.width)
  })
}

// Ann says 20% on March 1, and 90% while the clock says March 21. Returns the question's id.
fn played_on_fast_clock() -> Text {
  (id, ann) = (posted(signed_in("admin")), joined("ann"))
  forecast(ann, id, 20)
  move_clock(20 * 24h)
  forecast(ann, id, 90)
  move_clock(-20 * 24h)
  id
}

test "a forecast from a fast clock isn't standing until its day comes" with scenarios, test_tabs {
  set_time_limit(2m)
  play(() => {
    id = played_on_fast_clock()
    tab = signed_in("ann").open_tab("/questions/{id}")
    expect rows_of(tab, ".history > li")
      == ["90% | Mar 21, 2027 | Not standing yet", "20% | Mar 1, 2027 | Standing"]
    expect is_chart_in_card(tab) and tab.value("Chance of yes") == "90"
    tab.visit("/")
    expect tab.is_visible("You say 90%")

    move_clock(20 * 24h)
    tab.visit("/questions/{id}")
    expect rows_of(tab, ".history > li") == ["90% | Mar 21, 2027 | Standing", "20% | Mar 1, 2027"]
    expect is_chart_in_card(tab) and tab.count(css(".revision")) == 2
  })
}

test "a forecast that's dated after its question closed is listed, and isn't off the chart"
    with scenarios, test_tabs {
  set_time_limit(2m)
  play(() => {
    id = played_on_fast_clock()
    move_clock(10 * 24h)
    resolve(signed_in("admin"), id, :yes, 11)
    tab = signed_in("ann").open_tab("/questions/{id}")
    expect rows_of(tab, ".history > li")
      == ["90% | Mar 21, 2027 | Too late to count", "20% | Mar 1, 2027 | −390.00 in 10 days"]
    expect is_chart_in_card(tab)
  })
}

test "the forecast that's marked as standing is the one that today is scored by"
    with scenarios, test_tabs {
  set_time_limit(2m)
  play(() => {
    id = posted(signed_in("admin"))
    (dated, today) = ([2, 2, 3, 5, 5], each(1..=6))  // days of March
    var shown_day = 1
    for i, day in dated {
      move_clock(24h * (day - shown_day))
      shown_day = day
      forecast(signed_in("admin"), id, Percent(10 + i))
    }

    move_clock(24h * (today - shown_day))
    rows = rows_of(signed_in("admin").open_tab("/questions/{id}"), ".history > li").reversed()
    move_clock(24h)
    resolve(signed_in("admin"), id, :yes, today + 1)
    history = signed_in("admin").send(Server.results.of_question(id))[0].history
    scored_today = history.find_last_where(it => it.score.days > 0)
    for i, day in dated {
      is_replaced = dated.get(i + 1) == day
      expect rows[i].ends_with("| Standing") == (scored_today == i)
      expect rows[i].ends_with("| Replaced that day") == is_replaced
      expect rows[i].ends_with("| Not standing yet") == (day > today and not is_replaced)
    }
  })
}

// The question is posted on day 1 and has forecasts from days 1 and 11. On the longest, the day
// that its answer became known is at the very edge.
test "a history's chart stays inside its card, wherever the clock is put"
    with scenarios, test_tabs {
  set_time_limit(2m)
  play(() => {
    (id, ann) = (posted(signed_in("admin")), joined("ann"))
    forecast(ann, id, 0)
    move_clock(10 * 24h)
    for person in [ann, signed_in("admin")] { forecast(person, id, 100) }

    (today, ending) = each((0, "open"), (0, "canceled"), (5, "canceled"), (1, "yes"), (401, "yes"))
    move_clock(24h * (today - 11))
    if ending == "canceled" { cancel(signed_in("admin"), id) }
    if ending == "yes" { resolve(signed_in("admin"), id, :yes, today) }
    expect is_chart_in_card(signed_in("ann").open_tab("/questions/{id}"))
  })
}
