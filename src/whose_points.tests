// Picking whose points a season's list of questions shows.
import test_tabs { BrowserTab, css, open_tab }
import server/scenarios { TestClient, wait }
import ./helpers {
  cancel, finish_season, forecast, joined, own_id, play, posted_in, questions_in, rename_to,
  resolve, sign_in_by_form, signed_in, skip_days, started,
}
import ./people
import ./sample_season { Spring, resolved_spring }

fn naming(season_id: Str, person: TestClient) -> Text {
  "/leaderboard/seasons/{season_id}?person={own_id(person)}"
}

// The name in the choice, then the rows, and then the total.
fn breakdown(tab: BrowserTab) -> List<Text> {
  chosen = tab.texts(css("option[value='{tab.value("Whose points")}']"))
  chosen + questions_in(tab) + tab.texts(css(".season-total"))
}

const anns_spring: List<Text> = [
  "ann",
  "B | No, known on Mar 3, 2027 | 5 | 60% | 2 | −110.00",
  "A | Yes, known on Mar 11, 2027 | 1 | 80% | 10 | +210.00",
  "Your season total +100.00",
]

fn bos_spring(name: Text = "bo") -> List<Text> {
  [
    name,
    "B | No, known on Mar 3, 2027 | 5 | 20% | 2 | +210.00",
    "A | Yes, known on Mar 11, 2027 | 1 | 60% | 10 | +90.00",
    "{name}'s season total +300.00",
  ]
}

test "Ann sees her own points first, and can pick Bo's and share them" with scenarios, test_tabs {
  play(() => {
    Spring { id, ann, bo, .. } = resolved_spring()
    tab = ann.open_tab("/leaderboard/seasons/{id}")
    expect tab.texts(css("option")) == ["ann", "bo"] and breakdown(tab) == anns_spring
    tab.type("Whose points", "bo")
    expect breakdown(tab) == bos_spring() and tab.address() == naming(id, bo)
    tab.reload()
    expect breakdown(tab) == bos_spring()
    tab.type("Whose points", "ann")
    expect breakdown(tab) == anns_spring and tab.address() == naming(id, ann)
  })
}

test "a row has the last forecast that counted, or else the latest, or else a dash"
    with scenarios, test_tabs {
  play(() => {
    (admin, ann, bo) = (signed_in("admin"), joined("ann"), joined("bo"))
    id = started(admin, "Summer")
    (e, f, g) =
      (posted_in(admin, id, 3, "E"), posted_in(admin, id, 2, "F"), posted_in(admin, id, 1, "G"))
    forecast(bo, e, 40)
    skip_days(2)
    for percent in [10, 70] { forecast(bo, e, percent) }
    skip_days(1)
    forecast(bo, f, 90)
    skip_days(2)
    forecast(bo, e, 99)
    skip_days(1)
    for (question, known) in [(e, 6), (f, 4), (g, 2)] { resolve(admin, question, :yes, known) }

    tab = ann.open_tab("/leaderboard/seasons/{id}")
    tab.type("Whose points", "bo")
    expect breakdown(tab) == [
      "bo",
      "G | Yes, known on Mar 2, 2027 | 1 | – | – | –",
      "F | Yes, known on Mar 4, 2027 | 2 | 90% Not scored | – | –",
      "E | Yes, known on Mar 6, 2027 | 3 | 70% | 5 | +78.00",
      "bo's season total +78.00",
    ]
  })
}

test "the choice stays through new rulings, for as long as that person is ranked"
    with scenarios, test_tabs {
  play(() => {
    Spring { id, a, b, mo, ann, .. } = resolved_spring()
    tab = ann.open_tab("/leaderboard/seasons/{id}")
    tab.type("Whose points", "bo")
    resolve(mo, b, :yes, 3, "I misread it.")
    wait(5s)
    expect breakdown(tab) == [
      "bo",
      "B | Yes, known on Mar 3, 2027 | 5 | 20% | 2 | −390.00",
      "A | Yes, known on Mar 11, 2027 | 1 | 60% | 10 | +90.00",
      "bo's season total −300.00",
    ]

    for question in [a, b] { cancel(mo, question) }
    wait(5s)
    expect breakdown(tab) == [
      "ann",
      "B | Canceled | 5 | 60% Not scored | – | –",
      "A | Canceled | 1 | 80% Not scored | – | –",
      "Your season total –",
    ]

    resolve(mo, a, :yes, 11, "It was clear after all.")
    resolve(mo, b, :no, 3, "So was this.")
    wait(5s)
    expect breakdown(tab) == bos_spring()
  })
}

test "someone who isn't ranked is offered only to themselves" with scenarios, test_tabs {
  play(() => {
    Spring { id, ann, .. } = resolved_spring()
    cy = joined("cy")
    tab = cy.open_tab("/leaderboard/seasons/{id}")
    expect tab.texts(css("option")) == ["cy", "bo", "ann"]
    expect breakdown(tab) == [
      "cy",
      "B | No, known on Mar 3, 2027 | 5 | – | – | –",
      "A | Yes, known on Mar 11, 2027 | 1 | – | – | –",
      "Your season total –",
    ]

    expect breakdown(ann.open_tab(naming(id, cy))) == anns_spring
    for nobody in ["nobody", ""] {
      expect breakdown(ann.open_tab("/leaderboard/seasons/{id}?person={nobody}")) == anns_spring
    }
  })
}

test "the total is the whole season's, on every page of the list" with scenarios, test_tabs {
  play(() => {
    (admin, ann, bo) = (signed_in("admin"), joined("ann"), joined("bo"))
    id = started(admin, "Spring")
    questions = List.filled_by(60, _ => posted_in(admin, id, 2, "D"))
    for question in questions { forecast(bo, question, 60) }
    skip_days(1)
    for question in questions { resolve(admin, question, :yes, 2) }

    tab = ann.open_tab("/leaderboard/seasons/{id}")
    tab.type("Whose points", "bo")
    for page, row_count in [25, 25, 10] {
      if page > 0 { tab.click("Next page") }
      expect tab.texts(css(".season-questions td .points")) == List.filled(row_count, "+18.00")
      expect tab.texts(css(".season-total")) == ["bo's season total +1,080.00"]
    }
  })
}

test "until the picked person's figures come, the total says whose are shown"
    with scenarios, test_tabs {
  play(() => {
    Spring { id, ann, bo, .. } = resolved_spring()
    tab = ann.open_tab("/leaderboard/seasons/{id}")
    tab.set_network(:offline)
    tab.type("Whose points", "bo")
    expect tab.value("Whose points") == own_id(bo) and breakdown(tab)[1..] == anns_spring[1..]
    expect tab.count(css(".season-questions [aria-busy=true]")) == 1
    tab.set_network(:ok)
    wait(10s)
    expect breakdown(tab) == bos_spring() and tab.count(css("[aria-busy=true]")) == 0
  })
}

test "someone else's row on an open or a canceled question is the same whether they forecast or not"
    with scenarios, test_tabs {
  play(() => {
    Spring { id, mo, ann, bo, .. } = resolved_spring()
    (canceled, open) = (posted_in(mo, id, 2, "D"), posted_in(mo, id, 3, "E"))
    if each(true, false) {
      for question in [canceled, open] { forecast(bo, question, 77) }
    }

    cancel(mo, canceled)
    for viewer in [ann, mo, signed_in("admin")] {
      tab = viewer.open_tab(naming(id, bo))
      expect questions_in(tab)[..2]
        == ["E | Open | 3 | Hidden | – | –", "D | Canceled | 2 | Hidden | – | –"]
      expect breakdown(tab)[3..] == bos_spring()[1..] and tab.count(css(".hidden-points")) == 0
    }
  })
}

test "a finished season's rows go by the outcomes that it counted, and hide what's been canceled"
    with scenarios, test_tabs {
  play(() => {
    Spring { id, b, mo, ann, bo, .. } = resolved_spring()
    finish_season(signed_in("admin"), id)
    (anns, bos) = (ann.open_tab(naming(id, bo)), bo.open_tab(naming(id, bo)))
    ruled_on = "B | Ruled on since Counted as: No, known on Mar 3, 2027 | 5"
    for is_canceled in [true, false] {
      if is_canceled { cancel(mo, b) } else { resolve(mo, b, :yes, 1, "We knew all along.") }
      wait(5s)
      counted = "{ruled_on} | 20% | 2 | +210.00"
      expect questions_in(bos)[0] == counted and bos.count(css(".hidden-points")) == 0
      expect questions_in(anns)[0]
        == if is_canceled { "{ruled_on} | Hidden | Hidden | Hidden" } else { counted }
      expect breakdown(anns)[2..] == bos_spring()[2..]
      expect anns.is_visible(css(".hidden-points")) == is_canceled
    }
  })
}

test "a record's link picks its person, even once they're renamed and disabled"
    with scenarios, test_tabs {
  play(() => {
    Spring { id, mo, ann, bo, .. } = resolved_spring()
    (admin, bo_id) = (signed_in("admin"), own_id(bo))
    finish_season(admin, id)
    rename_to(bo, "Robert")
    admin.send(Server.people.set_disabled(bo_id, true))
    tab = ann.open_tab("/forecasters/{bo_id}")
    tab.click("Spring")
    expect breakdown(tab) == bos_spring("Robert")
    expect breakdown(mo.open_tab(tab.address())) == bos_spring("Robert")

    visitor = open_tab(tab.address())
    expect visitor.is_visible("Sign in")
      and visitor.texts(css("body")) == open_tab("/").texts(css("body"))
    expect not visitor.received_text().contains("Robert")
    sign_in_by_form(visitor, "mo", "a-password")
    expect breakdown(visitor) == bos_spring("Robert")
  })
}

test "the choice, the rows and the total fit a phone, with the longest name and title"
    with scenarios, test_tabs {
  set_time_limit(2m)
  play(() => {
    Spring { id, b, mo, ann, bo, .. } = resolved_spring()
    late = posted_in(mo, id, 20, "W".repeat(200))
    forecast(bo, late, 100)
    resolve(mo, late, :yes, 11)
    finish_season(signed_in("admin"), id)
    cancel(mo, b)
    rename_to(bo, "W".repeat(100))
    tab = ann.open_tab(naming(id, bo))
    var too_wide = List<Text>()
    for width in [320, 390, 800, 1280] {
      tab.resize(width, 800)
      for part in ["html", ".season-questions", ".season-questions div:has(> table)"] {
        if tab.overflows_horizontally(css(part)) { too_wide.push("{part} at {width}") }
      }
    }

    expect too_wide == []
  })
}

// Sorts the season's questions by a column, and returns their titles.
fn sorted_by(tab: BrowserTab, column: Str) -> Text {
  tab.click(css(".season-questions th button", text: column))
  tab.texts(css(".season-questions tbody a")).join(" ")
}

test "the list sorts by forecast and by points, and a row that has none comes last"
    with scenarios, test_tabs {
  play(() => {
    (admin, ann, bo) = (signed_in("admin"), joined("ann"), joined("bo"))
    id = started(admin, "Spring")
    ids = [("A", 1, 90), ("B", 5, 70), ("C", 2, 20), ("D", 1, 80)].map(
      ((title, weight, percent)) => {
        question = posted_in(admin, id, weight, title)
        forecast(bo, question, percent)
        question
      }
    )

    skip_days(1)
    for question in ids[..3] { resolve(admin, question, :yes, 2) }

    for (viewer, rising, falling) in [(bo, "C B D A", "A D B C"), (ann, "C B A D", "A B C D")] {
      tab = viewer.open_tab(naming(id, bo))
      expect sorted_by(tab, "Forecast") == rising
      expect sorted_by(tab, "Forecast") == falling
      expect sorted_by(tab, "Points") == "C A B D"
      expect tab.texts(css(".season-questions td .points")) == ["−78.00", "+24.00", "+80.00"]
      expect sorted_by(tab, "Points") == "B A C D"
      expect tab.texts(css(".season-total .points")) == ["+26.00"]
    }
  })
}
