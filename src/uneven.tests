// Someone whose opposite mistakes cancel out. Every question here has one scored day.
import test_tabs
import server/scenarios { kill, start }
import ./helpers {
  finish_season, forecast, joined, play, posted_in, resolve, rows_of, signed_in, skip_days,
  standings_in, started,
}

const explanation = "“Uneven” means that someone was overconfident at one level of confidence and too modest at another, so their mistakes only cancel out on average."

// Plays a season of 15 yeses and 5 noes, and returns its id. Each person says 100% on so many of
// the yeses and so many of the noes, and then 51% on so many other yeses.
fn played_spring(players: [(Str, Int, Int, Int)]) -> Text {
  admin = signed_in("admin")
  id = started(admin, "Spring")
  yeses = List.filled_by(15, _ => posted_in(admin, id, 1, "Will it?"))
  noes = List.filled_by(5, _ => posted_in(admin, id, 1, "Won't it?"))
  for (name, right, wrong, hedged) in players {
    person = joined(name)
    for question in yeses[..right] + noes[..wrong] { forecast(person, question, 100) }
    for question in yeses[right..right + hedged] { forecast(person, question, 51) }
  }

  skip_days(1)
  for question in yeses { resolve(admin, question, :yes, 2) }
  for question in noes { resolve(admin, question, :no, 2) }
  id
}

test "opposite mistakes are uneven, and that's explained wherever it's shown"
    with scenarios, test_tabs {
  play(() => {
    id = played_spring([("ann", 5, 5, 10)])
    if each(false, true) {
      finish_season(signed_in("admin"), id)
      kill()
      start([])
    }

    tab = signed_in("ann").open_tab("/leaderboard/seasons/{id}")
    for _ in ["Spring", "All time"] {
      expect standings_in(tab) == ["1 a ann | −240.10 | 0.370 | 20 | 20 | 76% | 75% | Uneven"]
      expect tab.is_visible(explanation)
      tab.visit("/leaderboard/all-time")
    }

    tab.click("My record")
    expect rows_of(tab, ".stats > div")[3] == "Sure / right | 76% / 75% | Uneven"
    expect tab.is_visible(explanation)
    tab.visit("/scoring")
    expect tab.screen().contains(explanation)
  })
}

// Luck explains four of four at 51%, since 49² × 4² = 38,416 is below 4 × 51 × 49 × 4 = 39,984.
test "a band only counts on three or more questions, and if luck doesn't explain it"
    with scenarios, test_tabs {
  play(() => {
    id = played_spring([("bo", 2, 2, 4), ("cy", 2, 2, 5), ("di", 0, 2, 5)])
    tab = signed_in("bo").open_tab("/leaderboard/seasons/{id}")
    expect standings_in(tab) == [
      "1 c cy | −95.05 | 0.356 | 9 | 9 | 73% | 78% | Uneven",
      "2 b bo | −96.04 | 0.370 | 8 | 8 | 76% | 75% | Justified",
      "3 d di | −145.05 | 0.457 | 7 | 7 | 65% | 71% | Justified",
    ]

    tab.click("My record")
    expect tab.is_visible("Justified") and not tab.is_visible(explanation)
  })
}
