import test_tabs { css }
import server/scenarios
import ./helpers {
  forecast, joined, play, posted, rename_to, resolve, rows_of, signed_in, skip_days, standings_in,
}
import ./leaderboard
import ./results

// They join in both orders, so the order of their ids can't pass for that of their names.
test "people who share a rank come in order of name, whatever its case or accents" with scenarios {
  play(() => {
    admin = signed_in("admin")
    id = posted(admin)
    entrants = [("Zoe", 80), ("Abe", 60), ("Émile", 80), ("Yan", 90), ("di", 80), ("Fay", 80)]
    for i, (name, percent) in each(entrants.map(it => it), entrants.reversed()) {
      person = joined("person{i}")
      rename_to(person, name)
      forecast(person, id, percent)
    }

    skip_days(1)
    forecast(admin, id, 100)
    resolve(admin, id, :yes, 2)

    standings = admin.send(Server.leaderboard.current()).standings
    expect standings.map(it => it.name) == ["Yan", "di", "Émile", "Fay", "Zoe", "Abe"]
    expect standings.map(it => it.rank) == [1, 2, 2, 2, 2, 6]
    everyone = admin.send(Server.results.of_question(id))
    expect everyone.map(it => it.name) == ["Yan", "di", "Émile", "Fay", "Zoe", "Abe", "Admin"]
    expect everyone.map(it => it.rank) == [1, 2, 2, 2, 2, 6, none]
  })
}

test "no points beat a loss, a tie shares a rank, and a late forecast has none"
    with scenarios, test_tabs {
  play(() => {
    admin = signed_in("admin")
    id = posted(admin)
    for (name, percent) in [("ann", 50), ("bo", 40), ("cy", 40), ("di", 30)] {
      forecast(joined(name), id, percent)
    }

    skip_days(2)
    forecast(admin, id, 100)
    resolve(admin, id, :yes, 3)

    tab = signed_in("ann").open_tab("/questions/{id}")
    expect rows_of(tab, "tbody tr") == [
      "1 a ann | 0.00 | 0.250 | 2 | 50%",
      "2 b bo | −22.00 | 0.360 | 2 | 40%",
      "2 c cy | −22.00 | 0.360 | 2 | 40%",
      "4 d di | −48.00 | 0.490 | 2 | 30%",
      "– A Admin | 0.00 | – | 0 | –",
    ]

    tab.visit("/leaderboard/all-time")
    expect standings_in(tab) == [
      "1 a ann | 0.00 | 0.250 | 1 | 2 | – | – | Too early to say",
      "2 b bo | −22.00 | 0.360 | 1 | 2 | 60% | 0% | Too early to say",
      "2 c cy | −22.00 | 0.360 | 1 | 2 | 60% | 0% | Too early to say",
      "4 d di | −48.00 | 0.490 | 1 | 2 | 70% | 0% | Too early to say",
    ]
    expect tab.texts(css(".mark:not(.dot)")) == ["b", "c", "d"]
    tab.click("My record")
    expect tab.texts(css(".stats dt")) == ["Rank", "Points", "Average error"]
  })
}
