import calls { Edit }
import server/scenarios
import ./account { joined, signed_in }
import ./forecasts { forecast }
import ./leaderboard
import ./main { play, skip_days }
import ./moderation { posted, resolve }
import ./results

// They join in both orders, so the order of their ids can't pass for that of their names.
test "people who share a rank come in order of name, whatever its case or accents" with scenarios {
  play(() => {
    admin = signed_in("admin")
    id = posted(admin)
    entrants = [("Zoe", 80), ("Abe", 60), ("Émile", 80), ("Yan", 90), ("di", 80), ("Fay", 80)]
    for i, (name, percent) in each(entrants.map(it => it), entrants.reversed()) {
      person = joined("person{i}")
      _ = person.send(Server.account.rename(Edit.of("person{i}", name)))
      forecast(person, id, percent)
    }

    skip_days(1)
    forecast(admin, id, 100)
    resolve(admin, id, :yes, 2)

    standings = admin.send(Server.leaderboard.current()).standings
    expect standings.map(it => it.name) == ["Yan", "di", "Émile", "Fay", "Zoe", "Abe"]
    expect standings.map(it => it.rank) == [1, 2, 2, 2, 2, 6]
    everyone = admin.send(Server.results.of_question(id))
    expect everyone.map(it => it.name) == ["Yan", "di", "Émile", "Fay", "Zoe", "Abe", "Admin"]
    expect everyone.map(it => it.rank) == [1, 2, 2, 2, 2, 6, none]
  })
}
