import tasks
import test_tabs { css }
import server/scenarios { TestClient, anonymous, set_disk_fault }
import ./helpers { invited, joined, play, rename_season, signed_in, started }

fn season_names(viewer: TestClient) -> List<Text> {
  viewer.send(Server.seasons.list()).map(it => Text(it.name))
}

test "only a moderator starts or renames a season, and everyone who is signed in sees them"
    with scenarios {
  play(() => {
    ((mo, _), ann) = (invited("mo", :moderator), joined("ann"))
    (_, autumn) = (started(mo, "Spring"), started(mo, "Autum"))
    expect started(ann, "Winter") fails e and e.kind is :forbidden
    expect rename_season(ann, autumn, "Winter") fails e and e.kind is :forbidden
    rename_season(mo, autumn, "Autumn")
    expect season_names(ann) == ["Autumn", "Spring"]
    expect season_names(anonymous()) fails e and e.kind is :signed_out
  })
}

test "a season's name can't be invisible, All time or another's, but may be respelled"
    with scenarios {
  play(() => {
    admin = signed_in("admin")
    (spring, autumn) = (started(admin, "Spring"), started(admin, "Autumn"))
    for name in [" SPRÍNG", "alltime", "\u{a0}\u{3164}"] {
      expect started(admin, name) fails e and e.kind is :invalid and e.field == "name"
      expect rename_season(admin, autumn, name) fails e and e.kind is :invalid and e.field == "name"
    }

    rename_season(admin, autumn, "AUTUMN")
    rename_season(admin, spring, "😀".repeat(60))
    _ = started(admin, "Spring")
    expect season_names(admin) == ["Spring", "AUTUMN", "😀".repeat(60)]
  })
}

test "of two seasons that are started under one name at once, just one gets it" with scenarios {
  play(() => {
    admin = signed_in("admin")
    set_disk_fault(each(:ok, :slow(20ms)))
    replies = simulate(only: [], () => {
      tasks.map_index(2, i => admin.post_call(Server.seasons.start(["Spring", "SPRING"][i])))
    })

    expect replies.count(reply => reply.contains("That name is taken.")) == 1
    expect season_names(admin).size == 1
  })
}

// ## Through the page

test "a moderator starts and renames a season, and a bad name is refused beside its field"
    with scenarios, test_tabs {
  play(() => {
    ((mo, _), ann) = (invited("mo", :moderator), joined("ann"))
    spring = started(mo, "Spring")
    refusals: List<(Text, Text)> = [
      (" SPRÍNG", "That name is taken."),
      ("alltime", "That name is taken."),
      (" ", "Enter a name of up to 60 characters."),
      ("x".repeat(61), "Enter a name of up to 60 characters."),
    ]

    address: Text = each("/leaderboard", "/leaderboard/seasons/{spring}")
    tab = mo.open_tab(address)
    for (opening, saving, name) in [
      ("New season", "Start season", "Autum"), ("Rename", "Save name", "Autumn"),
    ] {
      tab.click(opening)
      for (typed, refusal) in refusals {
        tab.type("Name", typed)
        tab.click(saving)
        expect tab.texts(css("label + .field-error")) == [refusal] and tab.value("Name") == typed
      }

      tab.type("Name", name)
      tab.click(saving)
      expect tab.texts(css("h1")) == [name] and tab.count(css("dialog")) == 0
      expect not ann.open_tab(tab.address()).is_visible(opening)
    }
  })
}
