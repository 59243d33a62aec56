import calls { CallError, Edit }
import tasks
import test_tabs { css }
import unicode
import server/scenarios { anonymous, checkpoint, consistently, set_disk_fault, start }
import ./account
import ./helpers { id_of, invited, joined, mailed_code, own_name, play, rename_to, signed_in }
import ./people
import ./reset

fn are_same(first: Str, second: Str) -> Bool { name_key(first) == name_key(second) }

test are_same {
  "Ann Lee", " ÁNN  lee "                           => true
  "Ann Lee", "A\u{301}n\u{1dc4}nLee"                => true
  "Ann Lee", "\tAnn\u{a0}\u{3000}Lee\n"             => true
  "Ann Lee", "\u{feff}A\u{ad}nn\u{3164}Lee\u{fe0f}" => true
  "Ann Lee", "Ann\u{2800}Lee\u{1}\u{fff9}"          => true
  "Ann Lee", "Ann\u{fffc}Lee\u{13441}\u{13442}"     => true
  "Weiß", "WEISS"                                   => true
  "Işık İpek", "IŞIK ipek"                          => true
  "Søren Łukasz", "Soren Lukasz"                    => true
  "Νίκος", "ΝΙΚΟΣ"                                  => true
  "ガク", "カ\u{200b}\u{3099}ク"                    => true
  "Ann Lee", "Ann Lee 2"                            => false
  "Ann Lee", "Ann-Lee"                              => false
  "李明", "王芳"                                    => false
  "किरण", "करण"                                     => false
  "ガク", "カク"                                    => false
  "김민", "기민"                                    => false
}

test "case makes no difference to any letter, and nor does a Latin letter's accent" {
  for code in 0..0x1f000 {
    char = Char.of(code) else continue
    if unicode.category(char) is not :uppercase_letter | :lowercase_letter { continue }
    letter: Text = "{char}"
    expect are_same(letter, unicode.upper(letter)) and are_same(letter, unicode.lower(letter))
    if unicode.script(char) is :latin {
      expect are_same(
        letter,
        unicode.trim_where(unicode.nfd(letter), it => not unicode.is_letter(it)),
      )
    }
  }
}

test "a space or an invisible character makes no difference, wherever it's put" (
  head: Text,
  tail: Text,
) {
  for unseen in [" ", "\u{200b}", "\u{34f}", "\u{202e}", "\u{e0041}"] {
    expect are_same("{head}{tail}", "{head}{unseen}{tail}")
  }
}

fn says_taken(error: CallError) -> Bool {
  error.kind is :invalid and error.message == "That name is taken." and error.field == "name"
}

test "nobody can take a colleague's name, or be invited under it" with scenarios {
  play(() => {
    (admin, (mo, _), (ann, ann_id)) =
      (signed_in("admin"), invited("mo", :moderator), invited("ann"))
    rename_to(ann, "Ann Lee")
    if each(false, true) { admin.send(Server.people.set_disabled(ann_id, true)) }

    (before, since) = (admin.send(Server.people.list()), checkpoint())
    for name in ["Admin", "ANN LEE", " Ann  Lee ", "AnnLee", "Ánn Lee", "Ann\u{200b} Lee"] {
      expect rename_to(mo, name) fails e and says_taken(e)
      expect mo.send(Server.people.invite(name, "bo@example.com", :forecaster)) fails e
        and says_taken(e)
    }

    expect admin.send(Server.people.list()) == before
    mo.send(Server.people.invite("Cy", "cy@example.com", :forecaster))
    _ = mailed_code("cy", since)
    expect consistently(20s, () => since.outgoing_calls("MAIL").size == 1)
    rename_to(mo, "Ann Lee 2")
  })
}

test "someone may respell their own name, or take a free one" with scenarios {
  play(() => {
    (ann, bo) = (joined("ann"), joined("bo"))
    for name in ["Ann Lee", "ANN LEE", "ANN LEE", "李明"] {
      rename_to(ann, name)
      expect own_name(ann) == name
    }

    rename_to(bo, "王芳")
    rename_to(bo, "Ann Lee")
  })
}

test "an invitation holds its name until it's withdrawn" with scenarios {
  play(() => {
    (admin, ann) = (signed_in("admin"), joined("ann"))
    admin.send(Server.people.invite("Bo", "bo@example.com", :forecaster))
    admin.send(Server.people.invite("BO", "Bo@Example.com", :forecaster))
    expect rename_to(ann, "Bo") fails e and says_taken(e)
    admin.send(Server.people.withdraw(id_of(admin, "bo")))
    rename_to(ann, "Bo")
  })
}

test "resending an invitation under a taken name leaves the first as it was" with scenarios {
  play(() => {
    (admin, since) = (signed_in("admin"), checkpoint())
    admin.send(Server.people.invite("Bo", "bo@example.com", :forecaster))
    (code, before) = (mailed_code("bo", since), admin.send(Server.people.list()))
    expect admin.send(Server.people.invite("admin", "bo@example.com", :moderator)) fails e
      and says_taken(e)
    expect admin.send(Server.people.list()) == before
    anonymous().send(Server.reset.set_password(code, "a-password"))
  })
}

test "of two people who ask for a name at once, just one gets it" with scenarios {
  play(() => {
    names = each(["bo", "cy"], ["cy", "bo"])
    rivals = names.map(name => joined(name))
    set_disk_fault(each(:ok, :slow(20ms)))
    replies = simulate(only: [], () => tasks.map_index(2, i => {
      rivals[i].post_call(Server.account.rename(Edit.of(names[i], "Oracle")))
    }))

    winner = replies.find_where(reply => reply.status() == 200) else panic("neither got it")
    loser = 1 - winner
    expect replies[loser].contains("That name is taken.")
    expect own_name(rivals[winner]) == "Oracle" and own_name(rivals[loser]) == names[loser]
    rename_to(rivals[winner], "Sibyl")
    rename_to(rivals[loser], "Oracle")
  })
}

test "of a renaming and an invitation that ask for a name at once, just one gets it"
    with scenarios {
  play(() => {
    var requests = [
      (joined("bo"), false),
      (signed_in("admin"), true),
    ]
    if each(false, true) { requests.reverse() }
    set_disk_fault(each(:ok, :slow(20ms)))
    replies = simulate(only: [], () => tasks.map_index(2, i => {
      (person, is_inviting) = requests[i]
      if is_inviting {
        person.post_call(Server.people.invite("Oracle", "cy@example.com", :forecaster))
      } else {
        person.post_call(Server.account.rename(Edit.of("bo", "Oracle")))
      }
    }))

    expect replies.count(reply => reply.contains("That name is taken.")) == 1
    expect signed_in("admin").send(Server.people.list()).count(it => it.name == "Oracle") == 1
  })
}

test "an admin who's added from the settings gets the first free name" with scenarios {
  play(() => {
    rename_to(joined("ann"), "ADMIN3")
    for (address, name) in [("second", "Admin 2"), ("second", "Admin 2"), ("third", "Admin 4")] {
      start(["ADMIN_EMAIL={address}@example.com"])
      expect own_name(signed_in(address)) == name
    }

    rename_to(signed_in("admin"), "Maya")
    start(["ADMIN_EMAIL=fourth@example.com"])
    expect own_name(signed_in("fourth")) == "Admin"
  })
}

test "each form says beside the field that a name is taken, and keeps the typing"
    with scenarios, test_tabs {
  play(() => {
    beside_name = css("fieldset[name=name] .field-error, label:has([name=name]) + .field-error")
    tab = invited("mo", :moderator).0.open_tab("/account")
    tab.type("Name", "ADMIN")
    tab.click("Change name")
    expect tab.texts(beside_name) == ["That name is taken."] and tab.value("Name") == "ADMIN"
    tab.type("Name", "Maurice")
    tab.click("Change name")
    expect tab.count(beside_name) == 0 and tab.has_text(css(".shell > header"), "Maurice")

    tab.click("People")
    tab.type("Their name", "maurice")
    tab.type("Their email", "bo@example.com")
    tab.click("Invite")
    expect tab.texts(beside_name) == ["That name is taken."]
    expect tab.value("Their name") == "maurice" and tab.value("Their email") == "bo@example.com"
  })
}
