import calls { CallError }
import unicode
import server/scenarios { checkpoint, consistently }
import ./account { mailed_code, rename_to, signed_in }
import ./main { play }
import ./people { invited }

fn are_same(first: Str, second: Str) -> Bool { name_key(first) == name_key(second) }

test are_same {
  "Ann Lee", " ÁNN  lee "                           => true
  "Ann Lee", "A\u{301}n\u{1dc4}nLee"                => true
  "Ann Lee", "\tAnn\u{a0}\u{3000}Lee\n"             => true
  "Ann Lee", "\u{feff}A\u{ad}nn\u{3164}Lee\u{fe0f}" => true
  "Ann Lee", "Ann\u{2800}Lee\u{1}\u{fff9}"          => true
  "Weiß", "WEISS"                                   => true
  "Işık İpek", "IŞIK ipek"                          => true
  "Søren Łukasz", "Soren Lukasz"                    => true
  "Νίκος", "ΝΙΚΟΣ"                                  => true
  "ガク", "カ\u{200b}\u{3099}ク"                    => true
  "Ann Lee", "Ann Lee 2"                            => false
  "Ann Lee", "Ann-Lee"                              => false
  "李明", "王芳"                                    => false
  "किरण", "करण"                                     => false
  "ガク", "カク"                                    => false
  "김민", "기민"                                    => false
}

test "case makes no difference to any letter, and nor does a Latin letter's accent" {
  for code in 0..0x1f000 {
    char = Char.of(code) else continue
    if unicode.category(char) is not :uppercase_letter | :lowercase_letter { continue }
    letter: Text = "{char}"
    expect are_same(letter, unicode.upper(letter)) and are_same(letter, unicode.lower(letter))
    if unicode.script(char) is :latin {
      expect are_same(
        letter,
        unicode.trim_where(unicode.nfd(letter), it => not unicode.is_letter(it)),
      )
    }
  }
}

test "a space or an invisible character makes no difference, wherever it's put" (
  start: Text,
  end: Text,
) {
  for unseen in [" ", "\u{200b}", "\u{34f}", "\u{202e}", "\u{e0041}"] {
    expect are_same("{start}{end}", "{start}{unseen}{end}")
  }
}

fn says_taken(error: CallError) -> Bool {
  error.kind is :invalid and error.message == "That name is taken." and error.field == "name"
}

test "nobody can take a colleague's name, or be invited under it" with scenarios {
  play(() => {
    (admin, (mo, _), (ann, ann_id)) =
      (signed_in("admin"), invited("mo", :moderator), invited("ann"))
    rename_to(ann, "Ann Lee")
    if each(false, true) { admin.send(Server.people.set_disabled(ann_id, true)) }

    (before, since) = (admin.send(Server.people.list()), checkpoint())
    for name in ["Admin", "ANN LEE", " Ann  Lee ", "AnnLee", "Ánn Lee", "Ann\u{200b} Lee"] {
      expect rename_to(mo, name) fails e and says_taken(e)
      expect mo.send(Server.people.invite(name, "bo@example.com", :forecaster)) fails e
        and says_taken(e)
    }

    expect admin.send(Server.people.list()) == before
    mo.send(Server.people.invite("Cy", "cy@example.com", :forecaster))
    _ = mailed_code("cy", since)
    expect consistently(20s, () => since.outgoing_calls("MAIL").size == 1)
    rename_to(mo, "Ann Lee 2")
  })
}
