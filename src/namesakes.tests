import calls { CallError }
import server/scenarios { checkpoint, consistently }
import ./account { mailed_code, rename_to, signed_in }
import ./main { play }
import ./people { invited }

fn says_taken(error: CallError) -> Bool {
  error.kind is :invalid and error.message == "That name is taken." and error.field == "name"
}

test "nobody can take a colleague's name, or be invited under it" with scenarios {
  play(() => {
    (admin, (mo, _), (ann, ann_id)) =
      (signed_in("admin"), invited("mo", :moderator), invited("ann"))
    rename_to(ann, "Ann Lee")
    if each(false, true) { admin.send(Server.people.set_disabled(ann_id, true)) }

    (before, since) = (admin.send(Server.people.list()), checkpoint())
    for name in ["Admin", "ANN LEE", " Ann  Lee ", "AnnLee", "Ánn Lee", "Ann\u{200b} Lee"] {
      expect rename_to(mo, name) fails e and says_taken(e)
      expect mo.send(Server.people.invite(name, "bo@example.com", :forecaster)) fails e
        and says_taken(e)
    }

    expect admin.send(Server.people.list()) == before
    mo.send(Server.people.invite("Cy", "cy@example.com", :forecaster))
    _ = mailed_code("cy", since)
    expect consistently(20s, () => since.outgoing_calls("MAIL").size == 1)
    rename_to(mo, "Ann Lee 2")
  })
}
