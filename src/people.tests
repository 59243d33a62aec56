import test_tabs { css, open_tab }
import server/scenarios { anonymous, checkpoint }
import ./account
import ./helpers {
  forecast, id_of, invited, mailed_code, own_name, play, posted, rows_of, signed_in,
}
import ./people
import ./reset
import ./roles { Role }
import ./track_record

test "an admin invites a moderator, demotes them, and disables them" with scenarios, test_tabs {
  play(() => {
    (office, since) = (signed_in("admin").open_tab("/account"), checkpoint())
    office.click("People")
    office.type("Their name", "ann")
    office.type("Their email", "ann@example.com")
    office.type("Their role", "moderator")
    office.click("Invite")
    anonymous().send(Server.reset.set_password(mailed_code("ann", since), "a-password"))

    ann = signed_in("ann")
    expect ann.send(Server.people.list()).size == 2
    expect rows_of(office, "tbody tr")[1].starts_with("a ann | ann@example.com | moderator")
    office.click("Change ann@example.com")
    office.click("Make forecaster")
    expect ann.send(Server.people.list()) fails e and e.kind is :forbidden
    office.click("Change ann@example.com")
    office.click("Disable")
    office.click("Disable account")
    expect ann.send(Server.people.list()) fails e and e.kind is :signed_out
  })
}

test "a moderator invites a forecaster, and is offered nothing more" with scenarios, test_tabs {
  play(() => {
    (office, since) = (invited("mo", :moderator).0.open_tab("/people"), checkpoint())
    expect office.count(css("select[name=role] option")) == 1
    office.type("Their name", "ann")
    office.type("Their email", "ann@example.com")
    office.click("Invite")
    anonymous().send(Server.reset.set_password(mailed_code("ann", since), "a-password"))
    ann = signed_in("ann")
    expect not ann.send(Server.account.me()).is_moderator

    office.reload()
    expect not office.is_visible("Change mo@example.com")
    expect not office.is_visible("Change admin@example.com")
    expect office.is_visible("ann@example.com") and not office.is_visible("Change ann@example.com")
  })
}

test "a moderator resends and withdraws an invitation, and is offered nothing more"
    with scenarios, test_tabs {
  play(() => {
    office = invited("mo", :moderator).0.open_tab("/people")
    codes = List.filled_by(2, _ => {
      since = checkpoint()
      office.type("Their name", "Bo")
      office.type("Their email", "bo@example.com")
      office.click("Invite")
      mailed_code("bo", since)
    })

    expect codes[0] != codes[1]
    office.click("Change bo@example.com")
    expect office.texts(css("[role=menuitem]")) == ["Withdraw invitation"]
    office.click("Withdraw invitation")
    expect not office.is_visible("bo@example.com")
  })
}

test "an admin is warned before disabling someone, in the same words whatever they've forecast"
    with scenarios, test_tabs {
  play(() => {
    (admin, (ann, _)) = (signed_in("admin"), invited("ann"))
    id = posted(admin)
    if each(false, true) { forecast(ann, id, 80) }
    office = admin.open_tab("/people")
    office.click("Change ann@example.com")
    office.click("Disable")
    expect office.texts(css("dialog h2, dialog p")) == [
      "Disable ann?",
      "They'll be signed out, and won't be able to revise. Any forecasts that they've made will go on standing, and will still be scored.",
    ]
    office.click("Cancel")
    expect own_name(ann) == "ann"

    office.click("Change ann@example.com")
    office.click("Disable")
    office.click("Disable account")
    expect ann.send(Server.account.me()) fails e and e.kind is :signed_out
    office.click("Change ann@example.com")
    office.click("Enable")
    expect own_name(signed_in("ann")) == "ann"
  })
}

test "a withdrawn invitation lets nobody in, and leaves no name behind" with scenarios {
  play(() => {
    ((mo, _), since) = (invited("mo", :moderator), checkpoint())
    mo.send(Server.people.invite("eve", "eve@example.com", :forecaster))
    (code, id) = (mailed_code("eve", since), id_of(mo, "eve"))
    mo.send(Server.people.withdraw(id))
    expect anonymous().send(Server.reset.set_password(code, "a-password")) fails e
      and e.kind is :invalid
    expect mo.send(Server.track_record.of_person(id)) fails e and e.kind is :not_found
  })
}

test "a moderator can't replace or withdraw the invitation of an equal or an admin" with scenarios {
  play(() => {
    (admin, (mo, _), role) =
      (signed_in("admin"), invited("mo", :moderator), each(Role.moderator, Role.admin))
    admin.send(Server.people.invite("ann", "ann@example.com", role))
    before = admin.send(Server.people.list())
    expect mo.send(Server.people.invite("Nobody", "ann@example.com", :forecaster)) fails e
      and e.kind is :forbidden
    expect mo.send(Server.people.withdraw(id_of(mo, "ann"))) fails e and e.kind is :forbidden
    expect admin.send(Server.people.list()) == before
  })
}

test "a moderator can't give a role, or change their equals or an admin" with scenarios {
  play(() => {
    ((ann, _), _) = (invited("ann", :moderator), invited("bo", :moderator))
    inviting = Server.people.invite("cy", "cy@example.com", :moderator)
    expect ann.send(inviting) fails e and e.kind is :forbidden
    for person in ann.send(Server.people.list()) {
      expect ann.send(Server.people.set_disabled(person.id, true)) fails e and e.kind is :forbidden
    }
  })
}

test "an admin can disable another, even the first, but not themselves" with scenarios {
  play(() => {
    ((ann, ann_id), first) = (invited("ann", :admin), signed_in("admin"))
    ann.send(Server.people.set_disabled(id_of(ann, "admin"), true))
    expect first.send(Server.people.list()) fails e and e.kind is :signed_out
    expect ann.send(Server.people.set_disabled(ann_id, true)) fails e and e.kind is :forbidden
  })
}

test "a moderator can't lock out a rival, or let back in someone whom an admin disabled"
    with scenarios {
  play(() => {
    (admin, (mo, _), (ann, ann_id)) =
      (signed_in("admin"), invited("mo", :moderator), invited("ann"))
    id = posted(mo)
    forecast(ann, id, 80)
    expect mo.send(Server.people.set_disabled(ann_id, true)) fails e and e.kind is :forbidden
    forecast(ann, id, 20)

    admin.send(Server.people.set_disabled(ann_id, true))
    expect mo.send(Server.people.set_disabled(ann_id, false)) fails e and e.kind is :forbidden
    expect anonymous().send(Server.account.sign_in("ann@example.com", "a-password")) fails e
      and e.kind is :forbidden
    admin.send(Server.people.set_disabled(ann_id, false))
    forecast(signed_in("ann"), id, 30)
  })
}

test "a moderator can't enable an invitee by withdrawing them and inviting them again"
    with scenarios {
  play(() => {
    (admin, (mo, _)) = (signed_in("admin"), invited("mo", :moderator))
    inviting = Server.people.invite("eve", "eve@example.com", :forecaster)
    mo.send(inviting)
    id = id_of(mo, "eve")
    admin.send(Server.people.set_disabled(id, true))
    expect mo.send(Server.people.withdraw(id)) fails e and e.kind is :forbidden
    expect mo.send(inviting) fails e and e.kind is :invalid
    expect not mo.send(Server.people.list()).any(it => it.may_change)
    admin.send(Server.people.withdraw(id))
    mo.send(inviting)
  })
}
