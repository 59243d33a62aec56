import test_tabs { css, open_tab }
import server/scenarios { anonymous }
import ./helpers { joined, play, sign_in_by_form, signed_in }

test "signing in takes the right password, which its owner can change" with scenarios, test_tabs {
  play(() => {
    (_, tab) = (joined("ann"), open_tab("/"))
    sign_in_by_form(tab, "ann", "a-wrong-one")
    expect tab.is_visible("Those details don't match an account.")
    sign_in_by_form(tab, "ann", "a-password")
    tab.visit("/account")
    tab.type("Current password", "a-password")
    tab.type("New password", "another-password")
    tab.click("Change password")
    expect tab.is_visible("Your password has been changed.")
  })
}

test "a stranger can't join without an invitation" with scenarios, test_tabs {
  play(() => {
    // This is written out, so that it doesn't follow a change to the export's parameters.
    body = `{"name":"eve","email":"eve@example.com","password":"a-password","code":CODE}`
    code = each("null", `""`, `"123456"`)
    reply = anonymous().post("/_calls/account/join", body.replace("CODE", code))
    expect reply.status() == 403 and reply.text_at("message") == "You need an invitation to join."
    expect anonymous().send(Server.account.sign_in("eve@example.com", "a-password")) fails _
    tab = open_tab("/")
    expect tab.is_visible("Sign in") and not tab.is_visible("Create an account")
  })
}

test "someone changes the name that others see" with scenarios, test_tabs {
  play(() => {
    tab = signed_in("admin").open_tab("/account")
    tab.type("Name", "Maya Chen")
    tab.click("Change name")
    expect tab.has_text(css(".shell > header"), "Maya Chen")
  })
}
