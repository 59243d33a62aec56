// Text that has only spaces and invisible characters.
import test_tabs { BrowserTab, css }
import server/scenarios { checkpoint, consistently }
import ./helpers { forecast, invited, own_name, play, posted, rename_to, resolve, signed_in }
import ./people
import ./questions

const blanks: List<Text> = ["\u{200e}", "\u{3164}", "\u{2800}", "\u{200e} \u{3164}", "\u{fffc}"]

// Tries each blank in the field, and expects to be told this just after it.
fn expect_refusals(tab: BrowserTab, label: Str, button: Str, refusal: Str) {
  for blank in blanks {
    tab.type(label, blank)
    tab.click(button)
    expect tab.texts(css(".field-error")) == [refusal] and tab.value(label) == blank
    expect tab.has_text(css("fieldset[name=name], div:has(> label + .field-error) > label"), label)
  }
}

test "a blank name is refused beside its field, and saves nothing" with scenarios, test_tabs {
  play(() => {
    (mo, _) = invited("mo", :moderator)
    (before, since) = (mo.send(Server.people.list()), checkpoint())
    tab = mo.open_tab("/account")
    expect_refusals(tab, "Name", "Change name", "Enter a name that can be seen.")
    tab.visit("/people")
    tab.type("Their email", "bo@example.com")
    expect_refusals(tab, "Their name", "Invite", "Enter a name that can be seen.")
    expect mo.send(Server.people.list()) == before
    expect consistently(20s, () => since.outgoing_calls("MAIL").is_empty())

    rename_to(mo, "علی\u{200c}رضا")
    expect own_name(mo) == "علی\u{200c}رضا"
  })
}

test "a blank title or clarification is refused beside its field, and saves nothing"
    with scenarios, test_tabs {
  play(() => {
    (mo, _) = invited("mo", :moderator)
    id = posted(mo)
    before = mo.send(Server.questions.one(id))
    tab = mo.open_tab("/new")
    tab.type("Answer expected by", "2027-03-20")
    expect_refusals(tab, "Question", "Post question", "Enter a question that can be seen.")

    tab.visit("/questions/{id}")
    tab.click("Edit")
    expect_refusals(tab, "Question", "Save question", "Enter a question that can be seen.")
    tab.click("Not now")
    tab.click("Clarify")
    expect_refusals(tab, "Clarification", "Add clarification", "Enter text that can be seen.")
    expect mo.send(Server.questions.list()).size == 1
      and mo.send(Server.questions.one(id)) == before
  })
}

test "a blank reason for canceling or correcting is refused beside its field, and saves nothing"
    with scenarios, test_tabs {
  play(() => {
    (mo, _) = invited("mo", :moderator)
    (id, is_correction) = (posted(mo), each(false, true))
    if is_correction { resolve(mo, id, :yes, 1) }
    before = mo.send(Server.questions.one(id))
    tab = mo.open_tab("/questions/{id}")
    if is_correction {
      tab.click("Correct ruling")
      tab.click("No, it didn't")
      tab.type("Day it became known", "2027-03-01")
    } else {
      tab.click("Record outcome")
      tab.click("Cancel the question, and score nobody")
    }

    expect_refusals(tab, "Note", "Save ruling", "Say why, since everyone's scores depend on it.")
    expect mo.send(Server.questions.one(id)) == before
  })
}

test "a forecast and a first resolution need no reason" with scenarios {
  play(() => {
    admin = signed_in("admin")
    (id, reason) = (posted(admin), each("", "\u{200e}"))
    expect forecast(admin, id, 70, reason) succeeds
    expect resolve(admin, id, :yes, 1, reason) succeeds
  })
}
