import test_tabs { css, open_tab }
import server/scenarios { kill, start }
import ./helpers { play, sign_in_by_form, skip_days }

test "the first question in README.md scores as it says" with scenarios, test_tabs {
  play(() => {
    tab = open_tab("/")
    sign_in_by_form(tab, "admin", "a-password")
    tab.click("Post a question")
    tab.type("Question", "Will it rain tomorrow?")
    tab.type("Answer expected by", "2027-03-02")
    tab.click("Post question")
    tab.type("Chance of yes", "80")
    tab.click("Save forecast")
    tab.close()

    kill()
    skip_days(1)
    start([])

    next_day = open_tab("/")
    next_day.click("Will it rain tomorrow?")
    next_day.click("Record outcome")
    next_day.click("Yes, it happened")
    next_day.type("Day it became known", "2027-03-02")
    next_day.click("Save ruling")
    expect next_day.texts(css("tbody .points")) == ["+21.00"]
    next_day.click("Leaderboard")
    expect next_day.texts(css(".standings .points")) == ["+21.00"]
  })
}
