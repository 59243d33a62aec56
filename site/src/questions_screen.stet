// The first screen, which lists the questions.
import icons { Icon }
import text_search
import widgets/tabs
import ../../src/account
import ../../src/questions { Summary }
import ./layout { Shell }
import ./question_cards { QuestionCards }

table Shelf | label: Str | when_empty: Str {
  open      | "Open"     | "No questions are open right now."
  closed    | "Closed"   | "No question has closed yet."
}

view QuestionsScreen(edit show: Shelf = :open, edit search: Text = "") at "/" in Shell {
  live me = await Server.account.me()
  live listed = await Server.questions.list()
  live found = @listed.filter(it => text_search.contains(it.wording.title, @search))
  live shown = on_shelf(@found, @show)

  <header>
    <hgroup>
      <h1>"What do you think will happen?"</h1>
      <p>
        "Your forecast is scored for every day that it stands, so start early and keep it fresh."
      </p>
    </hgroup>
    if @me.is_moderator {
      <a class="button primary" href="/new"><Icon name={icons.plus}/>"Post a question"</a>
    }
  </header>
  <div class="row">
    <tabs.Tabs
      id="shelves"
      aria-label="Which questions"
      items={Shelf.all}
      selected={@show}
      on.select={@show = value}
    >
      view label(shelf) { "{shelf.label} ({on_shelf(@found, shelf).size})" }
    </tabs.Tabs>
    <div class="end search">
      <input type="search" aria-label="Search" placeholder="Search" value={edit @search}/>
    </div>
  </div>
  <tabs.Panel id="shelves">
    if @shown.is_empty() {
      <p class="empty">
        if @search.is_blank() {
          {@show.when_empty}
        } else {
          "No {@show.name} question matches that."
        }
      </p>
    }
    <QuestionCards listed={@shown}/>
  </tabs.Panel>
}

// The open question that's due soonest comes first, and so does the one that closed last.
fn on_shelf(listed: [Summary], shelf: Shelf) -> List<Summary> {
  match shelf {
    :open => listed.filter(it => it.status is :open).sorted_by(it => it.wording.expected_on)
    :closed =>
      listed.filter(it => it.status is not :open).sorted_by(it => -it.last_day.day_number())
  }
}
