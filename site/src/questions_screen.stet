// The first screen, which lists the questions.
import icons { Icon }
import locale
import ../../src/account
import ../../src/questions { Summary }
import ./layout { Shell }

view QuestionsScreen() at "/" in Shell {
  live me = await Server.account.me()
  live listed = await Server.questions.list()

  <header>
    <hgroup>
      <h1>"Questions"</h1>
      <p>
        "Your forecast is scored for every day that it stands, so start early and keep it fresh."
      </p>
    </hgroup>
    if @me.is_moderator {
      <a class="button primary" href="/new"><Icon name={icons.plus}/>"Post a question"</a>
    }
  </header>
  if @listed.is_empty() { <p class="empty">"No questions are open right now."</p> }
  <ul class="questions">
    for question in @listed { <QuestionCard question={question}/> }
  </ul>
}

view QuestionCard(question: Summary) {
  <li class="card">
    <h2><a href="/questions/{question.id}">{question.wording.title}</a></h2>
    <small class="muted">
      "Expected by {locale.date(question.wording.expected_on)}"
      " · {question.forecaster_count.with_noun("forecaster", "forecasters")}"
    </small>
    <div class="row standing">
      if question.my_percent is some(percent) {
        <span>"You say " <strong>"{percent}%"</strong></span>
        <span class="gauge"><span style.width="{percent}%"></span></span>
      } else {
        <span class="badge warning">"Needs your forecast"</span>
      }
    </div>
  </li>
}
