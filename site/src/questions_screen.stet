// The first screen, which lists the questions.
import locale
import ../../src/questions
import ./layout { Layout }

view QuestionsScreen() at "/" in Layout {
  live listed = await Server.questions.list()

  <header>
    <h1>"Questions"</h1>
    <button on.click={Server.sign_out("/")}>"Sign out"</button>
  </header>
  <ul class="list">
    for question in @listed {
      <li>{question.wording.title} <small>{locale.date(question.wording.expected_on)}</small></li>
    }
  </ul>
}
