// One question.
import locale
import ../../src/questions { Summary }
import ./layout { Shell }

view QuestionScreen(id: Text) at "/questions/{id}" in Shell {
  live page = await Server.questions.one(id)
  live question = @page.summary

  <title>{@question.wording.title}</title>
  <Heading question={@question}/>
}

view Heading(question: Summary) {
  <hgroup class="question-heading">
    <h1>{question.wording.title}</h1>
    <p>
      "Posted {locale.date(question.opened_on)}"
      " · Answer expected by {locale.date(question.wording.expected_on)}"
    </p>
  </hgroup>
  if not question.wording.details.is_blank() { <p class="prose">{question.wording.details}</p> }
}
