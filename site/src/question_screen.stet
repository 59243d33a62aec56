// One question.
import locale
import ../../share/direction { isolated }
import ../../src/account
import ../../src/forecasts
import ../../src/questions { Summary }
import ../../src/results
import ./clarifications { Clarifications }
import ./figures { Isolated }
import ./forecast_form { ForecastForm }
import ./layout { Shell }
import ./moderator_tools { ModeratorTools }
import ./own_history { OwnHistory }
import ./question_cards { SeasonTag }
import ./question_results { QuestionResults }
import ./rulings { Rulings }

// `person` is the id of the forecaster whose history is shown, once the question is resolved.
view QuestionScreen(id: Text, edit person: Text? = none) at "/questions/{id}" in Shell {
  live me = await Server.account.me()
  live page = await Server.questions.one(id)
  live mine = await Server.forecasts.mine(id)
  live everyone = await Server.results.of_question(id)
  live question = @page.summary

  <title>{isolated(@question.wording.title)}</title>
  <header>
    <Heading question={@question}/>
    if @me.is_moderator { <ModeratorTools key={id} page={@page}/> }
  </header>
  if not @question.wording.details.is_blank() { <p class="prose">{@question.wording.details}</p> }
  <Clarifications clarifications={@page.clarifications}/>
  <Rulings rulings={@page.rulings}/>
  if @question.status is :resolved(outcome) {
    <QuestionResults
      question={@question}
      outcome={outcome}
      results={@everyone}
      picked_id={@person else @me.id}
      on.pick={@person = value}
    />
  } else {
    <div class="columns">
      if @question.status is :open { <ForecastForm key={id} question={@question}/> }
      <OwnHistory question={@question} entries={@mine}/>
    </div>
  }
}

view Heading(question: Summary) {
  <hgroup>
    <h1><Isolated text={question.wording.title}/></h1>
    <p>
      "Posted {locale.date(question.opened_on)}"
      " · Answer expected by {locale.date(question.wording.expected_on)}"
      " · {question.forecaster_count.with_noun("forecaster", "forecasters")}"
    </p>
    <SeasonTag question={question} is_linked/>
  </hgroup>
}
