// The buttons that a moderator has on a question's screen.
import ../../src/questions { QuestionPage }
import ./clarifications { ClarifyDialog }
import ./question_forms { RewordDialog }
import ./ruling_dialog { RulingDialog }

type Tool = rule | clarify | reword

pub view ModeratorTools(page: QuestionPage) {
  var tool: Tool? = none
  live question = page.summary

  <div class="row">
    if @question.status is :open {
      if @question.forecaster_count == 0 {
        <button class="ghost" on.click={@tool = :reword}>"Edit"</button>
      }
      <button class="ghost" on.click={@tool = :clarify}>"Clarify"</button>
      <button on.click={@tool = :rule}>"Record outcome"</button>
    } else {
      <button on.click={@tool = :rule}>"Correct ruling"</button>
    }
  </div>

  chosen = @tool else return

  match chosen {
    :rule => <RulingDialog page={page} on.close={@tool = none}/>
    :clarify => <ClarifyDialog question_id={@question.id} on.close={@tool = none}/>
    :reword => <RewordDialog question={@question} on.close={@tool = none}/>
  }
}
