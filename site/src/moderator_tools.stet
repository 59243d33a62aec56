// The buttons that a moderator has on a question's screen.
import ../../src/questions { QuestionPage }
import ./ruling_dialog { RulingDialog }

pub view ModeratorTools(page: QuestionPage) {
  var is_ruling = false

  <div class="row">
    <button on.click={@is_ruling = true}>
      if page.summary.status is :open { "Record outcome" } else { "Correct ruling" }
    </button>
  </div>
  if @is_ruling {
    <RulingDialog page={page} on.close={@is_ruling = false}/>
  }
}
