// The dialog in which a moderator resolves a question, cancels it, or corrects a ruling.
import calls
import time { Date }
import widgets/dialog
import ../../share/points { Answer }
import ../../src/moderation { Basis }
import ../../src/questions { QuestionPage }
import ../../src/rows { Note, Outcome }
import ./figures { Isolated, zone_text }
import ./layout { Hinted }

table Choice | label: Str                              | answer: Answer? {
  yes        | "Yes, it happened"                      | Answer.yes
  no         | "No, it didn't"                         | Answer.no
  cancel     | "Cancel the question, and score nobody" | none
}

pub view RulingDialog(page: QuestionPage, on.close) {
  var is_canceling = false
  live question = page.summary
  live is_first = page.rulings.is_empty()
  live title = if @is_first { "Record the outcome" } else { "Correct the ruling" }
  live decision = calls.deciding_on(Basis {
    id: @question.id,
    wording: @question.wording,
    clarification_count: page.clarifications.size,
    ruling_count: page.rulings.size,
  })

  fn save(choice: Choice, known_on: Date?, note: Note) {
    await Server.moderation.rule(@decision.seen, outcome_of(choice, known_on), note)
    await on.close()
  }

  <dialog.AlertDialog aria-label={@title} on.close={on.close()}>
    <form on.submit={await save(form)}>
      <hgroup><h2>{@title}</h2><p><Isolated text={@question.wording.title}/></p></hgroup>
      <fieldset>
        <legend>"What happened?"</legend>
        for choice in Choice.all {
          <label>
            <input
              type="radio"
              name="choice"
              value={choice.name}
              required
              on.change={@is_canceling = choice is :cancel}
            />
            {choice.label}
          </label>
        }
      </fieldset>
      <fieldset name="known_on">
        if not @is_canceling {
          <Hinted
            label="Day it became known"
            hint="Give the date in {zone_text(@question.zone)}. Forecasts entered on or after this day won't count."
          >
            <input type="date" name="known_on" required/>
          </Hinted>
        }
      </fieldset>
      <Hinted label="Note" hint="Everyone sees this, with your name.">
        <textarea name="note"></textarea>
      </Hinted>
      if @is_first {
        <p class="alert warning">
          if @is_canceling {
            "This ends forecasting for good."
          } else {
            "This ends forecasting for good, and shows everyone's forecasts."
          }
        </p>
      } else if @question.status is :canceled and not @is_canceling {
        <p class="alert warning">"This shows everyone's forecasts."</p>
      }
      <footer>
        <button type="button" on.click={on.close()}>"Not now"</button>
        <button class="primary">"Save ruling"</button>
      </footer>
    </form>
  </dialog.AlertDialog>
}

fn outcome_of(choice: Choice, day: Date?) -> Outcome? {
  answer = try choice.answer
  known_on = day else fail calls.invalid("Say when it became known.", field: "known_on")
  Outcome { answer, known_on }
}
