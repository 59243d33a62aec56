// What moderators have added to a question since it was posted.
import locale
import widgets/dialog
import ../../src/moderation
import ../../src/questions { ShownClarification }
import ./figures { Isolated }
import ./layout { Hinted }

pub view Clarifications(clarifications: List<ShownClarification>) {
  for i, clarification in clarifications key i {
    <aside class="clarification">
      <small class="muted">
        "Clarified by " <Isolated text={clarification.moderator}/>
        " on {locale.date(clarification.made_on)}"
      </small>
      <p class="prose">{clarification.text}</p>
    </aside>
  }
}

pub view ClarifyDialog(question_id: Text, on.close) {
  <dialog.AlertDialog aria-label="Add a clarification" on.close={on.close()}>
    <form
      key={question_id}
      on.submit={
        await Server.moderation.clarify(question_id, form)
        await on.close()
      }
    >
      <h2>"Add a clarification"</h2>
      <Hinted
        label="Clarification"
        hint="It's shown under the question, and can't be changed later."
      >
        <textarea name="text" required></textarea>
      </Hinted>
      <footer>
        <button type="button" on.click={on.close()}>"Not now"</button>
        <button class="primary">"Add clarification"</button>
      </footer>
    </form>
  </dialog.AlertDialog>
}
