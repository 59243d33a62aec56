// What the moderators have decided about a question.
import locale
import ../../src/questions { ShownRuling }
import ../../src/rows { Outcome }
import ./figures { Isolated, answer_text }

// Shows the ruling that's in force, and under it those that it corrects.
pub view Rulings(rulings: List<ShownRuling>) {
  latest = rulings.last() else return

  <div class="rulings">
    <OutcomeBadge outcome={latest.outcome}/>
    <ol>
      for i, ruling in rulings.reversed() key i {
        <li class.corrected={i > 0}>
          <strong>{describe(ruling.outcome)}</strong>
          if not ruling.note.is_blank() { <p class="prose">{ruling.note}</p> }
          <small class="muted">
            "Recorded by " <Isolated text={ruling.moderator}/> " on {locale.date(ruling.made_on)}"
          </small>
        </li>
      }
    </ol>
  </div>
}

pub view OutcomeBadge(outcome: Outcome?) {
  if outcome is some(known) {
    <span class="outcome outcome-{known.answer.name}">{answer_text(known.answer)}</span>
  } else {
    <span class="outcome">"Canceled"</span>
  }
}

fn describe(outcome: Outcome?) -> Text {
  known = outcome else return "Nobody is scored on this question"
  "Known to be {known.answer.name} on {locale.date(known.known_on)}"
}
