// The form in which someone enters or revises their probability.
import calls
import icons { Icon }
import widgets/toasts
import ../../share/points { Answer, Percent }
import ../../src/forecasts
import ../../src/questions { Summary }
import ../../src/rows { Note, Weight }
import ./figures { Points }
import ./layout { Hinted }

pub view ForecastForm(question: Summary) {
  live latest = Int(question.my_percent else 50)
  var began_at = @latest
  var typed: Int? = @latest
  live percent = if @typed is some(number) { Percent.of(number) } else { none }
  live decision = calls.deciding_on(question.wording)

  // A revision from another device shows here too, unless they've begun one of their own.
  task follow_latest {
    restart on @latest

    if @typed == @began_at { @typed = @latest }
    @began_at = @latest
  }

  fn save(reason: Note) {
    chosen = @percent else fail calls.invalid("Enter a whole number from 0 to 100.")
    await Server.forecasts.enter(question.id, @decision.seen, chosen, reason)
    toasts.show("Your forecast of {chosen}% is saved.", kind: :success)
  }

  // allow(unchecked-edit): saving only adds a forecast, and `follow_latest` keeps the form fresh.
  <form
    class="card"
    on.submit={
      await save(form)
      form.reset()
    }
  >
    <h2>"Your forecast"</h2>
    <div class="chance">
      <input inputmode="numeric" aria-label="Chance of yes" value={edit @typed} required/>
      <span>"% chance of yes"</span>
      if @percent is some(percent) { <span class="badge end">{in_words(percent)}</span> }
    </div>
    <input type="range" aria-label="Chance slider" min="0" max="100" value={edit @typed}/>
    <Stakes percent={@percent else 50} weight={question.wording.placement?.weight else 1}/>
    <Hinted label="Why? (optional)" hint="Everyone can read this once the question is resolved.">
      <textarea name="reason"></textarea>
    </Hinted>
    <div class="row">
      <button class="primary">"Save forecast"</button>
      <small class="muted">
        <Icon name={icons.lock}/>" Private until resolved, even from moderators"
      </small>
    </div>
  </form>
}

view Stakes(percent: Percent, weight: Weight) {
  <dl class="stakes">
    for answer in [Answer.no, Answer.yes] {
      daily = points.points_per_day(percent, answer)
      <div>
        <dt>"If it's {answer.name}"</dt>
        <dd><Points hundredths={daily}/>" points a day"</dd>
        if weight > 1 {
          <dd><Points hundredths={weight * daily}/>" season points a day"</dd>
        }
      </div>
    }
  </dl>
}

table in_words(percent: Percent) -> Str {
  0       => "Impossible"
  1..=19  => "Very unlikely"
  20..=44 => "Unlikely"
  45..=55 => "A toss-up"
  56..=80 => "Likely"
  81..=99 => "Very likely"
  else    => "Certain"
}
