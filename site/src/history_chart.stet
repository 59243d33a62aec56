// How forecasts moved from day to day.
import locale
import time
import ../../src/forecasts { Entry }
import ../../src/questions { Summary }
import ./figures { Isolated }
import ./plot { Plot, Tick }
import ./timeline

// `history` is the line that stands out. `everyone` includes it, unless that's empty.
pub view HistoryChart(
  question: Summary,
  name: Str,
  history: List<Entry>,
  everyone: List<List<Entry>> = [],
) {
  live days = max(1, time.days_between(question.opened_on, question.last_day) + 1)
  live steps = timeline.steps_of(history, question.opened_on, question.last_day)
  live lines =
    everyone.map(other => timeline.steps_of(other, question.opened_on, question.last_day))

  <figure>
    <Plot label="The chance of yes on each day" ticks={ticks(question, @days)}>
      if question.status is :resolved(outcome) {
        known = time.days_between(question.opened_on, outcome.known_on)
        <div class="unscored" style.left="{across(known, @days)}%">
          <span>"Known: {outcome.answer.name}"</span>
        </div>
      }
      <svg viewBox="0 0 {@days} 100" preserveAspectRatio="none">
        for i, line in @lines key i {
          <polyline class="anyone" points={timeline.corners(line, @days)}/>
        }
        if @lines.size > 1 {
          <polyline class="average" points={timeline.corners(timeline.average(@lines), @days)}/>
        }
        <polyline class="picked" points={timeline.corners(@steps, @days)}/>
      </svg>
      for step in @steps {
        <span
          class="revision"
          style.left="{across(step.day, @days)}%"
          style.bottom="{step.percent}%"
          data-tip="{step.percent}% on {day_text(question, step.day)}"
        ></span>
      }
    </Plot>
    if @lines.size > 1 {
      <figcaption class="row">
        <span class="picked"><Isolated text={name}/></span>
        <span class="average">"Everyone's average"</span>
        <span class="anyone">"Others"</span>
      </figcaption>
    }
  </figure>
}

fn across(day: Int, days: Int) -> F64 { F64(100 * day) / F64(days) }

fn day_text(question: Summary, day: Int) -> Text {
  locale.date(
    question.opened_on.plus_days(day) else panic("it's one of the question's days"),
    :month_and_day,
  )
}

fn ticks(question: Summary, days: Int) -> List<Tick> {
  gap = days.ceil_div(5)
  List.filled_by(days.ceil_div(gap), i => Tick {
    at: across(i * gap, days),
    label: day_text(question, i * gap),
  })
}
