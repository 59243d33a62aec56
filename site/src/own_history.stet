// Someone's own forecasts on a question that hasn't been resolved.
import locale
import ../../src/forecasts { Entry }
import ../../src/questions { Summary }
import ./figures { zone_text }
import ./history_chart { HistoryChart }

pub view OwnHistory(question: Summary, entries: List<Entry>) {
  <section class="card stack own-history">
    <h2>"Your history"</h2>
    if entries.is_empty() {
      <p class="empty">"You haven't forecast on this question."</p>
    } else {
      <HistoryChart question={question} name="You" history={entries}/>
    }
    <ol class="list history">
      for i in reverse 0..entries.size {
        entry = entries.get(i) else continue
        <EntryRow entry={entry}>
          match entries.get(i + 1) {
            some(next) => if next.day == entry.day {
              <span class="badge">"Replaced that day"</span>
            }
            none => if question.status is :open { <span class="badge primary">"Standing"</span> }
          }
        </EntryRow>
      }
    </ol>
    if question.status is :open {
      <small class="muted">
        "Your last forecast of each day is the one that counts, and it stands until you change it. "
        "Days end at midnight in {zone_text(question.zone)}. "
        <a href="/scoring">"How scoring works"</a>
      </small>
    }
  </section>
}

// `children` says what became of the forecast.
pub view EntryRow(entry: Entry, children: view()) {
  <li>
    <strong>"{entry.percent}%"</strong>
    <div>
      {locale.date(entry.day)}
      if not entry.reason.is_blank() { <small class="prose">{entry.reason}</small> }
    </div>
    children()
  </li>
}
