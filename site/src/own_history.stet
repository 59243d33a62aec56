// Someone's own forecasts on a question that hasn't been resolved.
import locale
import ../../src/forecasts { Entry }
import ../../src/questions { Summary }
import ./figures { zone_text }
import ./history_chart { HistoryChart }

pub view OwnHistory(question: Summary, entries: List<Entry>) {
  // While the question is open, its last day is today. A fast clock may have dated some later.
  live standing = entries.find_last_where(it => it.day <= question.last_day)

  <section class="card stack own-history">
    <h2>"Your history"</h2>
    if entries.is_empty() {
      <p class="empty">"You haven't forecast on this question."</p>
    } else {
      <HistoryChart question={question} name="You" history={entries}/>
    }
    <ol class="list history">
      for i in reverse 0..entries.size {
        entry = entries.get(i) else continue
        <EntryRow entry={entry}>
          if entries.get(i + 1)?.day == entry.day {
            <span class="badge">"Replaced that day"</span>
          } else if question.status is :open and @standing == i {
            <span class="badge primary">"Standing"</span>
          } else if question.status is :open and entry.day > question.last_day {
            <span class="badge">"Not standing yet"</span>
          }
        </EntryRow>
      }
    </ol>
    if question.status is :open {
      <small class="muted">
        "Your last forecast of each day is the one that counts, and it stands until you change it. "
        "Days end at midnight in {zone_text(question.zone)}. "
        <a href="/scoring">"How scoring works"</a>
      </small>
    }
  </section>
}

// `children` says what became of the forecast.
pub view EntryRow(entry: Entry, children: view()) {
  <li>
    <strong>"{entry.percent}%"</strong>
    <div>
      {locale.date(entry.day)}
      if not entry.reason.is_blank() { <small class="prose">{entry.reason}</small> }
    </div>
    children()
  </li>
}
