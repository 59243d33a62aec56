// Everyone's scores on a resolved question, and the history of whoever is picked.
import avatar { Avatar }
import fields
import extra/data_table
import ../../src/forecasts { Entry }
import ../../src/questions { Summary }
import ../../src/results { PersonResult, ScoredEntry }
import ../../src/rows { Outcome }
import ./figures { Isolated, Points, Rank, days_text, error_text, percent_text }
import ./history_chart { HistoryChart }
import ./own_history { EntryRow }

pub view QuestionResults(
  question: Summary,
  outcome: Outcome,
  results: List<PersonResult>,
  picked_id: Text,
  on.pick: Text,
) {
  live picked: PersonResult? =
    results.first_where(it => it.person_id == picked_id) else results.first()

  if @picked is some(picked) {
    <div class="card stack">
      <h2>"How the forecasts moved"</h2>
      <HistoryChart
        question={question}
        name={picked.name}
        history={entries_of(picked)}
        everyone={results.map(entries_of)}
      />
    </div>
    <div class="columns">
      <section class="card wide stack">
        <hgroup><h2>"Scores"</h2><p>"Pick a name to see their line and their reasons."</p></hgroup>
        <ScoreTable results={results} picked_id={picked.person_id} on.pick={on.pick(value)}/>
      </section>
      <History person={picked} outcome={outcome}/>
    </div>
  } else {
    <p class="empty">"Nobody forecast on this question."</p>
  }
}

fn entries_of(person: PersonResult) -> List<Entry> { person.history.map(it => it.entry) }

data Row { id: Text, rank: Int?, name: Text, last: Int?, days: Int, error: Int?, points: Int }

Row is fields.Fields

fn row_for(person: PersonResult) -> Row {
  Row {
    id: person.person_id,
    rank: person.rank,
    name: person.name,
    last: person.history.last_where(it => it.score.days > 0)?.entry.percent,
    days: person.score.days,
    error: person.score.average_error(),
    points: person.score.points(),
  }
}

view ScoreTable(results: List<PersonResult>, picked_id: Text, on.pick: Text) {
  live columns = [
    data_table.column("name", "Forecaster"),
    data_table.column("points", "Points", cell_class: "card-top"),
    data_table.column("error", "Avg. error"),
    data_table.column("days", "Days"),
    data_table.column("last", "Last counted"),
  ]
  live table = data_table.table(results.map(row_for), row => row.id, @columns)

  <data_table.Table table={@table} label="Scores">
    view cell(row, field) {
      match field {
        "name" => <button
          class="plain person"
          aria-pressed={row.id == picked_id}
          aria-label="Show {row.name}'s history"
          on.click={on.pick(row.id)}
        >
          <Rank rank={row.rank}/>
          <Avatar name={row.name}/>
          <span class="name"><Isolated text={row.name}/></span>
        </button>
        "points" => <Points hundredths={row.points}/>
        "error" => "{error_text(row.error)}"
        "last" => "{percent_text(row.last)}"
        else => "{@table.cell_text(row, field)}"
      }
    }
  </data_table.Table>
  if @table.page_count > 1 { <data_table.Footer table={@table}/> }
}

view History(person: PersonResult, outcome: Outcome) {
  <section class="card stack">
    <h2><Isolated text={person.name}/>"'s history"</h2>
    <ol class="list history">
      for i, scored in person.history.reversed() key i {
        <EntryRow entry={scored.entry}><Earnings scored={scored} outcome={outcome}/></EntryRow>
      }
    </ol>
  </section>
}

view Earnings(scored: ScoredEntry, outcome: Outcome) {
  if scored.score.days > 0 {
    <span class="earnings">
      <Points hundredths={scored.score.points()}/>
      <small class="muted">" in {days_text(scored.score.days)}"</small>
    </span>
  } else if scored.entry.day >= outcome.known_on {
    <span class="badge">"Too late to count"</span>
  } else {
    <span class="badge">"Replaced that day"</span>
  }
}
