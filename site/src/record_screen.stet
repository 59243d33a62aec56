// One person's record on the questions that have been resolved.
import fields
import extra/data_table
import ../../share/direction { isolated }
import ../../share/points { Answer }
import ../../src/leaderboard { Standing }
import ../../src/season_results
import ../../src/track_record { ScoredQuestion }
import ./confidence_charts { BandChart }
import ./figures {
  Isolated, VerdictBadge, Points, answer_text, days_text, error_text, luck_explanation,
  uneven_explanation,
}
import ./layout { Shell }
import ./season_places { SeasonPlaces }

view RecordScreen(id: Text) at "/forecasters/{id}" in Shell {
  live record = await Server.track_record.of_person(id)
  live board = await Server.leaderboard.current()
  live places = await Server.season_results.of_person(id)

  <title>{isolated(@record.name)}</title>
  <h1><Isolated text={@record.name}/></h1>
  if not @places.is_empty() {
    <SeasonPlaces places={@places} person_id={id}/>
    <h2>"All time"</h2>
  }
  if @board.standings.first_where(it => it.person_id == id) is some(standing) {
    <Totals standing={standing} ranked_count={@board.standings.size}/>
    if standing.verdict is :could_be_luck { <p class="muted">{luck_explanation}</p> }
    if standing.verdict is :uneven { <p class="muted">{uneven_explanation}</p> }
    <div class="columns">
      <section class="card stack">
        <h2>"Scored questions"</h2>
        <QuestionTable questions={@record.questions} person_id={id}/>
      </section>
      <section class="card stack">
        <hgroup>
          <h2>"Confidence against results"</h2>
          <p>"A dot in the stripe was justified."</p>
        </hgroup>
        <BandChart bands={@record.bands}/>
      </section>
    </div>
  } else {
    <p class="empty">
      "Nothing has been scored yet. Forecasts show up here once their questions are resolved."
    </p>
  }
}

view Totals(standing: Standing, ranked_count: Int) {
  <dl class="stats">
    if standing.rank is some(rank) {
      <div><dt>"Rank"</dt><dd>"{rank}"</dd><dd>"of {ranked_count}"</dd></div>
    }
    <div>
      <dt>"Points"</dt>
      <dd><Points hundredths={standing.points}/></dd>
      <dd>"in {days_text(standing.score.days)}"</dd>
    </div>
    <div>
      <dt>"Average error"</dt>
      <dd>{error_text(standing.score.average_error())}</dd>
      <dd>"Saying 50% gets 0.250"</dd>
    </div>
    if standing.calibration is some(calibration) {
      <div>
        <dt>"Sure / right"</dt>
        <dd>"{calibration.confidence}% / {calibration.right}%"</dd>
        <dd><VerdictBadge verdict={standing.verdict}/></dd>
      </div>
    }
  </dl>
}

data Row { id: Text, title: Text, answer: Answer, days: Int, points: Int }

Row is fields.Fields

fn row_for(question: ScoredQuestion) -> Row {
  Row {
    id: question.id,
    title: question.title,
    answer: question.outcome.answer,
    days: question.score.days,
    points: question.score.points(),
  }
}

view QuestionTable(questions: List<ScoredQuestion>, person_id: Text) {
  live columns = [
    data_table.column("title", "Question", cell_class: "wrap"),
    data_table.column("answer", "Outcome"),
    data_table.column("days", "Days"),
    data_table.column("points", "Points"),
  ]
  live table = data_table.table(questions.map(row_for), row => row.id, @columns)

  <data_table.Table table={@table} label="Scored questions">
    view cell(row, field) {
      match field {
        "title" => <a href="/questions/{row.id}?person={person_id}"><Isolated text={row.title}/></a>
        "answer" => "{answer_text(row.answer)}"
        "points" => <Points hundredths={row.points}/>
        else => "{@table.cell_text(row, field)}"
      }
    }
  </data_table.Table>
  if @table.page_count > 1 { <data_table.Footer table={@table}/> }
}
