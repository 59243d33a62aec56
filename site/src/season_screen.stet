// One season's standings and questions.
import fields
import locale
import extra/data_table
import ../../src/account
import ../../src/season_results { SeasonQuestion }
import ../../src/seasons
import ./figures { Points, answer_text, no_figure }
import ./layout { Shell }
import ./leaderboard_screen { Board, SeasonMenu }
import ./season_finish { Celebration, FinishSeason }
import ./season_tools { RenameSeason, StartSeason }

view SeasonScreen(id: Text) at "/leaderboard/seasons/{id}" in Shell {
  live me = await Server.account.me()
  live season = await Server.season_results.one(id)
  live listed = await Server.seasons.list()
  live is_running = @season.finished_by is none

  <title>"{@season.name} · Leaderboard"</title>
  <header>
    <hgroup>
      <h1>{@season.name}</h1>
      <p>
        if @is_running {
          <span class="badge success">"Running"</span>
        } else {
          <span class="badge">"Finished"</span>
        }
        " Each question's points, times its weight. "
        <a href="/scoring">"How scoring works"</a>
      </p>
    </hgroup>
    <div class="row">
      <SeasonMenu listed={@listed} shown_id={id}/>
      if @me.is_moderator { <StartSeason/> }
      if @me.is_moderator and @is_running { <RenameSeason season={@season}/> }
      if @me.is_admin and @is_running { <FinishSeason season={@season}/> }
    </div>
  </header>
  <Celebration season={@season}/>
  if @is_running or not @season.board.standings.is_empty() {
    <Board board={@season.board} my_id={@me.id}/>
  }
  <section class="card stack season-questions">
    <h2>"Questions"</h2>
    <QuestionTable questions={@season.questions}/>
  </section>
}

data Row { id: Text, title: Text, weight: Int, status: Text, is_ruled_on_since: Bool, points: Int? }

Row is fields.Fields

fn row_for(question: SeasonQuestion) -> Row {
  Row {
    id: question.counted.id,
    title: question.title,
    weight: question.counted.weight,
    status: status_text(question),
    is_ruled_on_since: question.is_ruled_on_since,
    points: question.my_points,
  }
}

fn status_text(question: SeasonQuestion) -> Text {
  if question.counted.ruling_count == 0 { return "Open" }
  outcome = question.counted.outcome else return "Canceled"
  "{answer_text(outcome.answer)}, known on {locale.date(outcome.known_on)}"
}

view QuestionTable(questions: List<SeasonQuestion>) {
  live columns = [
    data_table.column("title", "Question", cell_class: "wrap"),
    data_table.column("status", "Status", cell_class: "wrap"),
    data_table.column("weight", "Weight"),
    data_table.column("points", "Your points"),
  ]
  live table = data_table.table(questions.map(row_for), row => row.id, @columns)

  <data_table.Table
    table={@table}
    label="The season's questions"
    empty="This season has no questions."
  >
    view cell(row, field) {
      match field {
        "title" => <a href="/questions/{row.id}">{row.title}</a>
        "status" => if row.is_ruled_on_since {
          <span>
            <span class="badge warning">"Ruled on since"</span>" Counted as: {row.status}"
          </span>
        } else {
          {row.status}
        }
        "points" => if row.points is some(points) {
          <Points hundredths={points}/>
        } else {
          {no_figure}
        }
        else => "{@table.cell_text(row, field)}"
      }
    }
  </data_table.Table>
  if @table.page_count > 1 { <data_table.Footer table={@table}/> }
}
