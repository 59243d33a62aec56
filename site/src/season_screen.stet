// One season's standings and questions.
import fields
import locale
import extra/data_table
import ../../share/direction { isolated, without_controls }
import ../../src/account { Me }
import ../../src/leaderboard { Standing }
import ../../src/rows { Status }
import ../../src/season_results { SeasonPage, SeasonQuestion, Showing }
import ../../src/seasons
import ./figures { Isolated, Points, answer_text, no_figure, percent_text }
import ./layout { Shell }
import ./leaderboard_screen { Board, SeasonMenu }
import ./season_finish { Celebration, FinishSeason }
import ./season_tools { RenameSeason, StartSeason }

// `person` is the id of the forecaster whose points are broken down.
view SeasonScreen(id: Text, edit person: Text? = none) at "/leaderboard/seasons/{id}" in Shell {
  live me = await Server.account.me()
  live season = await Server.season_results.one(id, @person)
  live listed = await Server.seasons.list()
  live is_running = @season.finished_by is none

  <title>"{isolated(@season.name)} · Leaderboard"</title>
  <header>
    <hgroup>
      <h1><Isolated text={@season.name}/></h1>
      <p>
        if @is_running {
          <span class="badge success">"Running"</span>
        } else {
          <span class="badge">"Finished"</span>
        }
        " Each question's points, times its weight. "
        <a href="/scoring">"How scoring works"</a>
      </p>
    </hgroup>
    <div class="row">
      <SeasonMenu listed={@listed} shown_id={id}/>
      if @me.is_moderator { <StartSeason/> }
      if @me.is_moderator and @is_running { <RenameSeason season={@season}/> }
      if @me.is_admin and @is_running { <FinishSeason season={@season}/> }
    </div>
  </header>
  <Celebration season={@season}/>
  if @is_running or not @season.board.standings.is_empty() {
    <Board board={@season.board} my_id={@me.id}/>
  }
  <Breakdown season={@season} me={@me} person={edit @person}/>
}

view Breakdown(season: SeasonPage, me: Me, edit person: Text?) {
  live others = season.board.standings.filter(it => it.person_id != me.id)

  // These two differ until the server has answered, so the total says whose it is.
  live chosen_id: Text = @others.first_where(it => it.person_id == @person)?.person_id else me.id
  live shown: Standing? = @others.first_where(it => it.person_id == season.person_id)

  <section class="card stack season-questions">
    <header class="row">
      <h2>"Questions"</h2>
      <label class="end">
        "Whose points"
        <select value={@chosen_id} on.change={@person = value}>
          <option value={me.id}>{without_controls(me.name)}</option>
          for other in @others {
            <option value={other.person_id}>{without_controls(other.name)}</option>
          }
        </select>
      </label>
    </header>
    <QuestionTable questions={season.questions} is_loading={@chosen_id != season.person_id}/>
    <p class="season-total" role="status">
      if @shown is some(other) {
        <Isolated text={other.name}/>"'s season total "
      } else {
        "Your season total "
      }
      <SeasonPoints hundredths={season.total}/>
    </p>
    if season.questions.any(it => it.showing is :hidden) {
      <p class="muted">
        "Other people's forecasts are hidden while a question is open or canceled. "
        if season.questions.any(has_hidden_score) {
          <span class="hidden-points">
            "So are their days and points on one that was canceled after the season finished, "
            "though the total still includes those points."
          </span>
        }
      </p>
    }
  </section>
}

fn has_hidden_score(question: SeasonQuestion) -> Bool {
  question.showing is :hidden and question.status is :resolved(_)
}

view SeasonPoints(hundredths: Int?) {
  if hundredths is some(earned) { <Points hundredths={earned}/> } else { {no_figure} }
}

// What each column sorts by. A cell that says more than that is drawn from the question itself.
data Row {
  id: Text,
  title: Text,
  status: Text,
  weight: Int,
  percent: Int? = none,
  days: Int? = none,
  points: Int? = none,
}

Row is fields.Fields

fn row_for(question: SeasonQuestion) -> Row {
  row = Row {
    id: question.counted.id,
    title: question.title,
    status: status_text(question.status),
    weight: question.counted.weight,
  }

  match question.showing {
    :hidden | :no_forecast => row
    :not_scored(percent) => Row { ..row, percent }
    :scored(percent, days, points) => Row { ..row, percent, days, points }
  }
}

fn status_text(status: Status) -> Text {
  match status {
    :open => "Open"
    :canceled => "Canceled"
    :resolved(outcome) => "{answer_text(outcome.answer)}, known on {locale.date(outcome.known_on)}"
  }
}

view QuestionTable(questions: List<SeasonQuestion>, is_loading: Bool) {
  live columns = [
    data_table.column("title", "Question", cell_class: "wrap"),
    data_table.column("status", "Status", cell_class: "wrap"),
    data_table.column("weight", "Weight"),
    data_table.column("percent", "Forecast"),
    data_table.column("days", "Days"),
    data_table.column("points", "Points", cell_class: "card-top"),
  ]
  live table =
    data_table.table(questions.map(row_for), row => row.id, @columns, is_loading: is_loading)
  live by_id = Map.of(questions, it => (it.counted.id, it))

  <data_table.Table
    table={@table}
    label="The season's questions"
    empty="This season has no questions."
  >
    view cell(row, field) {
      question = @by_id.get(row.id) else return
      match field {
        "title" => <a href="/questions/{row.id}"><Isolated text={row.title}/></a>
        "status" => if question.is_ruled_on_since {
          <span>
            <span class="badge warning">"Ruled on since"</span>" Counted as: {row.status}"
          </span>
        } else {
          {row.status}
        }
        "percent" => <ShownForecast showing={question.showing}/>
        "days" | "points" if has_hidden_score(question) => <Hidden/>
        "days" if row.days is none => "{no_figure}"
        "points" => <SeasonPoints hundredths={row.points}/>
        else => "{@table.cell_text(row, field)}"
      }
    }
  </data_table.Table>
  if @table.page_count > 1 { <data_table.Footer table={@table}/> }
}

view ShownForecast(showing: Showing) {
  match showing {
    :hidden => <Hidden/>
    :no_forecast => "{no_figure}"
    :not_scored(latest) => <span>
      "{percent_text(latest)} " <span class="badge">"Not scored"</span>
    </span>
    :scored(last_counted, _, _) => "{percent_text(last_counted)}"
  }
}

view Hidden() { <span class="muted">"Hidden"</span> }
