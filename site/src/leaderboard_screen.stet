// The standings, and everyone's confidence against their results.
import avatar { Avatar }
import fields
import icons { Icon }
import router
import extra/data_table
import widgets/menus { Menu, MenuLink }
import ../../src/account
import ../../src/calibration { Verdict }
import ../../src/leaderboard { Leaderboard, Standing }
import ../../src/season_results
import ../../src/seasons { ListedSeason }
import ./confidence_charts { BandChart, PeopleChart }
import ./figures {
  Isolated, VerdictBadge, Points, Rank, error_text, luck_explanation, percent_text,
  uneven_explanation,
}
import ./layout { Shell }
import ./season_tools { StartSeason }

// This moves on to a lasting address, so that a ruling can't switch the season under a reader.
view LeaderboardScreen() at "/leaderboard" in Shell {
  live season_id = await Server.season_results.latest_ranked()

  task open {
    if @season_id is some(id) {
      router.replace("/leaderboard/seasons/{id}")
    } else {
      router.replace("/leaderboard/all-time")
    }
  }

  <title>"Leaderboard"</title>
}

view AllTimeScreen() at "/leaderboard/all-time" in Shell {
  live me = await Server.account.me()
  live board = await Server.leaderboard.current()
  live listed = await Server.seasons.list()

  <title>"All time · Leaderboard"</title>
  <header>
    <hgroup>
      <h1>"All time"</h1>
      <p>
        "Points from every scored day of every resolved question. "
        <a href="/scoring">"How scoring works"</a>
      </p>
    </hgroup>
    <div class="row">
      <SeasonMenu listed={@listed} shown_id={none}/>
      if @me.is_moderator { <StartSeason/> }
    </div>
  </header>
  <Board board={@board} my_id={@me.id}/>
}

pub view SeasonMenu(listed: List<ListedSeason>, shown_id: Text?) {
  <Menu popup_class="season-menu">
    view label() { "Seasons" <Icon name={icons.chevron_down}/> }
    <MenuLink href="/leaderboard/all-time" aria-current={if shown_id is none { "page" }}>
      "All time"
    </MenuLink>
    for season in listed {
      <MenuLink
        href="/leaderboard/seasons/{season.id}"
        aria-current={if shown_id == season.id { "page" }}
      >
        <Isolated text={season.name}/>
      </MenuLink>
    }
  </Menu>
}

pub view Board(board: Leaderboard, my_id: Text) {
  if board.standings.is_empty() {
    <p class="empty">"Nobody has been scored yet. Come back when a question is resolved."</p>
  } else {
    <StandingsTable standings={board.standings} my_id={my_id}/>
    <p class="muted">{luck_explanation}</p>
    if board.standings.any(it => it.verdict is :uneven) {
      <p class="muted">{uneven_explanation}</p>
    }
    <div class="columns">
      <section class="card stack">
        <hgroup>
          <h2>"Whose confidence was justified?"</h2>
          <p>"Those in the stripe were right about as often as they said."</p>
        </hgroup>
        <PeopleChart standings={board.standings} my_id={my_id}/>
      </section>
      <section class="card stack">
        <hgroup>
          <h2>"All of us together"</h2>
          <p>"Forecasts grouped by confidence. A larger dot has more days."</p>
        </hgroup>
        <BandChart bands={board.bands}/>
      </section>
    </div>
  }
}

data Row {
  id: Text,
  rank: Int?,
  name: Text,
  points: Int,
  error: Int?,
  questions: Int,
  days: Int,
  sure: Int?,
  right: Int?,
  verdict: Verdict,
}

Row is fields.Fields

fn row_for(standing: Standing) -> Row {
  Row {
    id: standing.person_id,
    rank: standing.rank,
    name: standing.name,
    points: standing.points,
    error: standing.score.average_error(),
    questions: standing.question_count,
    days: standing.score.days,
    sure: standing.calibration?.confidence,
    right: standing.calibration?.right,
    verdict: standing.verdict,
  }
}

view StandingsTable(standings: List<Standing>, my_id: Text) {
  live columns = [
    data_table.column("name", "Forecaster"),
    data_table.column("points", "Points", cell_class: "card-top"),
    data_table.column("error", "Avg. error", cell_class: "wide-only"),
    data_table.column("questions", "Questions", cell_class: "wide-only"),
    data_table.column("days", "Days", cell_class: "wide-only"),
    data_table.column("sure", "How sure", cell_class: "sure"),
    data_table.column("right", "How often right", cell_class: "right"),
    data_table.column("verdict", "Confidence", cell_class: "verdict"),
  ]
  live table = data_table.table(standings.map(row_for), row => row.id, @columns)

  <data_table.Table table={@table} label="Standings" class="standings">
    view cell(row, field) {
      match field {
        "name" => <a class="person" class.picked={row.id == my_id} href="/forecasters/{row.id}">
          <Rank rank={row.rank}/>
          <Avatar name={row.name}/>
          <span class="name"><Isolated text={row.name}/></span>
        </a>
        "points" => <Points hundredths={row.points}/>
        "error" => "{error_text(row.error)}"
        "sure" => "{percent_text(row.sure)}"
        "right" => "{percent_text(row.right)}"
        "verdict" => <VerdictBadge verdict={row.verdict}/>
        else => "{@table.cell_text(row, field)}"
      }
    }
  </data_table.Table>
  if @table.page_count > 1 { <data_table.Footer table={@table}/> }
}
