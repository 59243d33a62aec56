// Finishing a season, and celebrating its winners.
import avatar { Avatar }
import calls
import icons { Icon }
import widgets/dialog
import ../../src/leaderboard { Standing }
import ../../src/season_results { SeasonPage }
import ../../src/seasons
import ./figures { Isolated, Points }

pub view FinishSeason(season: SeasonPage) {
  var is_open = false

  <button on.click={@is_open = true}>"Finish season"</button>
  if @is_open {
    <FinishDialog season={season} on.close={@is_open = false}/>
  }
}

view FinishDialog(season: SeasonPage, on.close) {
  live open = season.questions.filter(it => it.status is :open)
  live winners = ranked_first(season)
  live decision = calls.deciding_on(season.basis)

  <dialog.AlertDialog aria-label="Finish the season" on.close={on.close()}>
    <form
      on.submit={
        await Server.seasons.finish(@decision.seen)
        await on.close()
      }
    >
      <h2>"Finish " <Isolated text={season.name}/>"?"</h2>
      if not @open.is_empty() {
        <p>"It can't be finished while a question is open. Resolve or cancel these first:"</p>
        <ul class="still-open">
          for question in @open key question.counted.id {
            <li>
              <a href="/questions/{question.counted.id}"><Isolated text={question.title}/></a>
            </li>
          }
        </ul>
      } else {
        if @winners.is_empty() {
          <p>"Nobody is ranked, so nobody would win."</p>
        } else {
          <p>
            if @winners.size == 1 { "The winner would be:" } else { "The winners would be:" }
          </p>
          <WinnerList winners={@winners}/>
        }
        <p class="alert warning">
          "This is final. The season never reopens, and no later ruling changes its figures or its winners."
        </p>
      }
      <footer>
        <button type="button" on.click={on.close()}>"Not now"</button>
        if @open.is_empty() { <button class="primary">"Finish for good"</button> }
      </footer>
    </form>
  </dialog.AlertDialog>
}

pub view Celebration(season: SeasonPage) {
  admin = season.finished_by else return
  winners = ranked_first(season)

  <div class="celebration" class.has-winners={not winners.is_empty()}>
    if winners.is_empty() {
      <h2>"Nobody was ranked, so nobody won"</h2>
    } else {
      <span class="cup"><Icon name={icons.trophy}/></span>
      <h2>
        "Congratulations to our " if winners.size == 1 { "winner" } else { "winners" }
      </h2>
      <WinnerList winners={winners}/>
    }
    <small class="muted">"Finished by " <Isolated text={admin}/></small>
  </div>
}

view WinnerList(winners: List<Standing>) {
  <ul class="winners">
    for winner in winners {
      <li>
        <Avatar name={winner.name}/><strong><Isolated text={winner.name}/></strong>
        <Points hundredths={winner.points}/>
      </li>
    }
  </ul>
}

fn ranked_first(season: SeasonPage) -> List<Standing> {
  season.board.standings.filter(it => it.rank == 1)
}
