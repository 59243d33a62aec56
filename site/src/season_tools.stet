// The buttons and dialogs with which moderators look after seasons.
import editing { Draft }
import icons { Icon }
import router
import widgets/dialog
import ../../src/season_results { SeasonPage }
import ../../src/seasons { Naming }
import ./layout { Field }

pub view StartSeason() {
  var is_open = false

  <button class="ghost" on.click={@is_open = true}><Icon name={icons.plus}/>"New season"</button>
  if @is_open { <StartDialog on.close={@is_open = false}/> }
}

view StartDialog(on.close) {
  <dialog.AlertDialog aria-label="Start a season" on.close={on.close()}>
    <form
      on.submit={
        id = await Server.seasons.start(form)
        router.push("/leaderboard/seasons/{id}")
      }
    >
      <hgroup>
        <h2>"Start a season"</h2>
        <p>"You can then pick it when you post a question. A season is never removed."</p>
      </hgroup>
      <Field label="Name" name="name" required autocomplete="off"/>
      <footer>
        <button type="button" on.click={on.close()}>"Not now"</button>
        <button class="primary">"Start season"</button>
      </footer>
    </form>
  </dialog.AlertDialog>
}

pub view RenameSeason(season: SeasonPage) {
  var is_open = false

  <button class="ghost" on.click={@is_open = true}>"Rename"</button>
  if @is_open {
    <RenameDialog season={season} on.close={@is_open = false}/>
  }
}

view RenameDialog(season: SeasonPage, on.close) {
  var draft = Draft.of(Naming { name: season.name })

  <dialog.AlertDialog aria-label="Rename the season" on.close={on.close()}>
    <form
      edits={edit @draft}
      key={season.id}
      on.submit={
        await Server.seasons.rename(season.id, form)
        await on.close()
      }
    >
      <h2>"Rename the season"</h2>
      <Field label="Name" value={edit @draft.name} required autocomplete="off"/>
      <footer>
        <button type="button" on.click={on.close()}>"Not now"</button>
        <button class="primary">"Save name"</button>
      </footer>
    </form>
  </dialog.AlertDialog>
}
