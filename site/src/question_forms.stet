// The forms in which a moderator words a question.
import editing { Draft }
import locale
import router
import text_search
import widgets/combobox
import widgets/dialog
import ../../share/direction { without_controls }
import ../../src/moderation
import ../../src/questions { Summary }
import ../../src/rows { Wording }
import ../../src/seasons { ListedSeason }
import ./figures { zone_text }
import ./layout { Field, Hinted, Shell }

view NewQuestionScreen() at "/new" in Shell {
  live zones = await Server.moderation.zones()
  live listed = await Server.seasons.list()
  var draft = Draft<Wording>.blank()

  <title>"Post a question"</title>
  <h1>"Post a question"</h1>
  <form
    class="card form-column"
    edits={edit @draft}
    key={1}
    on.submit={
      id = await Server.moderation.post(form)
      router.push("/questions/{id}")
    }
  >
    <WordingFields wording={edit @draft}/>
    <SeasonFields wording={edit @draft} listed={@listed}/>
    <ZoneField zones={@zones}/>
    <footer><button class="primary">"Post question"</button></footer>
  </form>
}

pub view RewordDialog(question: Summary, on.close) {
  live listed = Server.seasons.list()
  var draft = Draft.of(question.wording)

  <dialog.AlertDialog aria-label="Edit the question" on.close={on.close()}>
    <form
      edits={edit @draft}
      key={question.id}
      on.submit={
        await Server.moderation.reword(question.id, form)
        await on.close()
      }
    >
      <h2>"Edit the question"</h2>
      <WordingFields wording={edit @draft}/>
      if @listed is some(listed) { <SeasonFields wording={edit @draft} listed={listed}/> }
      <footer>
        <button type="button" on.click={on.close()}>"Not now"</button>
        <button class="primary">"Save question"</button>
      </footer>
    </form>
  </dialog.AlertDialog>
}

view WordingFields(edit wording: Draft<Wording>) {
  <Field
    label="Question"
    value={edit @wording.title}
    placeholder="Will the new office open by June?"
    required
  />
  <Hinted
    label="What counts as yes?"
    hint="Be exact. The wording is fixed as soon as someone forecasts."
  >
    <textarea value={edit @wording.details}></textarea>
  </Hinted>
  <Hinted
    label="Answer expected by"
    hint="This is a guide. Forecasting goes on until you record the outcome."
  >
    <input type="date" value={edit @wording.expected_on} required/>
  </Hinted>
}

view SeasonFields(edit wording: Draft<Wording>, listed: List<ListedSeason>) {
  <Hinted label="Season" hint="Its season and weight are fixed as soon as someone forecasts.">
    <select
      value={edit @wording.placement.season_id}
      on.change={@wording.placement.switch(@wording.placement.season_id.text() != "")}
    >
      <option value="">"No season"</option>
      // One that finishes while it's picked stays, or else its refusal would vanish with it.
      for season in listed
          if not season.is_finished or season.id == @wording.placement.season_id.text() {
        <option value={season.id}>{without_controls(season.name)}</option>
      }
    </select>
  </Hinted>
  if @wording.placement.is_on() {
    <Hinted label="Weight" hint="From 1 to 20. Its points count this many times in the season.">
      <input inputmode="numeric" value={edit @wording.placement.weight} required/>
    </Hinted>
  }
}

view ZoneField(zones: moderation.Zones) {
  var typed = ""
  var usual = zones.last_used else locale.zone_name() else "UTC"
  live options = zones.names.map(zone_option).filter(it => is_match(it.label, @typed))

  <Hinted label="Time zone" hint="Each day of this question ends at midnight here, for everyone.">
    <combobox.SearchableSelect
      name="zone"
      options={@options}
      initial={zone_option(@usual)}
      on.search={@typed = value}
      required
    />
  </Hinted>
}

// "GMT-5" finds "UTC−5" too.
fn is_match(label: Str, typed: Str) -> Bool {
  as_offset = typed.upper_ascii().replace("GMT", "UTC").replace("-", "−")
  text_search.contains(label, typed) or text_search.contains(label, as_offset)
}

fn zone_option(name: Text) -> combobox.Option {
  combobox.Option { value: name, label: zone_text(name) }
}
