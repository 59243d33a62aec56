// Charts of how sure people were, across, against how often they were right, up.
import avatar { Avatar }
import ../../share/direction { isolated }
import ../../src/calibration { Band, Calibration }
import ../../src/leaderboard { Standing }
import ./figures { days_text }
import ./plot { Plot, Tick }

// Has a mark for each person.
pub view PeopleChart(standings: List<Standing>, my_id: Text) {
  <Frame label="Each person's confidence against their results">
    for standing in standings {
      calibration = standing.calibration else continue
      <span
        class="mark"
        class.mine={standing.person_id == my_id}
        style.left="{across(calibration.confidence)}%"
        style.bottom="{calibration.right}%"
        data-tip="{isolated(standing.name)}: {describe(calibration)}"
      >
        <Avatar name={standing.name}/>
      </span>
    }
  </Frame>
}

// Has a dot for each band of confidence, which is larger if more days are behind it.
pub view BandChart(bands: List<Band>) {
  live most_days = bands.map(band => band.calibration.days).max() else 1

  <Frame label={bands.map(band => describe(band.calibration)).join(". ")}>
    for band in bands {
      calibration = band.calibration
      <span
        class="mark dot"
        style.left="{across(calibration.confidence)}%"
        style.bottom="{calibration.right}%"
        style.width="{10 + 16 * calibration.days / @most_days}px"
        data-tip="{describe(calibration)}"
      ></span>
    }
  </Frame>

  // The tooltips need a mouse.
  <ul class="list bands">
    for band in bands { <li>{describe(band.calibration)}</li> }
  </ul>
}

// The stripe is where confidence is within 10 points of the results. The regions beside it aren't
// named for verdicts, since a mark can be in one by luck. Their labels go under the plot, since a
// mark can be anywhere on it.
view Frame(label: Str, children: view()) {
  <figure>
    <small class="muted">"How often right"</small>
    <Plot
      label={label}
      ticks={[50, 60, 70, 80, 90, 100].map(it => Tick { at: F64(across(it)), label: "{it}%" })}
    >
      <svg viewBox="50 0 50 100" preserveAspectRatio="none">
        <polygon points="50,40 90,0 100,0 100,10 50,60"/>
        <line x1="50" y1="50" x2="100" y2="0"/>
      </svg>
      children()
    </Plot>
    <figcaption class="row muted">
      <span class="axis">"How sure"</span>
      <span class="region"><b>"Above the stripe:"</b>" Right more often than said"</span>
      <span class="region"><b>"Below the stripe:"</b>" Right less often than said"</span>
    </figcaption>
  </figure>
}

fn across(confidence: Int) -> Int { 2 * (confidence - 50) }

fn describe(calibration: Calibration) -> Text {
  "{calibration.confidence}% sure, and right on {calibration.right}% of {days_text(calibration.days)}"
}
