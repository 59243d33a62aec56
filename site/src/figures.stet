// How names, numbers, answers and time zones are written.
import ../../share/direction { without_controls }
import ../../share/points { Answer }
import ../../src/calibration { Verdict }

// A name or a title, which runs in its own direction and leaves what's around it alone.
pub view Isolated(text: Str) { <bdi>{without_controls(text)}</bdi> }

// Points are kept in hundredths, so 1875 is "+18.75".
pub fn points_text(hundredths: Int) -> Text {
  sign = if hundredths > 0 { "+" } else if hundredths < 0 { "−" } else { "" }
  size = hundredths.abs()
  "{sign}{(size / 100).with_commas()}.{(size % 100).zero_pad(2)}"
}

expect points_text(123_405) == "+1,234.05"
  and points_text(-99) == "−0.99"
  and points_text(0) == "0.00"

pub view Points(hundredths: Int) {
  <span class="points" class.success={hundredths > 0} class.danger={hundredths < 0}>
    {points_text(hundredths)}
  </span>
}

pub table answer_text(answer: Answer) -> Str {
  :yes => "Yes"
  :no  => "No"
}

pub const no_figure = "–"

pub fn error_text(thousandths: Int?) -> Text {
  error = thousandths else return no_figure
  "{error / 1_000}.{(error % 1_000).zero_pad(3)}"
}

pub fn percent_text(percent: Int?) -> Text { "{percent else return no_figure}%" }

pub fn days_text(days: Int) -> Text { days.with_noun("day", "days") }

// The tz database's signs are backward: its "Etc/GMT+8" is eight hours behind UTC.
pub fn zone_text(zone: Str) -> Text {
  if zone.strip_prefix("Etc/GMT+") is some(hours) { return "UTC−{hours}" }
  if zone.strip_prefix("Etc/GMT-") is some(hours) { return "UTC+{hours}" }
  zone.replace("_", " ")
}

pub view Rank(rank: Int?) {
  if rank is some(place) {
    <span class="rank rank-{place}">"{place}"</span>
  } else {
    <span class="rank">{no_figure}</span>
  }
}

pub view VerdictBadge(verdict: Verdict) {
  match verdict {
    :justified => <span class="badge success">"Justified"</span>
    :too_modest => <span class="badge primary">"Too modest"</span>
    :overconfident => <span class="badge warning">"Overconfident"</span>
    :uneven => <span class="badge warning">"Uneven"</span>
    :could_be_luck => <span class="badge">"Could be luck"</span>
    :too_early => <span class="badge">"Too early to say"</span>
  }
}

pub const luck_explanation = "“Could be luck” means that chance alone could explain the gap between how sure someone was and how often they were right."

pub const uneven_explanation = "“Uneven” means that someone was overconfident at one level of confidence and too modest at another, so their mistakes only cancel out on average."
