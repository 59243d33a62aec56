// Explains the scores to the people who get them.
import fields
import extra/data_table
import ../../share/points { Percent }
import ./figures { Points, luck_explanation, uneven_explanation }
import ./layout { Shell }

view ScoringScreen() at "/scoring" in Shell {
  <title>"How scoring works"</title>
  <h1>"How scoring works"</h1>
  <div class="columns">
    <div class="wide">
      <h2>"Every day counts"</h2>
      <p>
        "Your forecast stands until you change it, and your last one of a day is the one for that day. "
        "Scoring stops on the day before the answer became known, so rushing in with the news earns nothing."
      </p>
      <h2>"Closer is better"</h2>
      <p>
        "A day's error is your miss, squared. Say 80% and it happens, and that's 0.2 × 0.2 = 0.04. "
        "The day earns 25 points, less 100 times its error, which makes 21. "
        "Saying 50% earns nothing, and nor does a day without a forecast."
      </p>
      <h2>"Say what you believe"</h2>
      <p>
        "You can't expect to gain by hedging or by exaggerating. "
        "If you're 80% sure, you should turn out right on about 80% of days. "
        "Once you've taken a side on three scored questions, we call your confidence justified if those two figures are within 10 percentage points."
      </p>
      <p>
        "A wider gap only makes you overconfident or too modest if it's more than luck would usually give, over as many questions as yours. "
        {luck_explanation}
      </p>
      <p>
        "Each level of confidence, from the 50s to the 90s and 100%, is also judged by itself in the same way, which can make you uneven instead of justified. "
        {uneven_explanation}
      </p>
      <h2>"Seasons weight their questions"</h2>
      <p>
        "A question in a season has a weight from 1 to 20. "
        "Your season points are your points on each of its resolved questions, times that weight, all added up. "
        "So +42 on a question of weight 5 makes +210, and −22 makes −110. A season's ranks and ties go by those points."
      </p>
      <p>
        "Days, average error, confidence figures and verdicts aren't weighted. "
        "A question's own results and the all-time figures ignore seasons and weights."
      </p>
      <p>
        "When an admin finishes a season, everyone who is ranked first wins. "
        "Its figures are then final, so a later correction changes only the question's results and the all-time figures."
      </p>
    </div>
    <section class="card stack"><h2>"Points for one day"</h2><PayoffTable/></section>
  </div>
}

data Payoff { percent: Text, yes: Int, no: Int }

Payoff is fields.Fields

const examples: List<Percent> = [100, 95, 80, 65, 50, 35, 20, 5, 0]

fn payoff(percent: Percent) -> Payoff {
  Payoff {
    percent: "{percent}%",
    yes: points.points_per_day(percent, :yes),
    no: points.points_per_day(percent, :no),
  }
}

view PayoffTable() {
  live columns = [
    data_table.column("percent", "You say", sortable: false),
    data_table.column("yes", "If it's yes", sortable: false),
    data_table.column("no", "If it's no", sortable: false),
  ]
  live table = data_table.table(examples.map(payoff), row => row.percent, @columns)

  <data_table.Table table={@table} label="Points for one day" cards={false}>
    view cell(row, field) {
      match field {
        "yes" => <Points hundredths={row.yes}/>
        "no" => <Points hundredths={row.no}/>
        else => "{row.percent}"
      }
    }
  </data_table.Table>
}
