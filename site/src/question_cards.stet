// A card for each question, which says where the user stands on it.
import icons { Icon }
import locale
import ../../src/questions { Summary }
import ./figures { Isolated, Points }
import ./rulings { OutcomeBadge }

pub view QuestionCards(listed: List<Summary>) {
  <ul class="questions">
    for question in listed { <QuestionCard question={question}/> }
  </ul>
}

view QuestionCard(question: Summary) {
  <li class="card">
    <h2><a href="/questions/{question.id}"><Isolated text={question.wording.title}/></a></h2>
    <small class="muted">
      "{timing(question)} · {question.forecaster_count.with_noun("forecaster", "forecasters")}"
    </small>
    <SeasonTag question={question}/>
    <div class="row standing">
      match question.status {
        :open => <MyForecast question={question}/>
        :canceled => <OutcomeBadge outcome={none}/>
        :resolved(outcome) => {
          <OutcomeBadge outcome={outcome}/>
          <MyPoints question={question}/>
        }
      }
    </div>
  </li>
}

// A card is one link to its question, so there the season's name isn't another.
pub view SeasonTag(question: Summary, is_linked: Bool = false) {
  placement = question.wording.placement else return
  name = question.season_name else return

  <small class="season-tag">
    <Icon name={icons.trophy}/>
    <span>
      if is_linked {
        <a href="/leaderboard/seasons/{placement.season_id}"><Isolated text={name}/></a>
      } else {
        <Isolated text={name}/>
      }
      " · Weight {placement.weight}"
    </span>
  </small>
}

fn timing(question: Summary) -> Text {
  expected_on = question.wording.expected_on
  match question.status {
    :open if expected_on < question.last_day => "Answer overdue since {locale.date(expected_on)}"
    :open => "Expected by {locale.date(expected_on)}"
    :resolved(outcome) => "Known on {locale.date(outcome.known_on)}"
    :canceled => "Closed on {locale.date(question.last_day)}"
  }
}

view MyForecast(question: Summary) {
  if question.my_percent is some(percent) {
    <span>"You say " <strong>"{percent}%"</strong></span>
    <span class="gauge"><span style.width="{percent}%"></span></span>
  } else {
    <span class="badge warning">"Needs your forecast"</span>
  }
}

view MyPoints(question: Summary) {
  if question.my_score.days > 0 {
    <span class="end">"You scored " <Points hundredths={question.my_score.points()}/></span>
  } else {
    <span class="end muted">"You weren't scored"</span>
  }
}
