// The rows that the server saves. A form shows the message that follows each `where`.
import time { Date }
import tzdata
import server/store
import ../share/points { Answer, Percent, Score }
import ./calibration { Band, Calibration, Verdict }

pub type SeasonName = Text
  where not it.is_blank() and it.char_count() <= 60, "Enter a name of up to 60 characters."

pub data Season { name: SeasonName }

pub type Title = Text
  where not it.is_blank() and it.char_count() <= 200, "Enter a question of up to 200 characters."

pub type Details = Text where it.char_count() <= 2_000, "Keep this to 2,000 characters."

pub type Weight = Int where 1 <= it <= 20, "Enter a whole number from 1 to 20."

// The season that a question is in, and how many times its points count there.
pub data Placement { season_id: Text, weight: Weight = 1 }

// What a forecast is about, and what's at stake. `details` says what will count as yes.
pub data Wording { title: Title, details: Details, expected_on: Date, placement: Placement? = none }

pub type Note = Text where it.char_count() <= 500, "Keep this to 500 characters."

pub type Remark = Text
  where not it.is_blank() and it.char_count() <= 1_000, "Enter up to 1,000 characters."

pub data Clarification { text: Remark, moderator_id: Text, made_on: Date }

pub data Outcome { answer: Answer, known_on: Date }

// A moderator's decision. One that has no outcome cancels the question.
pub data Ruling { outcome: Outcome?, note: Note, moderator_id: Text, made_on: Date }

pub data Question {
  wording: Wording,
  zone: Text,  // The question's days end at midnight in this time zone.
  opened_on: Date,
  rulings: List<Ruling> = [],  // The first closes the question, and the last is in force.
}

pub fn Question.is_open(self) -> Bool {
  // The rules and the mutations both call this, so only a claim of its own would notice a slip.
  claim result == (@rulings.size == 0)

  @rulings.is_empty()
}

// This is none while the question is open, and if it's canceled.
pub fn Question.outcome(self) -> Outcome? {
  claim result == if @rulings.size == 0 { none } else { @rulings[@rulings.size - 1].outcome }

  (try @rulings.last()).outcome
}

pub type Status = open | resolved(Outcome) | canceled

fn status_of(is_open: Bool, outcome: Outcome?) -> Status {
  if is_open { return :open }
  :resolved(outcome else return :canceled)
}

pub fn Question.status(self) -> Status { status_of(@is_open(), @outcome()) }

pub fn Question.season_id(self) -> Text? { @wording.placement?.season_id }

// The last day on which anyone could have forecast.
pub fn Question.last_day(self, today: Date) -> Date {
  claim result == if @rulings.size == 0 { today } else { @rulings[0].made_on }

  @rulings.first()?.made_on else today
}

pub fn Question.day_at(self, moment: Moment) -> Date {
  claim day_in(@zone, moment) == result

  day_in(@zone, moment) else panic("a question is only posted with a known time zone")
}

// How a question counts on a leaderboard, after its first `ruling_count` rulings.
pub data Counted { id: Text, weight: Weight, outcome: Outcome?, ruling_count: Int }

pub fn Counted.new(id: Str, question: Question, weight: Weight) -> Counted {
  Counted { id, weight, outcome: question.outcome(), ruling_count: question.rulings.size }
}

pub fn Counted.is_open(self) -> Bool { @ruling_count == 0 }

pub fn Counted.status(self) -> Status { status_of(@is_open(), @outcome) }

// A season's figures as it finished. They're saved because a later ruling may hide the forecasts
// behind them.
pub data Finish {
  admin_id: Text,
  questions: List<Counted>,
  standings: List<FinalStanding>,
  bands: List<Band>,
}

// This has no name, since people appear under their current ones. `weighted` is the form in which
// their points are saved, and counts each day as many times as its question's weight.
pub data FinalStanding {
  person_id: Text,
  rank: Int?,
  score: Score,
  weighted: Score,
  question_count: Int,
  calibration: Calibration?,
  verdict: Verdict,
}

pub fn FinalStanding.points(self) -> Int { @weighted.points() }

// The field was first saved under that name.
pub FinalStanding is store.Row { verdict as "judgment" }

// Returns none if there's no such time zone.
pub fn day_in(zone: Str, moment: Moment) -> Date? { tzdata.load(zone)?.to_local(moment).date }

// `percent` is the chance of yes, and `day` is when it was entered.
pub data Forecast { percent: Percent, reason: Note, day: Date }

// The question's id, the forecaster's id, and how many they had already entered on that question.
pub type ForecastKey = (Text, Text, Int)
