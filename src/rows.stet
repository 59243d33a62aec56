// The rows that the server saves. A form shows the message that follows each `where`.
import time { Date }
import tzdata

pub type Title = Text
  where not it.is_blank() and it.char_count() <= 200, "Enter a question of up to 200 characters."

pub type Details = Text where it.char_count() <= 2_000, "Keep this to 2,000 characters."

// What a forecast is about. `details` says what will count as yes.
pub data Wording { title: Title, details: Details, expected_on: Date }

pub data Question {
  wording: Wording,
  zone: Text,  // The question's days end at midnight in this time zone.
  opened_on: Date,
}

pub fn Question.day_at(self, moment: Moment) -> Date {
  day_in(@zone, moment) else panic("a question is only posted with a known time zone")
}

// Returns none if there's no such time zone.
pub fn day_in(zone: Str, moment: Moment) -> Date? { tzdata.load(zone)?.to_local(moment).date }
