// Turns histories into the lines of a chart.
import time { Date }
import ../../src/forecasts { Entry }

// A line moves to `percent` on `day`, which counts from the day that the question was posted.
pub data Step { key day: Int, percent: Int }

// Keeps only the last forecast of each day. A wrong clock may have dated one outside the chart:
// after `last_day`, or in older data before `opened_on`, from when it then stands.
pub fn steps_of(history: [Entry], opened_on: Date, last_day: Date) -> List<Step> {
  claim every step in result {
    0 <= step.day <= max(0, time.days_between(opened_on, last_day))
  }

  var steps = List<Step>()
  for entry in history {
    if entry.day > last_day { continue }
    day = max(0, time.days_between(opened_on, entry.day))
    steps.retain(step => step.day < day)
    steps.push(Step { day, percent: entry.percent })
  }

  steps
}

// The average on each day, among those who had a forecast standing.
pub fn average(lines: [List<Step>]) -> List<Step> {
  var days = Set<Int>()
  for line in lines {
    for step in line { days.add(step.day) }
  }

  var steps = List<Step>()
  for day in days {
    standing = lines.filter_map(line => line.last_where(step => step.day <= day)?.percent)
    steps.push(Step { day, percent: (standing.sum() + standing.size / 2) / standing.size })
  }

  steps.sorted_by(step => step.day)
}

// The points of an SVG polyline, in which x is the day and y goes down from 100%.
pub fn corners(steps: [Step], end: Int) -> Text {
  List
    .filled_by(steps.size, i => {
      y = 100 - steps[i].percent
      "{steps[i].day},{y} {steps.get(i + 1)?.day else end},{y}"
    })
    .join(" ")
}
