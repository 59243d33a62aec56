// Adds up what each person has scored on some questions.
import ../share/points { Score }
import ./access
import ./ledger
import ./rows { Counted }
import ./scoring { Scored }
import ./state { State }

// What one person has scored.
pub data Tally {
  by_question: List<List<Scored>> = [],  // one for each question on which they have a scored day
  weighted: Score = Score {},  // This counts each day as many times as its question's weight.
}

pub fn by_person(db: State, questions: [Counted]) -> Map<Text, Tally> {
  proved require every it in questions { it.outcome == ledger.outcome(db, it.id) }
  claim every person_id: Text {
    adds_up(db, questions, person_id, result.get(person_id) else Tally {})
  }

  claim every _, tally in result { tally.by_question.size > 0 }

  var tallies = Map<Text, Tally>()
  for done, question in questions {
    invariant every person: Text {
      adds_up(db, questions[..done], person, tallies.get(person) else Tally {})
    }

    add_question(edit tallies, db, question)
  }

  tallies
}

fn add_question(edit tallies: Map<Text, Tally>, db: State, question: Counted) {
  proved require question.outcome == ledger.outcome(db, question.id)
  claim every person: Text {
    gains_question(
      db,
      question,
      person,
      (old tallies).get(person) else Tally {},
      tallies.get(person) else Tally {},
    )
  }

  claim if every _, it in old tallies { it.by_question.size > 0 } {
    every _, it in tallies { it.by_question.size > 0 }
  }

  outcome = question.outcome else return
  histories = access.revealed_histories(db, question.id)
  for person_id, history in histories {
    invariant every person: Text {
      if _rest.has(person) {
        identical(tallies.get(person), (old tallies).get(person))
      } else {
        gains_question(
          db,
          question,
          person,
          (old tallies).get(person) else Tally {},
          tallies.get(person) else Tally {},
        )
      }
    }

    scored = scoring.score_each(history, outcome)
    score = scoring.total(scored)
    prove ledger.is_score(db, question.id, person_id, score)
    if score.days == 0 { continue }
    edit tally = tallies.get_or_insert(person_id, Tally {})
    tally.by_question.push(scored)
    tally.weighted = points.total([tally.weighted, score.times(question.weight)])
  }
}

// Whether the person's totals have grown by just what they scored on this question.
spec fn gains_question(
  db: State,
  question: Counted,
  person_id: Str,
  before: Tally,
  after: Tally,
) -> Bool {
  (days, error) =
    (ledger.days(db, question.id, person_id), ledger.error(db, question.id, person_id))
  after.by_question.size == before.by_question.size + min(1, days)
    and after.by_question.sum(it => scoring.day_total(it))
      == before.by_question.sum(it => scoring.day_total(it)) + days
    and after.by_question.sum(it => scoring.error_total(it))
      == before.by_question.sum(it => scoring.error_total(it)) + error
    and after.weighted.days == before.weighted.days + question.weight * days
    and after.weighted.error == before.weighted.error + question.weight * error
}

// Whether `tally` has all that the person scored on these questions.
pub spec fn adds_up(db: State, questions: [Counted], person_id: Str, tally: Tally) -> Bool {
  tally.by_question.size == questions.count(it => ledger.days(db, it.id, person_id) > 0)
    and tally.by_question.sum(it => scoring.day_total(it))
      == questions.sum(it => ledger.days(db, it.id, person_id))
    and tally.by_question.sum(it => scoring.error_total(it))
      == questions.sum(it => ledger.error(db, it.id, person_id))
    and is_weighted(db, questions, person_id, tally.weighted)
}

pub spec fn is_weighted(db: State, questions: [Counted], person_id: Str, score: Score) -> Bool {
  score.days == questions.sum(it => it.weight * ledger.days(db, it.id, person_id))
    and score.error == questions.sum(it => it.weight * ledger.error(db, it.id, person_id))
}
