// The questions, as each person sees them.
import time { Date }
import server/backend { User }
import ./access
import ./rows { Question, Wording }
import ./state { State }

pub data Summary { key id: Text, wording: Wording, zone: Text, opened_on: Date }

export query list(_: User, db: State) -> List<Summary> {
  access.questions(db).map(((id, question)) => summarize(id, question))
}

export query one(_: User, db: State, id: Text) -> Summary { summarize(id, access.question(db, id)) }

fn summarize(id: Str, question: Question) -> Summary {
  Summary { id, wording: question.wording, zone: question.zone, opened_on: question.opened_on }
}
