// The questions, as each person sees them.
import server/backend { User }
import ./access
import ./rows { Wording }
import ./state { State }

pub data Summary { key id: Text, wording: Wording }

export query list(user: User, db: State) -> List<Summary> {
  access.questions(db, user).map(((id, question)) => Summary { id, wording: question.wording })
}
