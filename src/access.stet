// Who may see what. Queries and mutations get their rows from these functions.
import calls
import ./rows { Question }
import ./state { State }

// Everyone who is signed in may see every question. The newest come first.
pub fn questions(db: State) -> List<(Text, Question)> { db.questions.all().reversed().to_list() }

pub fn question(db: State, id: Str) -> Question {
  db.questions.get(id) else fail calls.not_found("There's no such question.")
}
