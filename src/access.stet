// Who may see what. Queries and mutations get their rows from these functions.
import server/backend { User }
import ./rows { Question }
import ./state { State }

// Everyone who is signed in may see every question. The newest come first.
pub fn questions(db: State, _user: User) -> List<(Text, Question)> {
  db.questions.all().reversed().to_list()
}
