// The server's routes.
import server/backend
import server/http
import ./account
import ./account_mail
import ./forecasts
import ./leaderboard
import ./moderation
import ./people
import ./questions
import ./reset
import ./results
import ./season_results
import ./seasons
import ./state { database }
import ./track_record

pub fn config() -> http.Config {
  http.Config {
    logged_params: ["id"],  // The log shows each mutation's id, so it mustn't be a secret.
  }
}

// A file's add_routes serves its queries and mutations.
pub fn add(edit router: backend.Router) {
  account.add_routes(edit router)
  forecasts.add_routes(edit router)
  leaderboard.add_routes(edit router)
  moderation.add_routes(edit router)
  people.add_routes(edit router)
  questions.add_routes(edit router)
  reset.add_routes(edit router)
  results.add_routes(edit router)
  season_results.add_routes(edit router)
  seasons.add_routes(edit router)
  track_record.add_routes(edit router)
  backend.add_sign_out(edit router, database)
  router.background(() => account_mail.send_links(database))
}

// Says who sent each request.
pub fn identify(request: backend.Credentials) -> backend.Identity {
  backend.identify(request, database.members())
}
