// The server's routes.
import server/backend
import server/http
import ./absences
import ./account
import ./account_mail
import ./favor_counts
import ./favors
import ./forecast
import ./news
import ./offers
import ./pairs
import ./people
import ./register
import ./report
import ./reset
import ./seats
import ./state { database }
import ./unmatched
import ./votes

// To keep one user from filling the server, add `calls_per_tenant` (`stet doc OVERLOAD`).
pub fn config() -> http.Config {
  http.Config {
    logged_params: ["id"],  // The log shows each mutation's id, so it mustn't be a secret.
  }
}

// A file's add_routes serves its queries and mutations.
pub fn add(edit router: backend.Router) {
  absences.add_routes(edit router)
  account.add_routes(edit router)
  favor_counts.add_routes(edit router)
  favors.add_routes(edit router)
  forecast.add_routes(edit router)
  news.add_routes(edit router)
  offers.add_routes(edit router)
  pairs.add_routes(edit router)
  people.add_routes(edit router)
  register.add_routes(edit router)
  report.add_routes(edit router)
  reset.add_routes(edit router)
  seats.add_routes(edit router)
  unmatched.add_routes(edit router)
  votes.add_routes(edit router)
  backend.add_sign_out(edit router, database)
  router.background(() => account_mail.send_codes(database))
  router.background(() => account_mail.send_links(database))
}

// Says who sent each request.
pub fn identify(request: backend.Credentials) -> backend.Identity {
  backend.identify(request, database.members())
}
