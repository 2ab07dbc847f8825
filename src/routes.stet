// The server's routes.
import server/backend
import server/http
import ./absences
import ./account
import ./account_mail
import ./calendar
import ./contracts
import ./departments
import ./directory
import ./history
import ./offers
import ./people
import ./planner
import ./reset
import ./signing_rules
import ./stand_ins
import ./state { database }

pub fn config() -> http.Config {
  http.Config {
    logged_params: ["id"],  // The log shows each mutation's id, so it mustn't be a secret.
  }
}

// A file's add_routes serves its queries and mutations.
pub fn add(edit router: backend.Router) {
  absences.add_routes(edit router)
  account.add_routes(edit router)
  calendar.add_routes(edit router)
  contracts.add_routes(edit router)
  departments.add_routes(edit router)
  directory.add_routes(edit router)
  history.add_routes(edit router)
  offers.add_routes(edit router)
  people.add_routes(edit router)
  planner.add_routes(edit router)
  reset.add_routes(edit router)
  signing_rules.add_routes(edit router)
  stand_ins.add_routes(edit router)
  backend.add_sign_out(edit router, database)
  router.background(() => account_mail.send_links(database))
}

// Says who sent each request.
pub fn identify(request: backend.Credentials) -> backend.Identity {
  backend.identify(request, database.members())
}
