// The server's routes.
import server/backend
import server/http
import ./account
import ./account_mail
import ./answers
import ./catalog
import ./consent
import ./counter
import ./desks
import ./documents
import ./files
import ./guide
import ./people
import ./places
import ./printouts
import ./register
import ./report
import ./reset
import ./sample
import ./services
import ./state { database }
import ./tracking

// To keep one user from filling the server, add `calls_per_tenant` (`stet doc OVERLOAD`).
pub fn config() -> http.Config {
  http.Config {
    logged_params: ["id"],  // The log shows each mutation's id, so it mustn't be a secret.
  }
}

// A file's add_routes serves its queries and mutations.
pub fn add(edit router: backend.Router) {
  account.add_routes(edit router)
  answers.add_routes(edit router)
  catalog.add_routes(edit router)
  consent.add_routes(edit router)
  counter.add_routes(edit router)
  desks.add_routes(edit router)
  documents.add_routes(edit router)
  files.add_routes(edit router)
  guide.add_routes(edit router)
  people.add_routes(edit router)
  places.add_routes(edit router)
  printouts.add_routes(edit router)
  register.add_routes(edit router)
  report.add_routes(edit router)
  reset.add_routes(edit router)
  sample.add_routes(edit router)
  services.add_routes(edit router)
  tracking.add_routes(edit router)
  backend.add_sign_out(edit router, database)
  router.background(() => account_mail.send_links(database))
}

// Says who sent each request.
pub fn identify(request: backend.Credentials) -> backend.Identity {
  backend.identify(request, database.members())
}
