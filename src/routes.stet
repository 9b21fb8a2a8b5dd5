// The server's routes.
import server/backend
import server/http
import server/verbs { Verbs }
import ./account
import ./account_mail
import ./chasing
import ./checklist
import ./faults
import ./fixes
import ./inspection
import ./people
import ./photos
import ./repeats
import ./reports
import ./reset
import ./site_setup
import ./sites
import ./standard_checklist
import ./state { database }
import ./timelines

// To keep one user from filling the server, add `calls_per_tenant` (`stet doc OVERLOAD`).
pub fn config() -> http.Config {
  http.Config {
    logged_params: ["id"],  // The log shows each mutation's id, so it mustn't be a secret.
  }
}

// A file's add_routes serves its queries and mutations.
pub fn add(edit router: backend.Router) {
  account.add_routes(edit router)
  checklist.add_routes(edit router)
  faults.add_routes(edit router)
  fixes.add_routes(edit router)
  inspection.add_routes(edit router)
  people.add_routes(edit router)
  photos.add_routes(edit router)
  repeats.add_routes(edit router)
  reports.add_routes(edit router)
  reset.add_routes(edit router)
  site_setup.add_routes(edit router)
  sites.add_routes(edit router)
  standard_checklist.add_routes(edit router)
  timelines.add_routes(edit router)
  router.stream("GET /photos/:site_id/:id", photos.send)
  backend.add_sign_out(edit router, database)
  router.background(() => account_mail.send_links(database))
  router.background(() => chasing.send_mail())
}

// Says who sent each request.
pub fn identify(request: backend.Credentials) -> backend.Identity {
  backend.identify(request, database.members())
}
