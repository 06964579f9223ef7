// An HTTP service that explains a drop in successful payments. Any number of copies can share the
// database. NOTES.md lists the rules that must always hold.
//
// accounts, uploads, incidents and queries have the routes, and access says who may reach which
// rows. For a question, statements has the SQL, sums adds up its rows, and reporting makes the
// reply. If it's about one merchant, elsewhere and comparison then add the others' sums.
//
// The rest of an explanation is pure: history says which earlier counts are used, baseline what's
// usual, suspects which slices may be blamed, spread which of those stand out from the rest,
// ranking which comes next, and explanation accounts for the failures. The claims about what the
// caller is sent are on `report.of`, and outages says which ones are proved to be found.

import cores
import keys
import settings
import system
import server/config
import server/db { Db }
import server/http
import ./access
import ./accounts
import ./database
import ./incidents
import ./queries
import ./uploads

// No other route reads the counts, so `explain_window`'s claims cover all that a merchant is shown.
claim never uses access.counts_in except [queries.explain_window]
claim never uses access.counts_beside except [queries.explain_window]
claim never uses access.incidents_in except [queries.explain_window]

fn add_routes(edit router: http.Router<Text>) {
  accounts.add_routes(edit router)
  uploads.add_routes(edit router)
  incidents.add_routes(edit router)
  queries.add_routes(edit router)
  router.health("/healthz", () => true)
}

// HOSTS lists the names that the server answers to, and DATABASE_URL names the database.
fn main() {
  system.private_file_modes()  // so that this machine's other users can't read what it saves
  host = settings.host("HOST") else "127.0.0.1"
  port = settings.port("PORT") else 8080
  admin_token = Keys.get("ADMIN_TOKEN") else fail config.invalid("ADMIN_TOKEN", "it isn't set")
  if not keys.has_min_size(admin_token, 16) {
    fail config.invalid("ADMIN_TOKEN", "it's under 16 bytes, so it could be guessed")
  }

  http_config = http.Config { max_body: 65_536, staff_role: access.admin_rank }

  // Check the settings first, since a migration can't be undone.
  http_config.validate(host)

  // Transactions behave as if they ran one at a time, across all copies of the server. So what a
  // handler has checked is still true when it commits.
  var opened = db.open_from_settings(db.all_serializable())
  opened.migrate<database.Migrations>()

  // Up to four cores serve requests. They share what's created above, and the database's
  // connections.
  cores.each(config.core_count(port), _ => {
    with Db = opened {
      http.serve(
        host,
        port,
        http_config,
        request => access.sign_in(request, admin_token),
        http.json_errors,
        add_routes,
      )
    }
  })
}
