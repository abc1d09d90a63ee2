// A service where planners edit the cells and the totals of one staffing grid. NOTES.md lists what
// must always hold, and README.md says what's proved and what's only tested.

import cores
import logging
import settings
import system
import server/auth
import server/config
import server/http
import server/members
import server/saved_state
import ./access
import ./accounts
import ./admin_removal
import ./axes
import ./cell_edits
import ./cell_locks
import ./grid
import ./total_edits
import ./total_locks
import ./state { database }

fn add_routes(edit router: http.Router<Text>) {
  // Every other route is only for planners who have signed in.
  claim before http.Router.adds(_, route, _) {
    route.entry is :credential | :staff
      or route.text is "POST /join" | "POST /login" | "GET /healthz"
  }

  // Only a start removes an admin, and never a request.
  claim admin_removal.apply never called

  accounts.add_routes(edit router)

  // The default limits are too low to spread the grand total of the largest grid, and to show it.
  router.with(http.Options { cpu: 10s, memory: 1 << 30 }, group => {
    axes.add_routes(edit group)
    grid.add_routes(edit group)
    cell_edits.add_routes(edit group)
    cell_locks.add_routes(edit group)
    total_edits.add_routes(edit group)
    total_locks.add_routes(edit group)
  })

  router.health("/healthz", () => true)
}

fn sign_in(request: http.SignInRequest) -> auth.SignIn<Text> {
  members.identify_caller(request, database.members())
}

fn add_admin() {
  if settings.text("ADMIN_NAME") is some(name) and admin_removal.was_removed(name) {
    logging.warn("ADMIN_NAME: {name} was removed, so a new admin needs another name")
    return
  }

  members.add_admin_from_env("ADMIN_NAME", "ADMIN_PASSWORD", database, role: access.Role.admin.rank)
}

pub fn main() {
  system.private_file_modes()  // so that this machine's other users can't read what it saves
  host = settings.host("HOST") else "127.0.0.1"
  port = settings.port("PORT") else 8080
  leaver = settings.text("REMOVE_ADMIN")
  http_config = http.Config {
    max_body: 65_536,
    staff_role: access.Role.admin.rank,
    logged_params: ["id"],
  }

  // Check the settings first, since opening the data may upgrade it, and that can't be undone.
  http_config.validate(host)
  with saved_state.Store = database.open() {
    add_admin()

    // This comes second, so that one start can add the successor and remove the leaver.
    if leaver is some(name) { admin_removal.apply(name) }

    cores.each(config.core_count(port), _ => {
      http.serve(
        host,
        port,
        http_config,
        sign_in,
        http.coded_errors,
        add_routes,
        store: database.upkeep(),
      )
    })
  }
}
