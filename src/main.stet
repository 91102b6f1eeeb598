// A service that reconciles clinic repair approvals which were made offline. NOTES.md lists the
// rules that must always hold, and README.md says what's proved and what's only tested.

import cores
import settings
import system
import server/auth
import server/config
import server/http
import server/members
import server/private_rows
import server/saved_state
import ./access
import ./accounts
import ./arrival_order
import ./cases
import ./privacy
import ./state { admin_role, database }
import ./uploads

// A saved move can only be read for someone who holds a post in its district, or to check a rule.
claim never uses private_rows.read_as except [access.viewer_for, state.State.rules]

// A role is never changed, and no route gets round the rule that a lower one can't manage a higher.
claim never uses members.set_role
claim never uses members.allowed_by_app

fn add_routes(edit router: http.Router<Text>) {
  accounts.add_routes(edit router)

  // These read whole cases. A case grows with its district's accounts, and so does the memory that
  // the server is given, so a fixed limit here would let a crowd shut everyone out of a case.
  router.with(http.Options { memory: system.no_limit }, group => {
    cases.add_routes(edit group)
    uploads.add_routes(edit group)
  })

  router.health("/healthz", () => true)
}

fn sign_in(request: http.SignInRequest) -> auth.SignIn<Text> {
  members.identify_caller(request, database.members())
}

fn main() {
  system.private_file_modes()  // so that this machine's other users can't read what it saves
  host = settings.host("HOST") else "127.0.0.1"
  port = settings.port("PORT") else 8080
  http_config = http.Config { max_body: 65_536, staff_role: admin_role }

  // Check the settings first, since opening the data may upgrade it, and that can't be undone.
  http_config.validate(host)
  with saved_state.Store = database.open() {
    role = accounts.next_admin_role(database.members().list().items)
    members.add_admin_from_env("ADMIN_NAME", "ADMIN_PASSWORD", database, role)
    cores.each(config.core_count(port), _ => {
      http.serve(
        host,
        port,
        http_config,
        sign_in,
        http.coded_errors,
        add_routes,
        store: database.upkeep(),
      )
    })
  }
}
