// A service that decides what has to be retested after a storage drive changes. NOTES.md lists the
// rules that must always hold, and README.md says how each is checked.

import cores
import settings
import system
import server/auth
import server/config
import server/http
import server/members
import server/saved_state
import ./access { Role }
import ./accounts
import ./history_routes
import ./matrices
import ./plans
import ./state { database }

// Only someone who is an admin at that moment adds a member, removes one or sets a role. It's never
// their own account, so the change leaves at least one admin.
claim before members.add_account(_, _, _, _) inside saved_state.Database.write {
  access.check_admin returned _
}

claim before members.set_role(_, id, _, _, _) inside saved_state.Database.write {
  access.permission_over(_, id) returned _
}

claim before members.remove_account(_, id, _, _) inside saved_state.Database.write {
  access.permission_over(_, id) returned _
}

fn add_routes(edit router: http.Router<Text>) {
  accounts.add_routes(edit router)
  matrices.add_routes(edit router)
  history_routes.add_routes(edit router)
  plans.add_routes(edit router)
  router.health("/healthz", () => true)
}

fn sign_in(request: http.SignInRequest) -> auth.SignIn<Text> {
  members.identify_caller(request, database.members())
}

// HOSTS lists the names that the server answers to, and DATA is the folder for its data.
fn main() {
  system.private_file_modes()  // so that this machine's other users can't read what it saves
  host = settings.host("HOST") else "127.0.0.1"
  port = settings.port("PORT") else 8080

  http_config = http.Config {
    max_body: 65_536,
    staff_role: Role.admin.rank,
    logged_params: ["id", "plan_id"],
  }

  // Check the settings first, since opening the data may upgrade it, and that can't be undone.
  http_config.validate(host)
  with saved_state.Store = database.open() {
    members.add_admin_from_env("ADMIN_NAME", "ADMIN_PASSWORD", database, role: Role.admin.rank)

    // Up to four cores serve requests. They share what's provided above, and each has its own
    // copy of anything that's created inside this call.
    cores.each(config.core_count(port), _ => {
      http.serve(
        host,
        port,
        http_config,
        sign_in,
        http.coded_errors,
        add_routes,
        store: database.upkeep(),
      )
    })
  }
}
