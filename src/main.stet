// Daily Puzzle Streaks: the server's settings and routes. NOTES.md has the rules that must hold.
import cores
import settings
import system
import server/auth
import server/config
import server/http
import server/members
import server/private_rows
import server/saved_state
import server/saved_state_disk
import ./access
import ./accounts
import ./appeals
import ./desk
import ./proofs/streak_promises  // Nothing calls these, but they have to be imported to be proved.
import ./queue
import ./records
import ./state { chief_role, database, editor_role }
import ./uploads

// These are the only ways to look inside a stored play or appeal.
claim never uses private_rows.read_as except [
  access.solver_for,
  access.writer_for,
  access.difficulty_for,
  access.entry_for,
  access.decision_for,
  state.State.rules,
]

// An account is deleted only by a request that has that account's password.
claim before members.remove_account(_, id, _, _) inside accounts.leave {
  any members.confirm_password(_, by, _, _) returned _ { by.id == id }
}

fn add_routes(edit router: http.Router<Text>) {
  accounts.add_routes(edit router)
  desk.add_routes(edit router)
  uploads.add_routes(edit router)
  appeals.add_routes(edit router)
  queue.add_routes(edit router)
  records.add_routes(edit router)
  router.health("/healthz", () => true)
}

fn sign_in(request: http.SignInRequest) -> auth.SignIn<Text> {
  members.identify_caller(request, database.members())
}

fn main() {
  system.private_file_modes()  // so that this machine's other users can't read what it saves
  host = settings.host("HOST") else "127.0.0.1"
  port = settings.port("PORT") else 8080
  http_config = http.Config { max_body: 65_536, staff_role: editor_role, logged_params: ["date"] }

  // Check the settings first, since opening the data may upgrade it, and that can't be undone.
  http_config.validate(host)
  with saved_state.Store = saved_state_disk.open(database) {
    members.add_admin_from_env("EDITOR_NAME", "EDITOR_PASSWORD", database, chief_role)
    cores.each(config.core_count(port), _ => {
      http.serve(
        host,
        port,
        http_config,
        sign_in,
        http.coded_errors,
        add_routes,
        store: database.upkeep(),
      )
    })
  }
}
