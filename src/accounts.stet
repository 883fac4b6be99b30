// Signing up, logging in, leaving, and appointing editors.
import error
import server/account
import server/http { Anyone, NoLimit, Request, Response, SignedIn, Staff }
import server/members
import server/verbs { Verbs }
import ./state { chief_role, database, editor_role, has_chief, solver_role, State }

pub fn add_routes(edit router: http.Router<Text>) {
  router.write("POST /logout", log_out)
  router.write("PUT /editors/:name", appoint)
  router.write("DELETE /editors/:name", dismiss)

  // These hash a password, so they get a longer time limit.
  router.with(members.slow, group => {
    group.write("POST /join", join)
    group.write("POST /login", log_in)
    group.write("DELETE /me", leave)
  })

  database.background(edit router, operator => {
    members.clean_up_removed(operator, database, State.remove_member)
  })
}

// server/members limits the rate of these two itself.
fn join(_: Anyone<NoLimit>, request: Request) -> Response {
  members.sign_up_by_name(request, database)
}

fn log_in(_: Anyone<NoLimit>, request: Request) -> Response {
  members.log_in_by_name(request, database)
}

fn log_out(caller: SignedIn<Text>, request: Request) -> Response {
  members.log_out(request, caller, database)
}

fn leave(caller: SignedIn<Text>, request: Request) -> Response {
  password = account.password_if_sent(request)
    else fail error.forbidden("the password is wrong", code: "bad_password")
  members.confirm_password(request, caller, password, database)
  database.write(request, caller, (_, tx) => {
    tx.allow_when_full()
    members.remove_account(edit tx, caller.id, members.as_self(), database)
    if tx.role >= chief_role and not has_chief(tx) {
      fail error.forbidden("The desk's only chief can't leave.")
    }

    http.empty(204)
  })
}

fn appoint(chief: Staff<Text>, request: Request, name: Str) -> Response {
  set_role(chief, request, name, editor_role)
}

fn dismiss(chief: Staff<Text>, request: Request, name: Str) -> Response {
  set_role(chief, request, name, solver_role)
}

fn set_role(caller: Staff<Text>, request: Request, name: Str, role: Int) -> Response {
  if caller.role < chief_role { fail error.forbidden("Only the chief editor can do that.") }
  database.write(request, caller, (_, tx) => {
    member = error.found(tx.members.any_by_name(name))
    members.set_role(edit tx, member.id, role, members.as_staff(caller), database)
    http.empty(204)
  })
}
