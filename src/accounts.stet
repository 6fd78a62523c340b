// Signing up, logging in and out, and changing a password.
import server/account
import server/http { Anyone, NoLimit, Request, Response, SignedIn }
import server/members
import server/verbs { Verbs }
import ./state { database }

pub fn add_routes(edit router: http.Router<Text>) {
  router.write("POST /logout", log_out)

  // These hash a password, so they get a longer time limit.
  router.with(members.slow, group => {
    group.write("POST /join", join)
    group.write("POST /login", log_in)
    group.write("POST /password", change_password)
  })
}

// server/members limits the rate of these two itself.
fn join(_: Anyone<NoLimit>, request: Request) -> Response {
  members.sign_up_by_name(request, database)
}

fn log_in(_: Anyone<NoLimit>, request: Request) -> Response {
  members.log_in_by_name(request, database)
}

fn log_out(caller: SignedIn<Text>, request: Request) -> Response {
  members.log_out(request, caller, database)
}

// Ends all of the caller's sessions, and replies as a login does. A meter's key belongs to its
// site, so it keeps working.
fn change_password(caller: SignedIn<Text>, request: Request) -> Response {
  (current, new) = (account.password_in(request), account.password_in(request, "new_password"))
  members.new_password(request, caller, current, new, database, (_, member) => member.to_response())
}
