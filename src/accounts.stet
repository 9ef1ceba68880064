// Signing up, logging in and changing a name.
//
// A member's byline has to change with their name, so package.stet lets only this module rename an
// account. It lets nobody delete one.
//
// A name may look like an email address, which nothing here confirms. So look a member up with
// `any_by_name`, since `by_name` skips those.
import json { Json }
import server/http { Anyone, NoLimit, Request, Response, SignedIn }
import server/members
import server/saved_state { Draft }
import server/verbs { Verbs }
import ./state { database }

pub fn add_routes(edit router: http.Router<Text>) {
  router.write("POST /logout", log_out)

  // These hash a password, so they get a longer time limit.
  router.with(members.slow, group => {
    group.write("POST /join", join)
    group.write("POST /login", log_in)
    group.write("POST /rename", rename)
  })
}

// server/members limits these two itself.
fn join(_: Anyone<NoLimit>, request: Request) -> Response {
  members.sign_up_by_name(request, database)
}

fn log_in(_: Anyone<NoLimit>, request: Request) -> Response {
  members.log_in_by_name(request, database)
}

data Renamed is Json { name: Text }

fn rename(caller: SignedIn<Text>, request: Request) -> Response {
  login = members.login_in(request, "name")
  members.change_name(request, caller, login, database, (Draft { state, tx }, _, old_name) => {
    member = tx.members.get(tx.user_id) else panic("a signed-in caller is a member")
    state.rename(tx.user_id, old_name, member.name)
    http.json_of(200, Renamed { name: member.name })
  })
}

fn log_out(caller: SignedIn<Text>, request: Request) -> Response {
  members.log_out(request, caller, database)
}
