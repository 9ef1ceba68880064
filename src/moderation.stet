// The routes for moderators, and for the admin who appoints them.
import error
import server/http { Request, Response }
import server/members
import server/verbs { Verbs }
import ./roles
import ./state { database }

pub fn add_routes(edit router: http.Router<Text>) {
  router.write("PUT /moderators/:name", appoint)
  router.write("DELETE /moderators/:name", dismiss)
}

type Admin = verbs.HasRole<Text, roles.admin>

fn appoint(admin: Admin, request: Request, name: Str) -> Response {
  set_role(admin, request, name, roles.moderator)
}

fn dismiss(admin: Admin, request: Request, name: Str) -> Response {
  set_role(admin, request, name, roles.volunteer)
}

fn set_role(admin: Admin, request: Request, name: Str, role: Int) -> Response {
  database.write(request, admin.caller, (_, tx) => {
    member = error.found(tx.members.by_name(name))

    // Otherwise the shelf could be left with nobody to appoint moderators.
    if member.role >= roles.admin {
      fail error.conflict("An admin's role can't be changed.", code: "is_admin")
    }

    members.set_role(edit tx, member.id, role, members.allowed_by_app(), database)
    http.empty(204)
  })
}
