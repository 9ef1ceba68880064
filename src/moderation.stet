// The routes for moderators, and for the admin who appoints them.
import error
import json { Json }
import server/http { Request, Response }
import server/members
import server/verbs { Verbs }
import ./captures
import ./roles
import ./state { database, Reason, Ruling }
import ./writes

pub fn add_routes(edit router: http.Router<Text>) {
  router.write("POST /captures/:id/discount", discount)
  router.write("POST /captures/:id/restore", restore)
  router.write("PUT /moderators/:name", appoint)
  router.write("DELETE /moderators/:name", dismiss)
}

type Moderator = verbs.HasRole<Text, roles.moderator>

data Grounds is Json { reason: Reason }

fn discount(moderator: Moderator, request: Request, id: Str, grounds: Grounds) -> Response {
  add_ruling(moderator, request, id, grounds.reason, discounts: true)
}

fn restore(moderator: Moderator, request: Request, id: Str, grounds: Grounds) -> Response {
  add_ruling(moderator, request, id, grounds.reason, discounts: false)
}

fn add_ruling(
  moderator: Moderator,
  request: Request,
  id: Str,
  reason: Reason,
  discounts: Bool,
) -> Response {
  writes.save(request, moderator.caller, :ruled_capture(id), (state, tx) => {
    if tx.role < roles.moderator { fail error.forbidden() }
    var capture = error.found(state.captures.get(id))
    if capture.is_discounted() == discounts {
      fail error.conflict(code: if discounts { "already_discounted" } else { "not_discounted" })
    }

    member = tx.members.get(tx.user_id) else panic("a signed-in caller is a member")
    handle = state.sign(tx.user_id, member.name)
    capture.rulings.push(Ruling { discounts, reason, handle, at: tx.now })
    state.captures.put(id, capture)
    http.json_of(200, captures.view(state, id, capture))
  })
}

type Admin = verbs.HasRole<Text, roles.admin>

fn appoint(admin: Admin, request: Request, name: Str) -> Response {
  set_role(admin, request, name, roles.moderator)
}

fn dismiss(admin: Admin, request: Request, name: Str) -> Response {
  set_role(admin, request, name, roles.volunteer)
}

fn set_role(admin: Admin, request: Request, name: Str, role: Int) -> Response {
  writes.save(request, admin.caller, :no_names, (_, tx) => {
    member = error.found(tx.members.any_by_name(name))

    // Otherwise the shelf could be left with nobody to appoint moderators.
    if member.role >= roles.admin {
      fail error.conflict("An admin's role can't be changed.", code: "is_admin")
    }

    members.set_role(edit tx, member.id, role, members.allowed_by_app(), database)
    http.empty(204)
  })
}
