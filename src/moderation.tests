import server/scenarios { anonymous }
import ./scenes { log_in, sign_up, with_server }

with scenarios

test "only the admin appoints and dismisses moderators" {
  with_server(() => {
    (admin, ann) = (log_in("admin"), sign_up("ann"))
    _ = sign_up("bo")
    expect anonymous().put("/moderators/ann", "").status() == 401
    expect ann.put("/moderators/ann", "").status() == 403
    expect admin.put("/moderators/ann", "").status() == 204
    expect ann.put("/moderators/bo", "").status() == 403
    expect ann.delete("/moderators/ann").status() == 403
    expect admin.delete("/moderators/ann").status() == 204
    expect admin.put("/moderators/nobody", "").status() == 404
  })
}

test "the admin can't lose the role" {
  with_server(() => {
    admin = log_in("admin")
    expect admin.put("/moderators/admin", "").status() == 409
    expect admin.delete("/moderators/admin").status() == 409
  })
}
