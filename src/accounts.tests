import tasks
import server/scenarios { anonymous }
import ./scenes { budget, history, january, march, rule_on, sign_up, upload, with_server }

with scenarios

fn join_as(name: Str) -> Int {
  anonymous().post("/join", "name={name.percent_encode()}&password=a+long+phrase", :form).status()
}

test "nobody can take a name that's in use, even in another case" {
  with_server(() => {
    _ = sign_up("ann")
    for name in ["ann", "Ann", "ADMIN"] { expect join_as(name) == 409 }
  })
}

test "when two people ask for a name at once, one of them gets it" {
  with_server(() => {
    statuses = simulate(only: [], () => tasks.map(["ann", "Ann"], name => join_as(name)))
    expect statuses.sorted() == [200, 409]
  })
}

test "a volunteer is one witness, however they spell their name to log in" {
  with_server(() => {
    _ = upload(sign_up("ann"), budget, january(1), "a")
    login = anonymous().post("/login", "name=ANN&password=ann+long+phrase", :form)
    expect upload(scenarios.as_user("ANN").with_login(login), budget, january(2), "a").status()
      == 201
    expect history(budget).json_at("periods.0.versions.0.witnesses") == `["ann"]`
  })
}

test "whatever name a member joined with, their captures are listed and they can be a moderator" {
  name = each("mei@g0v.tw", "小明", "a%41 b?")
  with_server(() => {
    (admin, in_path) = (scenes.log_in("admin"), name.percent_encode())
    joined = anonymous().post("/join", "name={in_path}&password=a+long+phrase", :form)
    member = scenarios.as_user(name).with_login(joined)
    capture = upload(member, budget, january(1), "a")
    expect anonymous().get("/volunteers/{in_path}/captures").status() == 200
    expect anonymous().get("/volunteers/{in_path}/captures").json_at("captures.0") == capture.body

    expect admin.put("/moderators/{in_path}", "").status() == 204
    expect rule_on(member, capture, "discount").status() == 200
    expect admin.delete("/moderators/{in_path}").status() == 204
    expect rule_on(member, capture, "restore").status() == 403
  })
}

test "logging out ends that token, and no other" {
  with_server(() => {
    (first, second) = (sign_up("ann"), scenes.log_in("ann"))
    expect first.post("/logout", "").status() == 204
    expect upload(first, budget, march(1), "roads,120").status() == 401
    expect upload(second, budget, march(1), "roads,120").status() == 201
  })
}

test "a token ends if it's idle during 20 more logins" {
  (logins, status) = each((19, 201), (20, 401))
  with_server(() => {
    first = sign_up("ann")
    later = List.filled_by(logins, _ => scenes.log_in("ann"))
    expect upload(first, budget, march(1), "roads,120").status() == status
    expect upload(later[logins - 1], budget, march(2), "roads,120").status() == 201
  })
}

test "a token ends after 30 days, even if it's in use" {
  with_server(() => {
    ann = sign_up("ann")
    scenarios.wait(30 * 24h - 1m)
    expect upload(ann, budget, march(1), "roads,120").status() == 201
    scenarios.wait(2m)
    expect upload(ann, budget, march(2), "roads,120").status() == 401
    expect upload(scenes.log_in("ann"), budget, march(2), "roads,120").status() == 201
  })
}
