// test/largest.py fills the real quota of captures, and slow/quota.py that of bytes. state.tests
// has the changes that no route makes.
import tasks
import server/scenarios { kill, start }
import ./main as server
import ./scenes {
  budget, get_file, history, january, log_in, rename, report_absence, sign_up, upload,
}
import ./shelves

with scenarios

fn with_quotas(small: Quotas, scene: fn(), saved: [(Str, [u8])] = []) {
  scenes.with_main(() => {
    server.serve(small)
    0
  }, saved, scene)
}

const ten_bytes = Quotas { max_bytes: 10 }

test "a volunteer's files may fill their quota, and no more" {
  with_quotas(ten_bytes, () => {
    ann = sign_up("ann")
    expect upload(ann, budget, january(1), "123456").status() == 201
    refused = upload(ann, budget, january(2), "12345")
    expect refused.status() == 403 and refused.text_at("error") == "over_quota"
    expect history(budget).int_at("period_count") == 1
    expect get_file("12345").status() == 404
    expect upload(ann, budget, january(2), "1234").status() == 201

    kill()
    start([])
    expect upload(ann, budget, january(3), "1").status() == 403
    expect report_absence(ann, budget, january(3)).status() == 201
    expect upload(sign_up("bo"), budget, january(4), "12345").status() == 201
  })
}

test "a change of name leaves what's used of a quota as it was" {
  with_quotas(ten_bytes, () => {
    ann = sign_up("ann")
    _ = upload(ann, budget, january(1), "123456")
    expect rename(ann, "mei").status() == 200
    expect upload(ann, budget, january(2), "12345").status() == 403
    expect upload(ann, budget, january(2), "1234").status() == 201
    expect upload(sign_up("ann"), budget, january(3), "0123456789").status() == 201
  })
}

test "a file counts only against whoever uploaded it first" {
  with_quotas(ten_bytes, () => {
    (ann, bo) = (sign_up("ann"), sign_up("bo"))
    expect upload(ann, budget, january(1), "0123456789").status() == 201
    expect upload(bo, budget, january(1), "0123456789").status() == 201
    expect upload(bo, budget, january(2), "abcdefghij").status() == 201

    // Both quotas are full now, but they can still witness what's on the shelf.
    expect upload(ann, budget, january(1), "0123456789").status() == 200
    expect upload(ann, budget, january(3), "abcdefghij").status() == 201
    expect upload(bo, budget, january(4), "a").status() == 403
  })
}

test "two uploads at once can't share the last of a quota" {
  with_quotas(ten_bytes, () => {
    ann = sign_up("ann")
    _ = upload(ann, budget, january(1), "123456")
    statuses = simulate(
      only: [],
      () => tasks.map(["abcd", "efgh"], body => upload(ann, budget, january(2), body).status()),
    )
    expect statuses.sorted() == [201, 403]
  })
}

test "a duplicate that's under way takes none of a quota" {
  with_quotas(ten_bytes, () => {
    ann = sign_up("ann")
    _ = upload(ann, budget, january(1), "123456")
    statuses = simulate(
      only: [],
      () => tasks.map(["123456", "abcd"], body => upload(ann, budget, january(2), body).status()),
    )
    expect statuses == [201, 201]
  })
}

test "a mend takes none of its sender's quota, and gives none back" {
  with_quotas(ten_bytes, () => {
    (ann, bo) = (sign_up("ann"), sign_up("bo"))
    _ = upload(ann, budget, january(1), "0123456789")
    _ = upload(bo, budget, january(2), "abcde")
    scenarios.remove_file(scenes.path_of("0123456789"))
    expect upload(bo, budget, january(1), "0123456789").status() == 201
    expect get_file("0123456789").body == "0123456789"
    expect upload(bo, budget, january(3), "fghij").status() == 201
    expect upload(ann, budget, january(3), "k").status() == 403
  })
}

test "a file that an earlier build saved still counts against its first uploader" {
  with_quotas(ten_bytes, () => {
    (ann, bo) = (log_in("ann"), log_in("bo"))
    expect upload(ann, budget, january(1), "B").status() == 201
    kill()
    start([])
    for (volunteer, letter) in [(ann, "x"), (bo, "y")] {
      expect upload(volunteer, budget, january(2), letter.repeat(10)).status() == 403
      expect upload(volunteer, budget, january(2), letter.repeat(9)).status() == 201
    }
  }, shelves.before_rename)
}

test "an earlier build's shelf opens even if its files don't fit, and they can be witnessed" {
  with_quotas(Quotas { max_bytes: 0 }, () => {
    ann = log_in("ann")
    expect upload(ann, budget, january(1), "B").status() == 201
    expect upload(ann, budget, january(2), "").status() == 403
  }, shelves.before_rename)
}

test "a volunteer's captures may fill their quota, and no more" {
  with_quotas(Quotas { ..ten_bytes, max_captures: 2 }, () => {
    ann = sign_up("ann")
    expect upload(ann, budget, january(1), "A").status() == 201
    expect report_absence(ann, budget, january(2)).status() == 201
    expect report_absence(ann, budget, january(3)).status() == 409
    expect upload(ann, budget, january(3), "B").status() == 409
    expect upload(ann, budget, january(1), "A").status() == 200

    // An upload that's past both quotas is refused for its bytes.
    expect upload(ann, budget, january(3), "0123456789").status() == 403
  })
}
