import json
import server/scenarios { anonymous, kill, Reply, start }
import ./scenes { budget, digest_of, history, march, sign_up, upload, with_server }

with scenarios

fn download(bytes: Str) -> Reply { anonymous().get("/files/{digest_of(bytes)}") }

// Returns where the shelf keeps its copy of the file, if it has one.
fn path_of(bytes: Str) -> Text? {
  row = try scenarios.stored_rows("files").first_where(it => it.key == digest_of(bytes))
  "data/blobs/{json.parse(row.value).at("blob").at("blob$").text()}"
}

// `cut` has the size that's left, and `altered` the place of the byte.
type Damage = cut(Size) | altered(Size) | removed

fn damage(bytes: Str, how: Damage) {
  path = path_of(bytes) else panic("it was uploaded")
  var stored = scenarios.read_file_bytes(path) else panic("the copy is sound so far")
  match how {
    :cut(size) => stored.truncate(size)
    :altered(at) => stored[at] ^= 1
    :removed => return scenarios.remove_file(path)
  }

  scenarios.write_file(path, stored)
}

test "an upload mends a copy that was cut short, altered or removed" {
  how: Damage = each(:cut(100), :altered(5_000), :removed)
  (was_running, is_resent) = (each(true, false), each(true, false))
  roads = "roads,120\n".repeat(1_000)
  with_server(() => {
    (ann, bo) = (sign_up("ann"), sign_up("bo"))
    first = upload(ann, budget, march(1), roads)
    if not was_running { kill() }
    damage(roads, how)
    if not was_running { start([]) }
    expect download(roads).status() == 503

    if is_resent {
      expect upload(ann, budget, march(1), roads).status() == 200
    } else {
      expect upload(bo, budget, march(2), roads).status() == 201
    }

    expect download(roads).body == roads
    kill()
    start([])
    expect download(roads).body == roads

    expect anonymous().get("/captures/{first.text_at("id")}").body == first.body
    expect history(budget).int_at("period_count") == 1
    for count in ["witness_count", "sighting_count"] {
      expect history(budget).int_at("periods.0.versions.0.{count}") == if is_resent { 1 } else { 2 }
    }
  })
}
