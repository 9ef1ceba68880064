import random
import tasks
import server/scenarios { anonymous, count_files_containing, kill, power_loss, Reply, start, wait }
import ./scenes { budget, get_file, history, march, path_of, sign_up, upload, with_server }

with scenarios

// `cut` has the size that's left, `altered` the place of the byte, and `overwritten` the path of
// another file's copy.
type Damage = cut(Size) | altered(Size) | overwritten(Text) | removed

fn damage(bytes: Str, how: Damage) {
  path = path_of(bytes)
  var stored = scenarios.read_file_bytes(path) else panic("the copy is sound so far")
  match how {
    :cut(size) => stored.truncate(size)
    :altered(at) => stored[at] ^= 1
    :overwritten(other) => stored = scenarios.read_file_bytes(other) else panic("it's there")
    :removed => return scenarios.remove_file(path)
  }

  scenarios.write_file(path, stored)
}

test "an upload mends a copy that was cut short, altered or removed" {
  // The last two only harm what the library stores after the file's bytes.
  how: Damage = each(:cut(100), :altered(5_000), :removed, :cut(10_001), :altered(10_001))
  (was_running, is_resent) = (each(true, false), each(true, false))
  roads = "roads,120\n".repeat(1_000)
  with_server(() => {
    (ann, bo) = (sign_up("ann"), sign_up("bo"))
    first = upload(ann, budget, march(1), roads)
    if not was_running { kill() }
    damage(roads, how)
    if not was_running { start([]) }
    expect get_file(roads).status() == 503

    if is_resent {
      expect upload(ann, budget, march(1), roads).status() == 200
    } else {
      expect upload(bo, budget, march(2), roads).status() == 201
    }

    expect get_file(roads).body == roads
    kill()
    start([])
    expect get_file(roads).body == roads

    expect anonymous().get("/captures/{first.text_at("id")}").body == first.body
    expect history(budget).int_at("period_count") == 1
    for count in ["witness_count", "sighting_count"] {
      expect history(budget).int_at("periods.0.versions.0.{count}") == if is_resent { 1 } else { 2 }
    }
  })
}

// A file is sound from each upload of it until it's next damaged. No download meets the damage, so
// the server never hears of it.
test "an accepted upload downloads whole, and spoils no sound file" (seed: u64) {
  set_time_limit(120s)
  files: List<Text> = ["roads,120", "roads,121", "pm2.5,12\n".repeat(8_000)]
  with_server(() => {
    people = [sign_up("ann"), sign_up("bo")]
    var rng = random.new(seed), sound = Set<Text>()
    for turn in 0..12 {
      file = files[rng.below(files.size)]
      match rng.below(6) {
        0 => {
          power_loss()
          start([])
        }
        1 | 2 => if sound.swap_remove(file) {
          place = rng.below(file.size)
          var kinds: List<Damage> = [:cut(place), :altered(place), :removed]
          for other in sound { kinds.push(:overwritten(path_of(other))) }
          damage(file, kinds[rng.below(kinds.size)])
        }
        else => {
          var sender = people[rng.below(2)]
          if rng.below(2) == 0 { sender = sender.with_header("idempotency-key", "key{turn}") }
          expect upload(sender, budget, march(1 + rng.below(2)), file).status() is 200 | 201
          sound.add(file)
        }
      }

      for whole in sound { expect get_file(whole).body == whole }
    }

    // Neither a duplicate nor a damaged copy takes lasting space.
    for file in files { _ = upload(people[0], budget, march(3), file) }
    wait(10s)
    for file in files { expect count_files_containing(file[..9]) == 1 }
  })
}

test "uploads that race to mend a copy all succeed, and one of theirs is kept" {
  with_server(() => {
    people = [sign_up("ann"), sign_up("bo"), sign_up("cy")]
    _ = upload(people[0], budget, march(1), "roads,120")
    damage("roads,120", :cut(5))
    simulate(only: [], () => tasks.each_index(people.size, i => {
      expect upload(people[i], budget, march(2), "roads,120").status() == 201
      expect get_file("roads,120").body == "roads,120"
    }))

    wait(10s)
    expect count_files_containing("roads") == 1
  })
}

// This runs many times, each with a crash, a power loss or a disk fault at a different point.
test "whatever fails, an accepted upload has mended its file, and none spoils a sound one" {
  set_time_limit(120s)
  was_sound = each(true, false)
  with_server(() => {
    ann = sign_up("ann")
    _ = upload(ann, budget, march(1), "roads,120")
    if not was_sound { damage("roads,120", :cut(5)) }
    reply = simulate(() => upload(ann, budget, march(2), "roads,120"))

    // An upload that got no answer may still have saved its capture.
    if was_sound or reply.end is :status(200 | 201) or scenarios.stored_rows("captures").size == 2 {
      expect get_file("roads,120").body == "roads,120"
    }
  })
}

test "an upload isn't accepted if the disk fails before its file is mended" {
  syncs = each(0..8)
  with_server(() => {
    ann = sign_up("ann")
    _ = upload(ann, budget, march(1), "roads,120")
    damage("roads,120", :removed)
    scenarios.set_disk_fault(:error_after(syncs), optional: true)
    is_accepted = upload(ann, budget, march(2), "roads,120").end is :status(201)
    expect is_accepted == (get_file("roads,120").body == "roads,120")
  })
}

test "a sound file downloads whole while duplicates replace its copy" {
  with_server(() => {
    ann = sign_up("ann")
    _ = upload(ann, budget, march(1), "roads,120")
    simulate(only: [], () => tasks.each_index(2, task => {
      if task == 0 {
        for _ in 0..2 {
          expect upload(ann, budget, march(1), "roads,120").status() == 200
        }
      } else {
        for _ in 0..6 { expect get_file("roads,120").body == "roads,120" }
      }
    }))
  })
}
