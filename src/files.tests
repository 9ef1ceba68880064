import server/scenarios { anonymous, power_loss, start }
import ./scenes {
  budget, dataset, digest_of, get_file, january, march, path_of, sign_up, upload, with_server,
}

with scenarios

test "anyone gets back the exact bytes, even after a power failure" {
  with_server(() => {
    big5: List<u8> = [0xb9, 0x77, 0xba, 0xe2, 0, '\r', '\n']
    digest = upload(sign_up("ann"), budget, january(1), big5).text_at("file.sha256")
    expect digest == digest_of(big5)

    power_loss()
    start([])
    sent = anonymous().get("/files/{digest}")
    expect sent.status() == 200 and sent.bytes() == big5
    expect sent.header("content-disposition").starts_with("attachment")
  })
}

test "an empty file is a file, and not an absence" {
  with_server(() => {
    expect upload(sign_up("ann"), budget, january(1), "").text_at("file.sha256") == digest_of("")
    expect anonymous().get("/files/{digest_of("")}").status() == 200
  })
}

test "a file that nobody uploaded isn't found" {
  with_server(() => {
    expect anonymous().get("/files/{digest_of("a")}").status() == 404
    expect anonymous().get("/files/a").status() == 404
  })
}

test "a download is resumed only with the etag of the file's latest upload" {
  with_server(() => {
    path = upload(sign_up("ann"), budget, march(1), "roads,120").text_at("file.download")
    ranged = anonymous().with_header("range", "bytes=6-")
    resuming = ranged.with_header("if-range", get_file("roads,120").header("etag"))
    rest = resuming.get(path)
    expect rest.status() == 206 and rest.body == "120"
    whole = ranged.get(path)
    expect whole.status() == 200 and whole.body == "roads,120"

    _ = upload(sign_up("bo"), budget, march(2), "roads,120")
    again = resuming.get(path)
    expect again.status() == 200 and again.body == "roads,120"
  })
}

test "only a download notices that a stored copy is missing" {
  with_server(() => {
    _ = upload(sign_up("ann"), budget, march(1), "roads,120")
    scenarios.remove_file(path_of("roads,120"))
    expect get_file("roads,120").status() == 503
    expect anonymous().get("/healthz").status() == 200
    expect dataset(budget, "2026-03-01").text_at("status") == "confirmed"
  })
}
