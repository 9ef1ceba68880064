import server/scenarios { anonymous, power_loss, start }
import ./scenes { budget, digest_of, january, sign_up, upload, with_server }

with scenarios

test "anyone gets back the exact bytes, even after a power failure" {
  with_server(() => {
    big5: List<u8> = [0xb9, 0x77, 0xba, 0xe2, 0, '\r', '\n']
    digest = upload(sign_up("ann"), budget, january(1), big5).text_at("file.sha256")
    expect digest == digest_of(big5)

    power_loss()
    start([])
    sent = anonymous().get("/files/{digest}")
    expect sent.status() == 200 and sent.bytes() == big5
    expect sent.header("content-disposition").starts_with("attachment")
  })
}

test "an empty file is a file, and not an absence" {
  with_server(() => {
    expect upload(sign_up("ann"), budget, january(1), "").text_at("file.sha256") == digest_of("")
    expect anonymous().get("/files/{digest_of("")}").status() == 200
  })
}

test "a file that nobody uploaded isn't found" {
  with_server(() => {
    expect anonymous().get("/files/{digest_of("a")}").status() == 404
    expect anonymous().get("/files/a").status() == 404
  })
}
