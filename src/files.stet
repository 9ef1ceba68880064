// The routes for one file, which is named by its SHA-256.
import error
import server/attachments
import server/http { Anyone, Request }
import server/verbs { Verbs }
import ./sighting { Digest }
import ./state { database }

pub fn add_routes(edit router: http.Router<Text>) { router.stream("GET /files/:sha256", download) }

// A file is only ever sent as a download, so that a captured page can't run as part of this site.
fn download(_: Anyone, edit out: http.Stream, request: Request, sha256: Digest) {
  loop {
    file = error.found(database.state().files.get(sha256))
    folder = database.upload_folder()
    attachments.send(request, folder, file, "application/octet-stream", sha256, edit out) catch e {
      // An upload may have replaced that copy before it was opened.
      if out.status() == 0 and database.state().files.get(sha256) != file { continue }
      fail e
    }

    return
  }
}
