// The routes for the files in a backup.
import error
import json { Json }
import server/http { Request, SignedIn }
import server/saved_state { Tx }
import server/verbs { Verbs }
import ./access
import ./contents { Content }
import ./erasure
import ./pages
import ./paths { TreePath }
import ./spans { Spans }
import ./state { database, State }

pub fn add_routes(edit router: http.Router<Text>) {
  router.read("GET /backups/:id/listing", list)
  router.stream("GET /backups/:id/files/*", download)
  router.with(http.Options { max_body: contents.max_file_bytes, stream_body: true }, group => {
    group.write_stream("PUT /backups/:id/files/*", upload)
  })
}

data FileView is Json { path: Text, size: Int, sha256: Text }

fn view(path: Str, content: Content) -> FileView {
  FileView { path, size: content.size, sha256: content.sha256 }
}

fn upload(
  caller: SignedIn<Text>,
  edit out: http.Stream,
  request: Request,
  id: Str,
  rest: http.Rest,
) {
  path = TreePath.of(rest.text)
    else fail error.bad_request("That path can't be stored.", code: "bad_path")
  check_whole_file(request)
  content_id = database.change(caller, (state, tx) => {
    _ = access.backup_to_change(state, tx.user_id, id)
    new_id = tx.new_id()
    state.uploads.insert(new_id, tx.now)
    new_id
  })

  response = {
    (content, spans) = contents.save(content_id, () => out.next_chunk(request))
    database.change(
      caller,
      (state, tx) => finish_upload(edit state, edit tx, id, path, content, spans),
    )
  } catch e {
    as_cleanup(() => erasure.abandon_upload(content_id))
    fail e
  }

  out.send(response)
}

// The body replaces the stored file, so it can't be a part of the file, or a compressed copy.
fn check_whole_file(request: Request) {
  if request.header("content-range") is some(range) {
    is_whole = request.header("content-length")?.to_int() is some(size)
      and range == "bytes 0-{size - 1}/{size}"
    if not is_whole {
      fail error.bad_request("Upload the whole file.", code: "partial_upload")
    }
  }

  if request.header("content-encoding") is some(coding)
      and coding.lower_ascii() is not "" | "identity" {
    fail error.new(415, "Upload the file with no Content-Encoding.", code: "encoded_upload")
  }
}

fn finish_upload(
  edit state: State,
  edit tx: Tx,
  id: Str,
  path: TreePath,
  content: Content,
  spans: Spans,
) -> http.Response {
  spec key = ((old tx).user_id, id, path)
  claim if succeeds {
    state.files.row(key) == content and not state.uploads.has(content.id)
  }

  claim before erasure.erase_content(id: erased) { (old state).files.row(key)?.id == erased }

  backup = access.backup_to_change(state, tx.user_id, id)
  if state.clashes(backup.customer, id, path) {
    fail error.conflict("A file and a folder can't have the same path.", code: "path_clash")
  }

  state.uploads.remove(content.id)
  if content.has_several_spans() { state.spans.put(content.id, spans) }
  replaced = state.put_file(backup.customer, id, path, content)
  if replaced is some(earlier) { erasure.erase_content(edit state, edit tx, earlier.id) }
  http.json_of(if replaced is none { 201 } else { 200 }, view(path, content))
}

fn download(
  caller: SignedIn<Text>,
  edit out: http.Stream,
  request: Request,
  id: Str,
  rest: http.Rest,
) {
  content = database.read(request, state => {
    backup = access.backup(state, caller.id, id)
    error.found(state.files.get((backup.customer, id, rest.text)))
  })

  name = rest.text.cut_last('/').1 else rest.text
  out.send_with(http.download(name, []), to => {
    to.set_length(content.size)
    content.read(chunk => to.add(chunk))
  })
}

fn list(
  caller: SignedIn<Text>,
  request: Request,
  id: Str,
  wanted: pages.Wanted,
) -> pages.Page<FileView> {
  database.read(request, state => {
    rows = state.files.all().under(access.backup(state, caller.id, id).key())
    pages.of(rows.page(wanted.from, wanted.limit, ((_, _, path), content) => view(path, content)))
  })
}
