import gzip
import tasks
import server/scenarios { count_files_containing, power_loss, start, wait }
import ./clients { new_backup, put_file, sign_up }
import ./main { with_server }

with scenarios

test "a file survives a power loss, and can be replaced" {
  with_server(() => {
    ann = sign_up("ann")
    id = new_backup(ann)
    reply = put_file(ann, id, "docs/a%20b.txt", "abc")
    expect reply.status() == 201 and reply.text_at("path") == "docs/a b.txt"
    expect reply.text_at("sha256").starts_with("ba7816bf8f01cfea")

    power_loss()
    start([])
    expect ann.get("/backups/{id}/files/docs/a%20b.txt").body == "abc"
    expect put_file(ann, id, "docs/a%20b.txt", "longer").status() == 200
    expect ann.get("/backups/{id}/files/docs/a%20b.txt").body == "longer"
    backup = ann.get("/backups/{id}")
    expect backup.int_at("files") == 1 and backup.int_at("bytes") == 6
  })
}

test "the tail of a resumed upload doesn't replace the file" {
  with_server(() => {
    ann = sign_up("ann")
    id = new_backup(ann)
    _ = put_file(ann, id, "a", "0123456789")
    reply = put_file(ann.with_header("content-range", "bytes 7-9/10"), id, "a", "789")
    expect ann.get("/backups/{id}/files/a").body == "0123456789"
    expect reply.status() == 400 and reply.text_at("error") == "partial_upload"
  })
}

test "an upload is stored just when its body is the whole file, as it is" {
  file = "abcd".bytes
  var uploads: List<(Text, Text, List<u8>)> = [
    ("content-encoding", "Identity", file),
    ("content-encoding", "gzip", gzip.compress(file)),
    ("content-encoding", "identity, gzip", gzip.compress(file)),
  ]
  for end in 1..=file.size {
    for start in 0..end {
      uploads.push(("content-range", "bytes {start}-{end - 1}/{file.size}", file[start..end]))
    }
  }

  with_server(() => {
    ann = sign_up("ann")
    id = new_backup(ann)
    for (header, value, body) in uploads {
      _ = put_file(ann, id, "a", "old")
      is_stored = put_file(ann.with_header(header, value), id, "a", body).status() == 200
      expect is_stored == (body == file)
      expect ann.get("/backups/{id}/files/a").body == if is_stored { "abcd" } else { "old" }
    }
  })
}

test "a file can't have a folder's path, or be inside another file" {
  with_server(() => {
    ann = sign_up("ann")
    id = new_backup(ann)
    for path in ["a/b/c", "a/b/cd", "a/bc"] { expect put_file(ann, id, path, "").status() == 201 }
    for path in ["a", "a/b", "a/b/c/d/e"] { expect put_file(ann, id, path, "").status() == 409 }
    expect put_file(ann, id, "x".repeat(256), "").status() == 400
  })
}

test "files are listed in pages" {
  with_server(() => {
    ann = sign_up("ann")
    id = new_backup(ann)
    for path in ["c", "a", "b"] { _ = put_file(ann, id, path, "") }
    page = ann.get("/backups/{id}/listing?limit=2")
    expect page.int_at("items.size") == 2 and page.text_at("items.0.path") == "a"
    last = ann.get("/backups/{id}/listing?from={page.text_at("next")}")
    expect last.text_at("items.0.path") == "c" and last.json_at("next") == "null"
  })
}

test "whatever fails while two uploads race, the file is one whole version" {
  with_server(() => {
    ann = sign_up("ann")
    id = new_backup(ann)
    _ = put_file(ann, id, "a", "old diary")
    replies = simulate(() => tasks.map_index(2, i => put_file(ann, id, "a", "diary {i}")))
    body = ann.get("/backups/{id}/files/a").body
    was_acknowledged = replies.any(reply => reply.end is :status(200))
    expect body == "diary 0" or body == "diary 1" or (body == "old diary" and not was_acknowledged)
    expect ann.get("/backups/{id}").int_at("bytes") == body.size

    // Only that version stays on the disk.
    power_loss()
    start([])
    wait(1h)
    expect count_files_containing("diary") == 1
  })
}
