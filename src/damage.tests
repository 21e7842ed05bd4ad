// What comes off the drives when the server's copies have gone bad.
import json
import tasks
import server/scenarios {
  DiskFault, TestClient, power_loss, set_disk_fault, start, wait, write_bytes, write_bytes_until,
}
import ./clients {
  add_drive, backup_of, drive_places, fetch_list, log_in, new_backup, post_parcel, post_receipt,
  put_address, put_file, request_restore, sample_bytes, sign_up, verify,
}
import ./copying { copy_drive, copy_from, download }
import ./main { with_server }
import ./samples { SampleDrive, SampleSize, stock_of }
import ./scenes { Scene, with_three_drives, with_two_files }
import ./stored_copies { Damage, damage, mend, stored_name, stored_names }

with scenarios

fn marks_on(client: TestClient, id: Str, number: Int) -> Int {
  client.get("/restores/{id}").int_at("drives.{number - 1}.damaged")
}

// The names in the list that's fetched for drive 1.
fn fetched_names(client: TestClient, id: Str) -> List<Text> {
  fetch_list(client, id, 1).body.lines().map(line => copy line[66..])
}

// The paths that a query lists, over all of its pages.
fn paths_found(client: TestClient, id: Str, query: Str) -> List<Text> {
  var paths = List<Text>(), from = ""
  loop {
    page = json.parse(client.get("/restores/{id}/files?{query}&from={from}").body)
    for file in page.at("items").items() { paths.push(file.at("path").text()) }
    from = page.at("next").opt_text() else return paths
  }
}

fn photo(number: Int) -> Text { "photos/{number.zero_pad(3)}.jpg" }

// Returns the id of a restore of 200 photos onto D1.
fn restore_photos(technician: TestClient, customer: TestClient) -> Text {
  paths = List.filled_by(200, at => photo(at + 1))
  backup = backup_of(customer, paths.map(path => (path[..], 20_000)))
  _ = add_drive(technician, "D1", 8_000_000, 512)
  request_restore(customer, backup).text_at("id")
}

test "one damaged photo doesn't keep the others off the drive" {
  set_time_limit(120s)
  with_server(() => {
    (admin, ann) = (log_in("admin"), sign_up("ann"))
    id = restore_photos(admin, ann)
    damage(stored_name(9), :changed(12_345))
    expect marks_on(ann, id, 1) == 0
    drive = copy_drive(admin, id, 1)
    expect drive.files.size == 199 and drive.damaged == ["files/photos/010.jpg"]
    expect marks_on(ann, id, 1) == 1
    expect ann.get("/restores/{id}").text_at("drives.0.status") == "copying"
    expect paths_found(ann, id, "damaged=true") == [photo(10)]
    others = paths_found(ann, id, "damaged=false")
    expect others.size == 199 and not others.has(photo(10))

    mend(stored_name(9), sample_bytes(photo(10), 20_000))
    mended = copy_drive(admin, id, 1)
    expect mended.files.size == 200 and mended.damaged.is_empty()
    expect marks_on(ann, id, 1) == 0
  })
}

test "a verified drive keeps its marks, and its replacement begins with none" {
  set_time_limit(120s)
  with_server(() => {
    (admin, ann) = (log_in("admin"), sign_up("ann"))
    id = restore_photos(admin, ann)
    damage(stored_name(9), :changed(12_345))
    _ = copy_drive(admin, id, 1)
    expect verify(admin, id, 1, "passed").text_at("status") == "ready"
    expect marks_on(ann, id, 1) == 1

    mend(stored_name(9), sample_bytes(photo(10), 20_000))
    expect copy_drive(admin, id, 1).files.size == 200
    expect marks_on(ann, id, 1) == 1
    power_loss()
    start([])
    expect marks_on(ann, id, 1) == 1

    _ = add_drive(admin, "D2", 8_000_000, 512)
    expect verify(admin, id, 1, "failed").text_at("drives.0.status") == "replaced"
    expect marks_on(ann, id, 2) == 0 and paths_found(ann, id, "damaged=true").is_empty()
    expect copy_drive(admin, id, 2).files.size == 200
  })
}

// Returns the id of a restore of "a", "b" and "c" onto D1.
fn restore_letters(technician: TestClient, customer: TestClient, size: Int = 100) -> Text {
  backup = backup_of(customer, [("a", size), ("b", size), ("c", size)])
  _ = add_drive(technician, "D1", 4000 + 3 * size)
  request_restore(customer, backup).text_at("id")
}

test "a download of a verified drive adds marks, and the restore stays ready" {
  with_server(() => {
    (admin, ann) = (log_in("admin"), sign_up("ann"))
    id = restore_letters(admin, ann)
    damage(stored_name(0), :short)
    _ = copy_drive(admin, id, 1)
    _ = verify(admin, id, 1, "passed")
    mend(stored_name(0), sample_bytes("a", 100))
    damage(stored_name(1), :short)
    expect copy_drive(admin, id, 1).damaged == ["files/b"]
    expect marks_on(ann, id, 1) == 2 and ann.get("/restores/{id}").text_at("status") == "ready"
  })
}

test "the customer alone can list their damaged files, by path and in pages" {
  with_server(() => {
    (admin, ann) = (log_in("admin"), sign_up("ann"))
    id = restore_letters(admin, ann)
    for upload in [0, 2] { damage(stored_name(upload), :changed(0)) }
    _ = copy_drive(admin, id, 1)
    page = ann.get("/restores/{id}/files")
    expect [0, 1, 2].map(at => page.json_at("items.{at}.damaged")) == ["true", "false", "true"]
    expect paths_found(ann, id, "damaged=true&limit=1") == ["a", "c"]
    expect paths_found(ann, id, "damaged=true&path=c") == ["c"]
    expect paths_found(ann, id, "damaged=false&path=c").is_empty()
    expect ann.get("/restores/{id}/files?damaged=maybe").status() == 400
    expect sign_up("bo").get("/restores/{id}/files?damaged=true").status() == 404

    // A drive is active until it's replaced.
    expect verify(admin, id, 1, "failed").text_at("status") == "needs_drives"
    expect paths_found(ann, id, "damaged=true") == ["a", "c"]
  })
}

test "a split file is damaged if it has a mark on any of its drives" {
  with_server(() => {
    (admin, ann) = (log_in("admin"), sign_up("ann"))
    for serial in ["D1", "D2"] { _ = add_drive(admin, serial, 12_000, 512) }
    id = request_restore(ann, backup_of(ann, [("film", 15_001), ("tax", 100)])).text_at("id")
    damage(stored_name(0), :changed(0))
    _ = copy_drive(admin, id, 1)
    expect marks_on(ann, id, 1) == 1 and marks_on(ann, id, 2) == 0
    expect paths_found(ann, id, "drive=2&damaged=true") == ["film"]
    expect paths_found(ann, id, "drive=2&damaged=false") == ["tax"]

    second = copy_drive(admin, id, 2)
    expect second.damaged == ["parts/0/0000000000009728.part"]
    expect second.files.keys() == ["parts/0/REJOIN.txt", "files/tax"]
  })
}

test "asking for an archive's headers changes no mark" {
  with_server(() => {
    (admin, ann) = (log_in("admin"), sign_up("ann"))
    id = restore_letters(admin, ann)
    damage(stored_name(0), :short)
    _ = copy_drive(admin, id, 1)
    mend(stored_name(0), sample_bytes("a", 100))
    expect admin.call("HEAD", "/restores/{id}/drives/1/archive", "").status() == 405
    expect marks_on(ann, id, 1) == 1
  })
}

test "whatever fails, an archive that ends has saved its marks and a list, and no status changes" {
  set_time_limit(120s)
  with_server(() => {
    (admin, ann) = (log_in("admin"), sign_up("ann"))
    id = restore_letters(admin, ann)
    damage(stored_name(1), :changed(0))
    replies = simulate(() => tasks.map_index(2, _ => download(admin, id, 1)))
    power_loss()
    start([])

    // A read that fails makes another file damaged too.
    for reply in replies {
      if reply.end is :status(200) {
        expect copy_from(reply, 1).damaged.has("files/b") and marks_on(ann, id, 1) >= 1
        list = fetch_list(ann, id, 1)
        expect list.status() == 200 and not list.body.contains("files/b")
        expect list.body.lines().size + marks_on(ann, id, 1) == 3
      }
    }

    expect ann.get("/restores/{id}").text_at("drives.0.status") == "copying"
  })
}

test "on a failing disk, an archive ends just if it has no marks or list to save" {
  (fault, status) = each((DiskFault.full, 507), (DiskFault.error, 503))
  with_server(() => {
    (admin, ann) = (log_in("admin"), sign_up("ann"))
    id = restore_letters(admin, ann)
    set_disk_fault(fault)
    expect download(admin, id, 1).status() == status
    set_disk_fault(:ok)
    wait(1m)
    _ = copy_drive(admin, id, 1)

    set_disk_fault(fault)
    expect copy_drive(admin, id, 1).files.size == 3
    damage(stored_name(0), :short)
    expect download(admin, id, 1).status() == status

    set_disk_fault(:ok)
    wait(1m)
    expect copy_drive(admin, id, 1).damaged == ["files/a"] and marks_on(ann, id, 1) == 1
  })
}

// Returns the id of a restore in which "a" has a mark but has been mended, and the other two files
// have gone bad. The connection "slow" has asked for its drive, and has stopped reading within "a".
fn begin_slow_download(technician: TestClient, customer: TestClient) -> Text {
  id = restore_letters(technician, customer, 300_000)
  damage(stored_name(0), :short)
  _ = copy_drive(technician, id, 1)
  mend(stored_name(0), sample_bytes("a", 300_000))
  for upload in [1, 2] { damage(stored_name(upload), :short) }
  headers = technician.headers.map(((name, value)) => "{name}: {value}\r\n").join("")
  request = "GET /restores/{id}/drives/1/archive HTTP/1.1\r\nhost: localhost\r\n{headers}\r\n"
  _ = write_bytes_until("slow", request, 0s, _ => true)
  wait(1s)
  id
}

type Interruption = passed | failed | closed

test "a report or a closing during a download is kept, and the archive still ends" {
  meanwhile = each(Interruption.all)
  with_server(() => {
    (admin, ann) = (log_in("admin"), sign_up("ann"))
    id = begin_slow_download(admin, ann)
    _ = match meanwhile {
      :closed => admin.delete("/restores/{id}")
      :passed | :failed => verify(admin, id, 1, meanwhile.name)
    }

    rest = write_bytes("slow", [], 10s).bytes()
    expect rest.contains("D1.damaged") and rest.ends_with("\r\n0\r\n\r\n")
    restore = ann.get("/restores/{id}")
    match meanwhile {
      :passed => expect restore.text_at("status") == "ready" and marks_on(ann, id, 1) == 3
      :failed => expect restore.text_at("status") == "needs_drives" and marks_on(ann, id, 1) == 3
      :closed => expect restore.status() == 404
    }

    list = fetch_list(ann, id, 1)
    match meanwhile {
      :passed => expect list.status() == 200 and list.body == ""
      :failed => expect list.text_at("error") == "already_failed"
      :closed => expect list.status() == 404 and scenarios.stored_rows("checksums").is_empty()
    }
  })
}

test "a drive is shipped and delivered with its marks" {
  with_three_drives(scene => {
    Scene { admin, ann, id, .. } = scene
    damage(stored_name(0), :changed(0))
    _ = copy_drive(admin, id, 1)
    scene.pass(1)
    scene.ship(1)
    expect marks_on(ann, id, 1) == 1 and paths_found(ann, id, "damaged=true") == ["work/tax"]
    expect post_receipt(ann, id, 1, "received").text_at("drives.0.status") == "delivered"
    expect marks_on(ann, id, 1) == 1 and paths_found(ann, id, "damaged=true") == ["work/tax"]
  })
}

test "a download that's under way changes no mark or list of a drive that's shipped, even if it fails" {
  is_lost = each(false, true)
  with_server(() => {
    (admin, ann) = (log_in("admin"), sign_up("ann"))
    id = begin_slow_download(admin, ann)
    _ = verify(admin, id, 1, "passed")
    _ = put_address(ann, id, "1 Elm St")
    expect post_parcel(admin, id, [1], "T1", "1 Elm St").status() == 201
    if is_lost { _ = verify(admin, id, 1, "failed") }

    rest = write_bytes("slow", [], 10s).bytes()
    expect rest.contains("D1.damaged") and rest.ends_with("\r\n0\r\n\r\n")
    expect marks_on(ann, id, 1) == 1 and paths_found(ann, id, "damaged=true") == ["a"]
    expect is_lost or fetched_names(ann, id) == ["files/b", "files/c"]
  })
}

test "a download that's given up changes no mark or list" {
  with_server(() => {
    (admin, ann) = (log_in("admin"), sign_up("ann"))
    id = begin_slow_download(admin, ann)
    scenarios.close("slow")
    wait(5m)
    expect marks_on(ann, id, 1) == 1 and fetched_names(ann, id) == ["files/b", "files/c"]
  })
}

test "copies that are missing or have the wrong length are named in order" {
  set_time_limit(120s)
  with_server(() => {
    (admin, ann) = (log_in("admin"), sign_up("ann"))
    id = restore_photos(admin, ann)
    damage(stored_name(199), :long)
    damage(stored_name(9), :short)
    damage(stored_name(0), :missing)
    drive = copy_drive(admin, id, 1)
    expect drive.files.size == 197
    expect drive.damaged == [1, 10, 200].map(number => "files/{photo(number)}")
    expect marks_on(ann, id, 1) == 3
  })
}

test "damage spoils just the parts that touch its 16 MiB" {
  set_time_limit(5m)
  with_server(() => {
    (admin, ann) = (log_in("admin"), sign_up("ann"))
    backup = new_backup(ann)
    _ = put_file(ann, backup, "film", List.filled(40 << 20, u8('x')))
    _ = add_drive(admin, "D1", 64 << 20, 512, max_file_size: 16 << 20)
    id = request_restore(ann, backup).text_at("id")
    parts = [0, 16 << 20, 32 << 20].map(start => "parts/0/{start.zero_pad(16)}.part")

    damage(stored_name(0), :changed(20_000_000))
    drive = copy_drive(admin, id, 1)
    expect drive.damaged == ["parts/0/0000000016777216.part"]
    expect drive.files.keys() == ["parts/0/REJOIN.txt", parts[0], parts[2]]

    damage(stored_name(0), :changed(0))
    _ = verify(admin, id, 1, "passed")
    expect copy_drive(admin, id, 1).damaged == parts[..2]
    expect marks_on(ann, id, 1) == 1
    expect fetched_names(ann, id) == ["parts/0/REJOIN.txt", parts[2]]

    damage(stored_name(0), :long)
    expect copy_drive(admin, id, 1).damaged == parts
  })
}

test "a replaced drive still shows its mark for a missing copy, and a replan then changes nothing" {
  with_two_files(scene => {
    Scene { admin, ann, backup, id } = scene
    damage(stored_name(1), :missing)
    expect ann.get("/backups/{backup}/files/b").status() == 503
    _ = copy_drive(admin, id, 1)
    expect fetched_names(ann, id) == ["files/a"]

    _ = add_drive(admin, "D2", 100_000, 512)
    replaced = verify(admin, id, 1, "failed")
    expect replaced.text_at("drives.0.status") == "replaced" and marks_on(ann, id, 1) == 1
    expect replaced.text_at("drives.1.status") == "copying" and marks_on(ann, id, 2) == 0

    _ = add_drive(admin, "D3", 100_000, 512)
    replanned = admin.post("/restores/{id}/replan", "")
    expect replanned.status() == 200 and replanned.body == replaced.body
    expect drive_places(admin).get("D3") == "stock"
  })
}

test "a drive's own list leaves a file out until it's mended" {
  with_two_files(scene => {
    Scene { admin, ann, id, .. } = scene
    damage(stored_name(0), :changed(0))
    drive = copy_drive(admin, id, 1)
    expect drive.own_names() == ["files/b"] and drive.damaged == ["files/a"]
    expect marks_on(ann, id, 1) == 1

    mend(stored_name(0), "abc")
    expect copy_drive(admin, id, 1).own_names() == ["files/a", "files/b"]
  })
}

test "if everything is damaged, a drive's own list is empty, and fits even on a full drive" {
  capacity = each(100_000, 1024)
  with_two_files(capacity, scene => {
    for upload in [0, 1] { damage(stored_name(upload), :changed(0)) }
    archive = download(scene.admin, scene.id, 1)
    drive = copy_from(archive, 1)
    expect drive.own_list == "" and drive.files.is_empty()
    expect archive.bytes().contains(
      "e3b0c44298fc1c149afbf4c8996fb92427ae41e4649b934ca495991b7852b855  D1/drive-1.sha256\n"
    )
  })
}

test "a drive's own list doesn't take a damaged file's room" {
  how = each(Damage.changed(0), Damage.missing)
  with_two_files(capacity: 1024, scene => {
    damage(stored_name(0), how)
    drive = copy_drive(scene.admin, scene.id, 1)
    expect drive.files.keys() == ["files/b"] and drive.own_list is none
  })
}

data SampleFile { size: SampleSize, damage: Damage? }
type Few<T> = List<T> where 1 <= it.size <= 6

// These files are under 16 MiB, so damage anywhere in one spoils all of its parts.
test "whatever is damaged, a drive gets exactly the rest, and names what it lacks" (
  files: Few<SampleFile>,
  drives: Few<SampleDrive>,
) {
  set_time_limit(5m)
  with_server(() => {
    (admin, ann) = (log_in("admin"), sign_up("ann"))
    var stock = stock_of(drives)
    for drive in stock {
      _ = add_drive(admin, drive.serial, drive.capacity, drive.block_size, drive.max_file_size)
    }

    paths = List.filled_by(files.size, at => "{at}")
    backup =
      backup_of(ann, List.filled_by(files.size, at => (paths[at][..], files[at].size.bytes())))
    var restore = request_restore(ann, backup)
    for limit in [5000, 1_000_000] {  // The first makes parts, unless rule 3 keeps the files whole.
      if restore.status() != 409 { break }
      _ = add_drive(admin, "large{limit}", 1_000_000, max_file_size: limit)
      stock.push(samples.drive("large{limit}", 1_000_000, max_file_size: limit))
      restore = request_restore(ann, backup)
    }

    (id, count) = (restore.text_at("id"), restore.int_at("drives.size"))
    sound = List.filled_by(count, at => copy_drive(admin, id, at + 1))
    names = stored_names()
    for at, file in files {
      if file.damage is some(how) { damage(names[at], how) }
    }

    for at, planned in sound {
      lost = planned.files.keys().filter(name => {
        not name.ends_with("REJOIN.txt") and files[upload_of(name)].damage is not none
      })

      drive = copy_drive(admin, id, at + 1)
      expect drive.damaged == lost
      expect fetch_list(ann, id, at + 1).body == drive.checksums()
      expect marks_on(ann, id, at + 1) == Set.of(lost.map(name => upload_of(name))).size
      expect drive.files == planned.files.filter((name, _) => not lost.has(name))
      expect drive.deleted.all(
        (name, size) => planned.files.get(name) is some(good) and size <= good.size
      )

      serial = restore.text_at("drives.{at}.serial")
      listed_drive = stock.first_where(one => one.serial == serial) else panic("it's in the stock")
      drive.expect_to_fit(listed_drive, planned.sizes())
    }

    var good = List<Text>(), bad = List<Text>()
    for at, file in files {
      if file.damage is none { good.push(paths[at]) } else { bad.push(paths[at]) }
    }

    expect paths_found(ann, id, "damaged=true") == bad
      and paths_found(ann, id, "damaged=false") == good
  })
}

// The drawn test names each file by its number, so it's the N of both files/N and parts/N/.
fn upload_of(name: Str) -> Int {
  name.split('/').get(1)?.to_int() else panic("the name has a number")
}
