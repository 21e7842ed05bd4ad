// These check the rules on the bytes that leave the server, with none of its own arithmetic.
import json
import time
import server/scenarios { TestClient }
import ./clients {
  add_drive, backup_of, fetch_list, log_in, request_restore, sample_bytes, sign_up, verify,
}
import ./copying { copy_drive, fits }
import ./drive { Drive }
import ./main { with_server }
import ./samples { SampleDrive, SampleSize, stock_of }
import ./scenes { Scene, with_three_drives, with_two_files }
import ./stored_copies { Damage, damage, stored_name }

with scenarios

// The names and sizes of what the customer is told is on a drive.
fn shown_on_drive(client: TestClient, id: Str, number: Int) -> List<(Text, Int)> {
  page = json.parse(client.get("/restores/{id}/files?drive={number}").body)
  var shown = List<(Text, Int)>()
  for file in page.at("items").items() {
    for place in file.at("places").items() {
      if place.at("drive").int() == number {
        shown.push((place.at("name").text(), place.at("length").int()))
      }
    }
  }

  shown.sorted()
}

// Copies the active drives into one folder, as the customer would.
fn merge_drives(technician: TestClient, id: Str, stock: [Drive]) -> Map<Text, List<u8>> {
  restore = technician.get("/restores/{id}")
  var merged = Map<Text, List<u8>>()
  for at in 0..restore.int_at("drives.size") {
    shown = shown_on_drive(technician, id, at + 1)
    if restore.text_at("drives.{at}.status") == "replaced" {
      expect shown.is_empty()
      continue
    }

    copied = copy_drive(technician, id, at + 1)
    files = copied.files
    expect copied.damaged.is_empty()
    expect fetch_list(technician, id, at + 1).body == copied.checksums()
    sizes: List<(Text, Int)> = files.map((name, bytes) => (name, bytes.size))
    expect shown == sizes.filter(((name, _)) => not name.ends_with("REJOIN.txt")).sorted()
    serial = restore.text_at("drives.{at}.serial")
    drive = stock.first_where(drive => drive.serial == serial) else panic("it's from the stock")
    copied.expect_to_fit(drive, copied.sizes())
    for name, bytes in files {
      expect not merged.has(name) or (name.ends_with("REJOIN.txt") and merged.get(name) == bytes)
      if name.ends_with(".part") { expect files.has("{name.cut_last('/').0}/REJOIN.txt") }
      if name.ends_with("REJOIN.txt") { expect bytes.contains("restore {id}") }
      merged[name] = bytes
    }
  }

  merged
}

type Few<T> = List<T> where 1 <= it.size <= 8

test "after any failures, the drives hold the files exactly, and none is overfilled" (
  sizes: Few<SampleSize>,
  drives: Few<SampleDrive>,
  failures: [u8; 2],
) {
  set_time_limit(5m)
  with_server(() => {
    (admin, ann) = (log_in("admin"), sign_up("ann"))
    var stock = stock_of(drives)
    for drive in stock { register(admin, drive) }
    paths = List.filled_by(sizes.size, at => "{at / 3}/{at}")
    backup = backup_of(ann, List.filled_by(sizes.size, at => (paths[at][..], sizes[at].bytes())))
    var reply = request_restore(ann, backup, first: [paths[sizes.size - 1]])
    if reply.status() == 409 {
      add_large_drive(admin, edit stock)
      reply = request_restore(ann, backup)
    }

    id = reply.text_at("id")
    planned = merge_drives(admin, id, stock)
    for at, size in sizes {
      expect planned.has("files/{paths[at]}") == stock.any(drive => fits([size.bytes()], drive))
    }

    for failure in failures {
      reply = verify(admin, id, 1 + Int(failure) % reply.int_at("drives.size"), "failed")
      if reply.text_at("status") == "needs_drives" {
        add_large_drive(admin, edit stock)
        reply = admin.post("/restores/{id}/replan", "")
      }
    }

    merged = merge_drives(admin, id, stock)
    for at, path in paths {
      names = merged.keys().sorted().filter(name => {
        name == "files/{path}" or (name.starts_with("parts/{at}/") and name.ends_with(".part"))
      })

      expect not names.is_empty()
      expect names.flat_map(name => copy (merged.get(name) else panic("it's listed")))
        == sample_bytes(path, sizes[at].bytes())
    }
  })
}

fn register(technician: TestClient, drive: Drive) {
  Drive { serial, capacity, block_size, max_file_size } = drive
  expect add_drive(technician, serial, capacity, block_size, max_file_size).status() == 201
}

fn add_large_drive(technician: TestClient, edit stock: List<Drive>) {
  drive = samples.drive("large{stock.size}", 1_000_000)
  register(technician, drive)
  stock.push(drive)
}

test "a verified drive's archive stays the same when the rest of its file is cut up again" {
  with_server(() => {
    (admin, ann) = (log_in("admin"), sign_up("ann"))
    for (serial, capacity) in [("A", 10_000), ("B", 10_000), ("C", 7000), ("D", 7000)] {
      _ = add_drive(admin, serial, capacity)
    }

    id = request_restore(ann, backup_of(ann, [("film", 14_000)])).text_at("id")
    before = admin.get("/restores/{id}/drives/2/archive")
    _ = verify(admin, id, 2, "passed")
    expect verify(admin, id, 1, "failed").int_at("drives.size") == 4
    expect before.status() == 200
      and admin.get("/restores/{id}/drives/2/archive").bytes() == before.bytes()
    expect admin.get("/restores/{id}/drives/1/archive").text_at("error") == "already_failed"
    expect ann.get("/restores/{id}/drives/2/archive").status() == 403
  })
}

test "a file that's been damaged on the server isn't sent as if it were good" {
  with_server(() => {
    (admin, ann) = (log_in("admin"), sign_up("ann"))
    _ = add_drive(admin, "A", 10_000)
    backup = backup_of(ann, [("letter", 6)])
    id = request_restore(ann, backup).text_at("id")
    damage(stored_name(0), each(Damage.changed(1), Damage.short))
    expect copy_drive(admin, id, 1).damaged == ["files/letter"]
    expect ann.get("/backups/{backup}/files/letter").status() == 500
  })
}

test "a part that has been damaged on the server isn't sent as if it were good" {
  with_server(() => {
    (admin, ann) = (log_in("admin"), sign_up("ann"))
    for serial in ["A", "B"] { _ = add_drive(admin, serial, 12_000) }
    id = request_restore(ann, backup_of(ann, [("film", 15_001)])).text_at("id")
    (at, number) = each((0, 1), (8999, 1), (9000, 2), (15_000, 2))
    damage(stored_name(0), :changed(at))
    expect copy_drive(admin, id, number).files.keys() == ["parts/0/REJOIN.txt"]
  })
}

// Returns the id of a restore of these files onto D1, whose blocks are 512 bytes.
fn restore_onto(files: [(Str, Int)], capacity: Int, max_file_size: Int = 1 << 40) -> Text {
  ann = sign_up("ann")
  _ = add_drive(log_in("admin"), "D1", capacity, 512, max_file_size)
  request_restore(ann, backup_of(ann, files)).text_at("id")
}

test "a drive gets its own list just if there's a block for it" {
  (capacity, has_list) = each((6144, false), (6655, false), (6656, true))
  with_server(() => {
    id = restore_onto([("tax", 6000)], capacity)
    drive = copy_drive(log_in("admin"), id, 1)
    expect drive.files.keys() == ["files/tax"] and (drive.own_list is not none) == has_list
  })
}

test "a drive gets its own list just if that's within its file limit" {
  (limit, has_list) = each((2249, false), (2250, true))
  with_server(() => {
    paths = List.filled_by(30, at => at.zero_pad(2))  // Each has a line of 75 bytes.
    id = restore_onto(paths.map(path => (path[..], 1)), 100_000, limit)
    drive = copy_drive(log_in("admin"), id, 1)
    expect drive.files.size == 30 and (drive.own_list is not none) == has_list
  })
}

test "a drive's own list may take the room that the instructions didn't need" {
  with_server(() => {
    id = restore_onto([("film", 8192)], 12_288, max_file_size: 4096)
    admin = log_in("admin")
    expect admin.get("/restores/{id}").int_at("drives.0.used") == 12_288
    expect copy_drive(admin, id, 1).own_list is not none
  })
}

test "a drive lists its files, and the list isn't one of its pieces" {
  with_three_drives(scene => {
    Scene { admin, ann, id, .. } = scene
    drive = copy_drive(admin, id, 1)
    expect drive.files.keys() == ["files/work/tax"] and drive.damaged.is_empty()
    expect drive.own_list
      == "dc86903a9192771d246adf3d8f39f59423f8ee965494cd4c7477125f99357422  files/work/tax\n"
    expect ann.get("/restores/{id}").int_at("drives.0.pieces") == 1
    expect ann.get("/restores/{id}/files").int_at("items.size") == 3
  })
}

test "a replacement's list has its own number, and the other drives don't change" {
  with_three_drives(scene => {
    Scene { admin, id, .. } = scene
    before = copying.download(admin, id, 1)
    _ = add_drive(admin, "D4", 8000, 512)
    _ = verify(admin, id, 2, "failed")
    drive = copy_drive(admin, id, 4)
    expect drive.files.keys() == ["files/music/b"]
    expect drive.own_list
      == "16f8f9da50187ede57dc842a76735f995003ba214a75973ce0834bb5c4855ecc  files/music/b\n"
    expect before.status() == 200 and copying.download(admin, id, 1).bytes() == before.bytes()
  })
}

test "a drive's own list has a split file's instructions, and then its parts" {
  with_server(() => {
    id = restore_onto([("vm/disk", 10_000)], 100_000, max_file_size: 4096)
    expect copy_drive(log_in("admin"), id, 1).own_names() == [
      "parts/0/REJOIN.txt",
      "parts/0/0000000000000000.part",
      "parts/0/0000000000004096.part",
      "parts/0/0000000000008192.part",
    ]
  })
}

test "an archive has a fixed order, mode and time, and is the same after a restart" {
  with_two_files(scene => {
    Scene { admin, ann, id, .. } = scene
    requested = ann.get("/restores/{id}").text_at("requested_at")
    whole_second = time.parse("{requested[..19]}Z") else panic("it's a time")
    scenarios.wait(1h)
    archive = copying.download(admin, id, 1).bytes()
    members = copying.unpack(archive)
    expect members.map(member => member.path)
      == ["D1/files/a", "D1/files/b", "D1/drive-1.sha256", "D1.sha256"]
    for member in members {
      expect member.mode == 0o644 and member.modified_seconds == whole_second.seconds()
    }

    scenarios.start([])
    expect copying.download(admin, id, 1).bytes() == archive
  })
}
