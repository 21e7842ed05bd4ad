// What comes off the drives when the server's copies have gone bad.
import server/scenarios { TestClient }
import ./clients {
  add_drive, backup_of, log_in, new_backup, put_file, request_restore, sample_bytes, sign_up,
}
import ./copying { copy_drive }
import ./main { with_server }
import ./samples { SampleDrive, SampleSize, stock_of }

with scenarios

type Damage = changed(at: Size) | missing | unreadable | short | long

// Where the server keeps its copy of an upload. They count from 0, in the order they were made.
fn stored_name(upload: Size) -> Text {
  var names = List<Text>()
  scenarios.main_host().edit_disk(disk => {
    names = disk.files.keys().filter(name => name.contains("contents/")).sorted()
  })

  names[upload]
}

fn damage(name: Str, how: Damage) {
  scenarios.main_host().edit_disk(disk => {
    edit bytes = disk.files.get(name) else panic("it's stored")
    match how {
      // An empty file has no byte to change or lose, so it gains one.
      :changed(_) | :short if bytes.is_empty() => bytes.push(0)
      :changed(at) => bytes[at % bytes.size] ^= 1
      :missing => _ = disk.files.swap_remove(name)
      :unreadable => disk.denied.push(name)
      :short => _ = bytes.pop()
      :long => bytes.push(0)
    }
  })
}

fn photo(number: Int) -> Text { "photos/{number.zero_pad(3)}.jpg" }

// Returns the id of a restore of 200 photos onto D1.
fn restore_photos(technician: TestClient, customer: TestClient) -> Text {
  paths = List.filled_by(200, at => photo(at + 1))
  backup = backup_of(customer, paths.map(path => (path[..], 20_000)))
  _ = add_drive(technician, "D1", 8_000_000, 512)
  request_restore(customer, backup).text_at("id")
}

test "one damaged photo doesn't keep the others off the drive" {
  set_time_limit(120s)
  with_server(() => {
    (admin, ann) = (log_in("admin"), sign_up("ann"))
    id = restore_photos(admin, ann)
    damage(stored_name(9), :changed(12_345))
    drive = copy_drive(admin, id, 1)
    expect drive.files.size == 199 and drive.damaged == ["files/photos/010.jpg"]
  })
}

test "copies that are missing or have the wrong length are named in order" {
  set_time_limit(120s)
  with_server(() => {
    (admin, ann) = (log_in("admin"), sign_up("ann"))
    id = restore_photos(admin, ann)
    damage(stored_name(199), :long)
    damage(stored_name(9), :short)
    damage(stored_name(0), :missing)
    drive = copy_drive(admin, id, 1)
    expect drive.files.size == 197
    expect drive.damaged == [1, 10, 200].map(number => "files/{photo(number)}")
  })
}

test "damage spoils just the parts that touch its 16 MiB" {
  set_time_limit(5m)
  with_server(() => {
    (admin, ann) = (log_in("admin"), sign_up("ann"))
    backup = new_backup(ann)
    _ = put_file(ann, backup, "film", List.filled(40 << 20, u8('x')))
    _ = add_drive(admin, "D1", 64 << 20, 512, max_file_size: 16 << 20)
    id = request_restore(ann, backup).text_at("id")
    parts = [0, 16 << 20, 32 << 20].map(start => "parts/0/{start.zero_pad(16)}.part")

    damage(stored_name(0), :changed(20_000_000))
    drive = copy_drive(admin, id, 1)
    expect drive.damaged == ["parts/0/0000000016777216.part"]
    expect drive.files.keys() == ["parts/0/REJOIN.txt", parts[0], parts[2]]

    damage(stored_name(0), :changed(0))
    expect copy_drive(admin, id, 1).damaged == parts[..2]

    damage(stored_name(0), :long)
    expect copy_drive(admin, id, 1).damaged == parts
  })
}

data SampleFile { size: SampleSize, damage: Damage? }
type Few<T> = List<T> where 1 <= it.size <= 6

// These files are under 16 MiB, so damage anywhere in one spoils all of its parts.
test "whatever is damaged, a drive gets exactly the rest, and names what it lacks" (
  files: Few<SampleFile>,
  drives: Few<SampleDrive>,
) {
  set_time_limit(5m)
  with_server(() => {
    (admin, ann) = (log_in("admin"), sign_up("ann"))
    for drive in stock_of(drives) {
      _ = add_drive(admin, drive.serial, drive.capacity, drive.block_size, drive.max_file_size)
    }

    paths = List.filled_by(files.size, at => "{at}")
    backup =
      backup_of(ann, List.filled_by(files.size, at => (paths[at][..], files[at].size.bytes())))
    var restore = request_restore(ann, backup)
    if restore.status() == 409 {
      _ = add_drive(admin, "large", 1_000_000, max_file_size: 5000)
      restore = request_restore(ann, backup)
    }

    (id, count) = (restore.text_at("id"), restore.int_at("drives.size"))
    sound = List.filled_by(count, at => copy_drive(admin, id, at + 1))
    names = List.filled_by(files.size, at => stored_name(at))
    for at, file in files {
      if file.damage is some(how) { damage(names[at], how) }
    }

    for at, planned in sound {
      lost = planned.files.keys().filter(name => {
        not name.ends_with("REJOIN.txt") and files[upload_of(name)].damage is not none
      })

      drive = copy_drive(admin, id, at + 1)
      expect drive.damaged == lost
      expect drive.files == planned.files.filter((name, _) => not lost.has(name))
      expect drive.deleted.all(
        (name, size) => planned.files.get(name) is some(good) and size <= good.size
      )
    }
  })
}

// The drawn test names each file by its number, so it's the N of both files/N and parts/N/.
fn upload_of(name: Str) -> Int {
  name.split('/').get(1)?.to_int() else panic("the name has a number")
}
