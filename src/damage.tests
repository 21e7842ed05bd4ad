// What comes off the drives when the server's copies have gone bad.
import server/scenarios { TestClient }
import ./clients { add_drive, backup_of, log_in, request_restore, sign_up }
import ./copying { copy_drive }
import ./main { with_server }

with scenarios

type Damage = changed(at: Size) | missing | unreadable | short | long

// Where the server keeps its copy of an upload. They count from 0, in the order they were made.
fn stored_name(upload: Size) -> Text {
  var names = List<Text>()
  scenarios.main_host().edit_disk(disk => {
    names = disk.files.keys().filter(name => name.contains("contents/")).sorted()
  })

  names[upload]
}

fn damage(name: Str, how: Damage) {
  scenarios.main_host().edit_disk(disk => {
    edit bytes = disk.files.get(name) else panic("it's stored")
    match how {
      :changed(at) => bytes[at] ^= 1
      :missing => _ = disk.files.swap_remove(name)
      :unreadable => disk.denied.push(name)
      :short => _ = bytes.pop()
      :long => bytes.push(0)
    }
  })
}

fn photo(number: Int) -> Text { "photos/{number.zero_pad(3)}.jpg" }

// Returns the id of a restore of 200 photos onto D1.
fn restore_photos(technician: TestClient, customer: TestClient) -> Text {
  paths = List.filled_by(200, at => photo(at + 1))
  backup = backup_of(customer, paths.map(path => (path[..], 20_000)))
  _ = add_drive(technician, "D1", 8_000_000, 512)
  request_restore(customer, backup).text_at("id")
}

test "one damaged photo doesn't keep the others off the drive" {
  set_time_limit(120s)
  with_server(() => {
    (admin, ann) = (log_in("admin"), sign_up("ann"))
    id = restore_photos(admin, ann)
    damage(stored_name(9), :changed(12_345))
    drive = copy_drive(admin, id, 1)
    expect drive.files.size == 199 and drive.damaged == ["files/photos/010.jpg"]
  })
}
