// Reads a drive's archive as a technician would, with none of the server's own code.
import codec
import sha256
import server/scenarios { Reply, TestClient }

// Both go by names on the drive. `files` is what's left once the damaged names have been deleted,
// and `deleted` has the size of each of those that the archive had.
pub data CopiedDrive { files: Map<Text, List<u8>>, damaged: List<Text>, deleted: Map<Text, Size> }

pub fn download(technician: TestClient, id: Str, number: Int) -> Reply {
  technician.get("/restores/{id}/drives/{number}/archive")
}

pub fn copy_drive(technician: TestClient, id: Str, number: Int) -> CopiedDrive {
  copy_from(download(technician, id, number))
}

// Also checks that the archive ends properly, and that its checksums are those of the files left.
pub fn copy_from(archive: Reply) -> CopiedDrive {
  expect archive.status() == 200
  var members = unpack(archive.bytes())
  (list_name, listed) = members.pop() else panic("the archive is empty")
  serial = list_name.strip_suffix(".sha256") else panic("the checksums aren't last")
  on_drive = "{serial}/"
  var damaged = List<Text>()
  if members.last() is some((name, lines)) and name == "{serial}.damaged" {
    expect lines.ends_with("\n")
    for line in lines.utf8_lossy().lines() { damaged.push(inside(on_drive, line)) }
    _ = members.pop()
  }

  var drive = CopiedDrive { files: Map(), damaged, deleted: Map() }, checksums = ""
  for (path, bytes) in members {
    name = inside(on_drive, path)
    expect not drive.files.has(name) and not drive.deleted.has(name)
    if drive.damaged.has(name) {
      drive.deleted[name] = bytes.size
    } else {
      drive.files[name] = bytes
      checksums.add("{codec.hex(sha256.sha256(bytes))}  {path}\n")
    }
  }

  expect listed.utf8_lossy() == checksums
  drive
}

fn inside(folder: Str, path: Str) -> Text {
  path.strip_prefix(folder) else panic("it's outside the drive's folder")
}

// It doesn't read pax headers.
fn unpack(tar: [u8]) -> List<(Text, List<u8>)> {
  var members = List<(Text, List<u8>)>(), at = 0
  while tar[at] != 0 {
    size = Int(tar[at + 124..at + 135].parse_digits(8) else panic("the size isn't octal"))
    members.push((tar[at..].cut(0).0.utf8_lossy(), tar[at + 512..at + 512 + size]))
    at += 512 + size.round_up(512)
  }

  expect tar[at..] == [u8(0); 1024]
  members
}
