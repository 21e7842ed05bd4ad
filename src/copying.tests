// Reads a drive's archive as a technician would, with none of the server's own code.
import codec
import sha256
import server/scenarios { Reply, TestClient }
import ./drive { Drive }

// These go by names on the drive. `files` is what's left once the damaged names have been deleted,
// and `deleted` has the size of each of those that the archive had. `own_list` is the text of the
// drive's own checksum list, which isn't among `files`.
pub data CopiedDrive {
  files: Map<Text, List<u8>> = Map(),
  damaged: List<Text>,
  deleted: Map<Text, Size> = Map(),
  own_list: Text? = none,
}

pub fn download(technician: TestClient, id: Str, number: Int) -> Reply {
  technician.get("/restores/{id}/drives/{number}/archive")
}

pub fn copy_drive(technician: TestClient, id: Str, number: Int) -> CopiedDrive {
  copy_from(download(technician, id, number), number)
}

// Also checks that the archive ends properly, and that its checksums are those of the files left.
pub fn copy_from(archive: Reply, number: Int) -> CopiedDrive {
  expect archive.status() == 200
  var members = unpack(archive.bytes())
  list = members.pop() else panic("the archive is empty")
  serial = list.path.strip_suffix(".sha256") else panic("the checksums aren't last")
  on_drive = "{serial}/"
  var damaged = List<Text>()
  if members.last() is some(last) and last.path == "{serial}.damaged" {
    expect last.bytes.ends_with("\n")
    for line in last.bytes.utf8_lossy().lines() { damaged.push(inside(on_drive, line)) }
    _ = members.pop()
  }

  var drive = CopiedDrive { damaged }, checksums = ""
  for member in members {
    Member { path, bytes, .. } = member
    name = inside(on_drive, path)
    expect not drive.files.has(name) and not drive.deleted.has(name) and drive.own_list is none
    if drive.damaged.has(name) {
      drive.deleted[name] = bytes.size
      continue
    }

    checksums.add(checksum_line(path, bytes))
    if name == "drive-{number}.sha256" {
      expect bytes.utf8_lossy() == drive.checksums()
      drive.own_list = bytes.utf8_lossy()
    } else {
      drive.files[name] = bytes
    }
  }

  expect list.bytes.utf8_lossy() == checksums
  drive
}

fn checksum_line(name: Str, bytes: [u8]) -> Text { "{codec.hex(sha256.sha256(bytes))}  {name}\n" }

// What the drive's own list should say, whether or not it has one.
pub fn CopiedDrive.checksums(self) -> Text {
  @files.map((name, bytes) => checksum_line(name, bytes)).join("")
}

pub fn CopiedDrive.own_names(self) -> List<Text> {
  (@own_list else panic("the drive has no list")).lines().map(line => copy line[66..])
}

pub fn CopiedDrive.sizes(self) -> List<Int> { @files.map((_, bytes) => Int(bytes.size)) }

pub fn fits(sizes: [Int], drive: Drive) -> Bool {
  sizes.all(size => size <= drive.max_file_size)
    and sizes.sum(size => size.round_up(drive.block_size)) <= drive.capacity
}

// Checks that the drive isn't overfilled, and lacks its own list only if that would overfill it.
// `planned` has the sizes of all that the drive gets when nothing is damaged.
pub fn CopiedDrive.expect_to_fit(self, drive: Drive, planned: [Int]) {
  expect fits(planned, drive)
  expect (@own_list is not none) == fits(planned + [@checksums().size], drive)
}

fn inside(folder: Str, path: Str) -> Text {
  path.strip_prefix(folder) else panic("it's outside the drive's folder")
}

pub data Member { path: Text, mode: Int, modified_seconds: Int, bytes: List<u8> }

// It doesn't read pax headers.
pub fn unpack(tar: [u8]) -> List<Member> {
  var members = List<Member>(), at = 0
  while tar[at] != 0 {
    size = octal(tar[at + 124..at + 135])
    members.push(Member {
      path: tar[at..].cut(0).0.utf8_lossy(),
      mode: octal(tar[at + 100..at + 107]),
      modified_seconds: octal(tar[at + 136..at + 147]),
      bytes: tar[at + 512..at + 512 + size],
    })

    at += 512 + size.round_up(512)
  }

  expect tar[at..] == [u8(0); 1024]
  members
}

fn octal(field: [u8]) -> Int {
  Int(field.parse_digits(8) else panic("the field isn't octal"))
}
