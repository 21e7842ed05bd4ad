// The bytes of uploaded files, which are kept in DATA/contents under ids that the store gives out.
// They aren't server/attachments, which only sends a whole file as a whole response, since a
// drive's archive joins ranges of many files.
import codec
import error
import io
import settings
import sha256 { Sha256 }

pub const max_file_bytes = 1 << 44
pub type FileSize = Int where 0 <= it <= max_file_bytes

// The stored bytes never change. A file that's uploaded again gets a new Content.
pub data Content { id: Text, size: FileSize, sha256: Text }

pub type Folder { path: Path }

pub fn open_folder() -> Folder {
  data_folder = settings.path("DATA") else "data"
  folder = Folder { path: "{data_folder}/contents" }
  io.make_folders(folder.path)
  folder
}

fn path_of(id: Str) -> Path { "{settings.Given<Folder>.get().path}/{id}" }

// The bytes are on the disk when this returns. If it fails, some of them may be. The caller limits
// the source to `max_file_bytes`.
pub fn save(id: Str, source: fn() -> List<u8>? fails error.Error) -> Content {
  file = io.open_to_write(path_of(id))
  var hash = Sha256.new()
  while source() is some(chunk) {
    file.write_at_yielding(hash.size(), chunk)
    hash.add(chunk)
  }

  file.sync()
  Content { id, size: hash.size(), sha256: codec.hex(hash.digest()) }
}

// Passes exactly these bytes to `add`, and returns their checksum. If they're the whole file and
// it's been damaged here, this fails at the end, so that nobody blames their own drive.
pub fn Content.read(
  self,
  start: FileSize,
  length: FileSize,
  add: fn([u8]) fails error.Error,
) -> Text {
  require start + length <= @size

  file = io.open(path_of(@id))
  if file.size() != @size {
    fail error.other("the stored content {@id} has the wrong size")
  }

  var hash = Sha256.new()
  file.read_with(start, length, chunk => {
    hash.add(chunk)
    add(chunk)
  })

  checksum = codec.hex(hash.digest())
  if length == @size and checksum != @sha256 {
    fail error.other("the stored content {@id} is damaged")
  }

  checksum
}

pub fn remove(ids: [Text]) {
  {
    for id in ids { io.remove(path_of(id), durable: false) }
    io.sync(settings.Given<Folder>.get().path)
  } catch e {
    fail e.error()
  }
}
