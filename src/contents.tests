import system { FakeDisk }

with Fs, Disk, FileInfo, FileControl = FakeDisk.new(),
  settings.Given = settings.give(Folder { path: "contents" })

const uploaded = "0123456789"

type Part = (FileSize, FileSize)

// Reads parts of a file whose spans have four bytes, and which the disk now has as `stored`.
// Returns the bytes of each, or none if it's damaged. `once_open` runs before the first is read.
fn read_parts<E>(stored: [u8], parts: [Part], once_open: fn() fails E) -> List<List<u8>?> {
  io.make_folders("contents")
  io.save("contents/id", stored)
  var spans = Spans(4), sent = List<(Part, List<u8>)>()
  for chunk in uploaded.bytes.chunks(3) { spans.add(chunk) }
  content = Content { id: "id", size: uploaded.size, sha256: "" }
  var reader = content.part_reader(spans) else panic("its length is right")
  once_open()
  for (start, end) in parts {
    var bytes = List<u8>()
    checksum = reader.read(start, end, chunk => bytes.extend(chunk))
    expect bytes.size == end - start and checksum == codec.hex(sha256.sha256(bytes))
    sent.push(((start, end), bytes))
  }

  damaged = reader.finish()
  sent.map((((start, end), bytes)) => if damaged.touch(start, end) { none } else { bytes })
}

// What `read_parts` should return if the bytes at these offsets are bad.
fn expected(parts: [Part], bad: [Int]) -> List<List<u8>?> {
  parts.map(((start, end)) => if bad.any(at => start / 4 <= at / 4 <= (end - 1) / 4) {
    none
  } else {
    copy uploaded.bytes[start..end]
  })
}

test "any two parts are read exactly, unless they touch a damaged span" {
  var parts = List<Part>()
  for end in 1..=uploaded.size {
    for start in 0..end { parts.push((start, end)) }
  }

  var stored = copy uploaded.bytes
  damage = each(0..10)
  stored[damage] = 'x'
  for first in parts {
    for second in parts {
      both = [first, second]
      expect read_parts(stored, both, () => {}) == expected(both, [damage])
    }
  }
}

const thirds: List<Part> = [(0, 3), (3, 8), (8, 10)]

test "a read that fails spoils just the parts that touch its span" {
  expect read_parts(uploaded, thirds, () => Disk.read_at_yielding.answer_next(:failed(:other)))
    == expected(thirds, [0])
}

test "a file that shrinks while it's read still gives each part its length" {
  size = each(0..10)
  expect read_parts(uploaded, thirds, () => io.open_to_write("contents/id").resize(size))
    == expected(thirds, List.filled_by(10 - size, at => size + at))
}

test "a whole file that can't be read is damaged, even if it's all zeros" {
  io.make_folders("contents")
  bytes = List.filled(100_000, u8(0))
  io.save("contents/id", bytes)
  content = Content { id: "id", size: bytes.size, sha256: codec.hex(sha256.sha256(bytes)) }
  reader = content.reader() else panic("its length is right")
  expect reader.read_whole(_ => {})

  var sent = 0
  Disk.read_at_yielding.answer_next(:failed(:other))
  expect not reader.read_whole(chunk => sent += chunk.size)
  expect sent == bytes.size
}

test "running out of file handles isn't taken for damage" {
  Disk.open.answer_next(:failed(:too_many))
  expect Content { id: "id", size: 0, sha256: "" }.reader() fails io.Error { reason: :too_many, .. }
}
