import system { FakeDisk }

with Fs, Disk, FileInfo, FileControl = FakeDisk.new(),
  settings.Given = settings.give(Folder { path: "contents" })

const uploaded = "0123456789"

// Reads two parts of a file whose spans have four bytes, and which the disk now has as `stored`.
fn read_two(stored: [u8], parts: [(FileSize, FileSize); 2]) -> List<u8> {
  io.make_folders("contents")
  io.save("contents/id", stored)
  var spans = Spans(4), sent = List<u8>()
  for chunk in uploaded.bytes.chunks(3) { spans.add(chunk) }
  content = Content { id: "id", size: uploaded.size, sha256: "" }
  content.read_parts(
    spans,
    reader => for (start, end) in parts {
      checksum = reader.read(start, end, chunk => sent.extend(chunk))
      expect checksum == codec.hex(sha256.sha256(stored[start..end]))
    },
  )

  sent
}

test "any two parts are read exactly, unless they touch a damaged span" {
  var parts = List<(FileSize, FileSize)>()
  for end in 1..=uploaded.size {
    for start in 0..end { parts.push((start, end)) }
  }

  var stored = copy uploaded.bytes
  damage = each(0..10)
  stored[damage] = 'x'
  for first in parts {
    for second in parts {
      both = [first, second]
      if both.any(((start, end)) => start / 4 <= damage / 4 <= (end - 1) / 4) {
        expect read_two(stored, both) fails error.Error { .. }
      } else {
        expect read_two(stored, both)
          == both.flat_map(((start, end)) => copy uploaded.bytes[start..end])
      }
    }
  }
}
