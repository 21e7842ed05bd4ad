// A checksum for each span of a stored file, so that a part of the file can be checked for damage
// without reading all of it. They're CRCs, which cost next to nothing beside the file's SHA-256.
import crc
import server/store

pub type SpanBytes = Int where 1 <= it <= 1 << 30
pub const usual_span_bytes = 1 << 24

// The checksums of the `size` bytes that have been added. The last span may be short.
pub type Spans {
  pub readonly span_bytes: SpanBytes,
  pub readonly size: Size = 0,
  checksums: List<u64> = [],
}

pub Spans is store.Row

pub fn Spans.new(span_bytes: SpanBytes = usual_span_bytes) -> Spans { Spans { span_bytes } }

pub fn Spans.add(edit self, bytes: [u8]) {
  var rest = bytes
  while not rest.is_empty() {
    filled = @size % @span_bytes
    if filled == 0 { @checksums.push(0) }
    next = rest.first_items(@span_bytes - filled)
    edit checksum = @checksums[@checksums.size - 1]
    checksum = crc.crc64(checksum, next)
    @size += next.size
    rest = rest[next.size..]
  }
}

// The positions of the spans in which `seen`, which begins at the offset `start`, differs from
// this.
pub fn Spans.differences(self, start: Size, seen: Spans) -> List<Size> {
  require start % @span_bytes == 0 and seen.span_bytes == @span_bytes

  first = start / @span_bytes
  var positions = List<Size>()
  for at, checksum in seen.checksums {
    if checksum != @checksums[first + at] { positions.push(first + at) }
  }

  positions
}
