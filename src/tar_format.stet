// Writes the framing of a POSIX tar archive of plain files: each file is its `header`, its bytes
// and its `padding`, and the archive ends with `end_marker`.

const record_bytes = 512
const max_plain_name_bytes = 100
const max_plain_size = (1 << 33) - 1  // eleven octal digits

pub const end_marker = [u8(0); 2 * record_bytes]

pub fn padding(size: Size) -> [u8] { end_marker[..size.round_up(record_bytes) - size] }

// A name or a size that the plain header can't hold goes in a pax header before it.
pub fn header(name: Str, size: Size, modified: Moment) -> List<u8> {
  if name.size <= max_plain_name_bytes and name.is_ascii() and size <= max_plain_size {
    return plain_header(name, size, modified, "0")
  }

  attributes = pax_attribute("path", name) + pax_attribute("size", "{size}")
  concat([
    plain_header("pax-header", attributes.size, modified, "x"),
    attributes,
    padding(attributes.size),
    plain_header("see-pax-header", if size <= max_plain_size { size } else { 0 }, modified, "0"),
  ])
}

// An attribute begins with its length, which counts its own digits.
fn pax_attribute(key: Str, value: Str) -> Text {
  rest = " {key}={value}\n"
  var length = rest.size
  while "{length}".size + rest.size != length { length += 1 }
  "{length}{rest}"
}

fn plain_header(name: Str, size: Size, modified: Moment, kind: Str) -> List<u8> {
  var record = copy name.bytes
  record.grow_to(max_plain_name_bytes, 0)
  record.extend(octal(0o644, 8) + octal(0, 8) + octal(0, 8))  // mode, owner and group
  record.extend(octal(size, 12) + octal(modified.seconds(), 12))

  // The checksum counts its own field as spaces.
  checksum_at = record.size
  record.extend("        {kind}")
  record.grow_by(max_plain_name_bytes, 0)  // a link's target
  record.extend("ustar\0" + "00")
  record.grow_to(record_bytes, 0)
  checksum = octal(record.sum(byte => Int(byte)), 7)
  for at, byte in checksum.bytes { record[checksum_at + at] = byte }
  record
}

fn octal(number: Int, field_bytes: Size) -> Text { number.to_radix(8, field_bytes - 1) + "\0" }

expect [0, 1, 512].map(size => padding(size).size) == [0, 511, 0]

test "an attribute's length is right on both sides of a power of ten" {
  attribute = pax_attribute("path", "a".repeat(each(0..1100)))
  expect attribute.cut(' ').0.to_int() == attribute.size
}

test "a pax header is added just when the plain one can't hold the name or the size" {
  expect header("a".repeat(100), (1 << 33) - 1, Moment.epoch()).size == 512
  expect header("a".repeat(101), 1, Moment.epoch()).contains("111 path=aaa")
  expect header("a", 1 << 33, Moment.epoch()).contains("19 size=8589934592\n")
}
