// A portable drive, and what a file costs on it.
import json { Json }

const serial_characters = ascii_set_where(c => c is 'A'..='Z' | 'a'..='z' | '0'..='9' | '-' | '_')

// It's also the name of the top folder in the drive's archive.
pub type Serial = Text
  where 1 <= it.size <= 64 and it.bytes.all(c => serial_characters.has(c)),
    "must be 1 to 64 letters, digits, hyphens or underscores"

pub const max_capacity = 1 << 50
pub type Capacity = Int where 1 <= it <= max_capacity
pub type BlockSize = Int where 1 <= it <= 1 << 30

// The room that each part of a split file sets aside for its rejoining instructions. Every drive
// has to allow a file of that size.
pub const instructions_bytes = 2048
pub type FileLimit = Int where instructions_bytes <= it <= max_capacity

pub data Drive {
  serial: Serial,
  capacity: Capacity,
  block_size: BlockSize,
  max_file_size: FileLimit,
}

pub Drive is Json

// The bytes that a file of this size takes up on the drive.
pub fn Drive.rounded(self, size: Size) -> Int {
  claim result % @block_size == 0 and size <= result < size + @block_size

  (size + @block_size - 1) / @block_size * @block_size
}

// Whether a file of this size would fit whole, if the drive were empty.
pub fn Drive.can_hold(self, size: Size) -> Bool {
  size <= @max_file_size and @rounded(size) <= @capacity
}

// Whether one more file would fit, on a drive that has files of the sizes in `beside`.
pub fn Drive.can_add(self, size: Size, beside: [Size]) -> Bool {
  spec taken = beside.sum(other => other.ceil_div(@block_size) * @block_size)
  claim result
    == (size <= @max_file_size and size.ceil_div(@block_size) * @block_size + taken <= @capacity)

  size <= @max_file_size and @rounded(size) + beside.sum(other => @rounded(other)) <= @capacity
}

// Files cost the same on drives that have the same format.
pub fn Drive.format(self) -> (Int, Int) { (@block_size, @max_file_size) }

test "a drive holds a file that's within its limit and whose blocks fit" {
  drive = Drive { serial: "A", capacity: 10_000, block_size: 4096, max_file_size: 9000 }
  expect [0, 1, 4096, 4097].map(size => drive.rounded(size)) == [0, 4096, 4096, 8192]
  expect drive.can_hold(8192) and not drive.can_hold(8193)

  larger = Drive { ..drive, capacity: 12_288 }
  expect larger.can_hold(9000) and not larger.can_hold(9001)
}
