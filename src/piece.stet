// The unit that's assigned to a drive: a whole file, or a part of one.
import ./contents { FileSize }

// The bytes from `start` up to `end`. `file` is the file's position in its backup, in path order.
pub data Piece { file: Size, file_size: FileSize, start: FileSize, end: FileSize }
  where start <= end <= file_size and (start < end or file_size == 0)

pub fn Piece.whole(file: Size, size: FileSize) -> Piece {
  Piece { file, file_size: size, start: 0, end: size }
}

pub fn Piece.length(self) -> FileSize { @end - @start }
pub fn Piece.is_whole(self) -> Bool { @start == 0 and @end == @file_size }

// An empty file counts as having byte 0, so that a claim about every byte can't overlook it.
pub spec fn Piece.has_byte(self, file: Int, byte: Int) -> Bool {
  @file == file and @start <= byte < max(@end, 1)
}

// How many times these pieces hold one byte of a file.
pub spec fn copies(pieces: [Piece], file: Int, byte: Int) -> Int {
  pieces.count(piece => piece.has_byte(file, byte))
}
