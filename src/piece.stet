// The unit that's assigned to a drive: a whole file, or a part of one.
import ./contents { FileSize }

// The bytes from `start` up to `end`. `file` is the file's position in its backup, in path order.
pub data Piece { file: Size, file_size: FileSize, start: FileSize, end: FileSize }
  where start <= end <= file_size and (start < end or file_size == 0)

pub fn Piece.whole(file: Size, size: FileSize) -> Piece {
  Piece { file, file_size: size, start: 0, end: size }
}

pub fn Piece.length(self) -> FileSize { @end - @start }

pub fn Piece.is_whole(self) -> Bool {
  claim result == (@end - @start == @file_size)

  @start == 0 and @end == @file_size
}

// How claims name a file. The size is part of its name, since a part that gave the wrong one could
// pass for a whole file.
pub data FileId { position: Size, size: FileSize }

pub spec fn Piece.is_of(self, file: FileId) -> Bool {
  @file == file.position and @file_size == file.size
}

// An empty file counts as having byte 0, so that a claim about every byte can't overlook it.
pub spec fn Piece.has_byte(self, file: FileId, byte: Int) -> Bool {
  @is_of(file) and @start <= byte < max(@end, 1)
}

// How many times these pieces hold one byte of a file.
pub spec fn copies(pieces: [Piece], file: FileId, byte: Int) -> Int {
  pieces.count(piece => piece.has_byte(file, byte))
}

// Puts parts that follow one another back together, so that a drive can take their file whole.
pub fn joined(pieces: [Piece]) -> List<Piece> {
  claim every file: FileId {
    every byte: Int { copies(result, file, byte) == copies(pieces, file, byte) }
  }

  claim every piece in pieces {
    if piece.is_whole() { result.has(piece) }
  }

  in_order = pieces.sorted_by(piece => (piece.file, piece.start))
  var runs = List<Piece>()
  for at, piece in in_order {
    invariant every file: FileId {
      every byte: Int {
        copies(runs, file, byte) == copies(in_order[..at], file, byte)
      }
    }

    invariant every done in in_order[..at] {
      if done.is_whole() { runs.has(done) }
    }

    if runs.last() is some(last) and piece.follows(last) {
      runs[runs.size - 1] = Piece { ..last, end: piece.end }
    } else {
      runs.push(piece)
    }
  }

  runs
}

fn Piece.follows(self, earlier: Piece) -> Bool {
  @file == earlier.file and @file_size == earlier.file_size and 0 < @start == earlier.end
}

test "only parts that touch are joined" {
  (file, empty) = (Piece.whole(0, 9), Piece.whole(1, 0))
  (head, middle, tail) =
    (Piece { ..file, end: 3 }, Piece { ..file, start: 3, end: 6 }, Piece { ..file, start: 6 })
  expect joined([tail, empty, head, middle]) == [file, empty]
  expect joined([tail, head]) == [head, tail]
}
