// The unit that's assigned to a drive: a whole file, or a part of one.
import ./contents { FileSize }

// The bytes from `start` up to `end`. `file` is the file's position in its backup, in path order.
pub data Piece { file: Size, file_size: FileSize, start: FileSize, end: FileSize }
  where start <= end <= file_size and (start < end or file_size == 0)

pub fn Piece.whole(file: Size, size: FileSize) -> Piece {
  Piece { file, file_size: size, start: 0, end: size }
}

pub fn Piece.length(self) -> FileSize { @end - @start }

pub fn Piece.is_whole(self) -> Bool {
  claim result == (@end - @start == @file_size)

  @start == 0 and @end == @file_size
}

// How claims name a file. The size is part of its name, since a part that gave the wrong one could
// pass for a whole file.
pub data FileId { position: Size, size: FileSize }

pub spec fn Piece.is_of(self, file: FileId) -> Bool {
  @file == file.position and @file_size == file.size
}

// An empty file counts as having byte 0, so that a claim about every byte can't overlook it.
pub spec fn Piece.has_byte(self, file: FileId, byte: Int) -> Bool {
  @is_of(file) and @start <= byte < max(@end, 1)
}

// How many times these pieces hold one byte of a file.
pub spec fn copies(pieces: [Piece], file: FileId, byte: Int) -> Int {
  pieces.count(piece => piece.has_byte(file, byte))
}

// Whether these pieces have each byte of the file once.
pub spec fn add_up_to(pieces: [Piece], file: FileId) -> Bool {
  every byte in 0..max(file.size, 1) { copies(pieces, file, byte) == 1 }
}

// Puts parts that follow one another back together, so that a drive can take their file whole.
pub fn joined(pieces: [Piece]) -> List<Piece> {
  claim every file: FileId {
    every byte: Int { copies(result, file, byte) == copies(pieces, file, byte) }
  }

  claim every piece in pieces {
    if piece.is_whole() { result.has(piece) }
  }

  claim every file: FileId {
    if add_up_to(pieces, file) { result.has(Piece.whole(file.position, file.size)) }
  }

  in_order = pieces.sorted_by(piece => piece.rank())
  var runs = List<Piece>()
  for at, piece in in_order {
    invariant every file: FileId {
      every byte: Int {
        copies(runs, file, byte) == copies(in_order[..at], file, byte)
      }
    }

    invariant every done in in_order[..at] {
      if done.is_whole() { runs.has(done) }
    }

    invariant is_joined(runs)
    invariant every run in runs { at > 0 and run.rank() <= in_order[at - 1].rank() }

    if runs.last() is some(last) and piece.follows(last) {
      runs[runs.size - 1] = Piece { ..last, end: piece.end }
    } else {
      runs.push(piece)
    }
  }

  prove every file: FileId {
    if add_up_to(pieces, file) { runs.has(Piece.whole(file.position, file.size)) }
  } by {
    joined_file_is_whole(runs, file)
  }

  runs
}

fn Piece.rank(self) -> (Size, FileSize, FileSize) { (@file, @file_size, @start) }

fn Piece.follows(self, earlier: Piece) -> Bool {
  @file == earlier.file and @file_size == earlier.file_size and 0 < @start == earlier.end
}

spec fn is_joined(runs: [Piece]) -> Bool {
  (every j in 0..runs.size {
    every i in 0..j { runs[i].rank() <= runs[j].rank() }
  }) and every i in 1..runs.size { not runs[i].follows(runs[i - 1]) }
}

// If the run with byte 0 stopped short, the next one would either overlap it or follow it.
proof fn joined_file_is_whole(runs: [Piece], file: FileId) {
  require is_joined(runs), add_up_to(runs, file)
  claim runs.has(Piece.whole(file.position, file.size))

  if runs.find_where(run => run.has_byte(file, 0)) is some(at) and runs[at].end < file.size {
    end = runs[at].end
    prove copies(runs, file, end) == 1
    if runs.find_where(run => run.has_byte(file, end)) is some(later) {
      next = runs[at + 1]

      // It doesn't follow, so its first byte is in both.
      prove next.is_of(file) and next.start < end
      prove copies(runs[..at + 1], file, next.start) >= 1
      prove copies(runs[at + 1..], file, next.start) >= 1
    }
  }
}

test "only parts that touch are joined" {
  (file, empty) = (Piece.whole(0, 9), Piece.whole(1, 0))
  (head, middle, tail) =
    (Piece { ..file, end: 3 }, Piece { ..file, start: 3, end: 6 }, Piece { ..file, start: 6 })
  expect joined([tail, empty, head, middle]) == [file, empty]
  expect joined([tail, head]) == [head, tail]
}
