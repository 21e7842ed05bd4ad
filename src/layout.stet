// A restore's drives, what each one holds, and how far it has got.
import server/store
import ./drive { Drive }
import ./load { Load, is_on }
import ./piece { FileId, Piece, copies, joined }
import ./planner { Item, fits_on_any }
import ./selection { BackupFile }

// A failed drive keeps its pieces until it has been replaced, so that they're never unassigned.
pub type DriveStatus = copying | verified | failed | replaced

pub type Progress = in_progress | needs_drives | ready

// `is_needed_first` says that the drive holds something that the customer needs first.
pub data AssignedDrive { load: Load, is_needed_first: Bool, status: DriveStatus = :copying }

// A drive's number is its position here, counting from 1.
pub type Layout { pub readonly drives: List<AssignedDrive> }
  // Each byte stays on as many active drives as it began on.
  claim every method {
    every file: FileId {
      every byte: Int {
        active_copies(@drives, file, byte) == active_copies(old @drives, file, byte)
      }
    }
  }

  // What a drive has been given never changes.
  claim every method {
    @drives.size >= (old @drives).size
      and every at, was in old @drives { @drives[at].load == was.load }
  }

pub Layout is store.Row
pub Layout is Equal

spec fn loads_of(drives: [AssignedDrive]) -> [Load] { drives.map(drive => drive.load) }

// How many times the drives that haven't been replaced hold one byte of a file.
spec fn active_copies(drives: [AssignedDrive], file: FileId, byte: Int) -> Int {
  drives.sum(drive => if drive.status is :replaced {
    0
  } else {
    copies(drive.load.pieces, file, byte)
  })
}

// Whether the drives that are needed first come before all the others.
spec fn is_urgent_first(drives: [AssignedDrive]) -> Bool {
  every later in 0..drives.size {
    every earlier in 0..later {
      if drives[later].is_needed_first { drives[earlier].is_needed_first }
    }
  }
}

pub fn Layout.new(items: [Item], stock: [Drive]) -> Layout {
  spec pieces = items.map(item => item.piece)
  claim if succeeds { is_urgent_first(result.drives) }
  claim if succeeds { planner.is_plan_for(loads_of(result.drives), pieces, stock) }
  claim if succeeds {
    every file: FileId {
      every byte: Int {
        active_copies(result.drives, file, byte) == copies(pieces, file, byte)
      }
    }
  }

  Layout { drives: assign(items, stock) }
}

fn assign(items: [Item], stock: [Drive]) -> List<AssignedDrive> {
  spec pieces = items.map(item => item.piece)
  claim if succeeds { planner.is_plan_for(loads_of(result), pieces, stock) }
  claim if succeeds { is_urgent_first(result) }
  claim if succeeds {
    every drive in result { drive.status is :copying }
  }

  claim if succeeds {
    every file: FileId {
      every byte: Int {
        active_copies(result, file, byte) == copies(pieces, file, byte)
      }
    }
  }

  // A drive is marked just when it holds some of an urgent file.
  claim if succeeds {
    every drive in result {
      drive.is_needed_first == any piece in drive.load.pieces {
        any item in items { item.is_first and item.piece.file == piece.file }
      }
    }
  }

  first_files = Set.of(items.filter(item => item.is_first).map(item => item.piece.file))
  drives = planner.plan(items, stock).map(load => {
    AssignedDrive { load, is_needed_first: load.pieces.any(piece => first_files.has(piece.file)) }
  })

  drives.sorted_by(drive => not drive.is_needed_first)
}

pub fn AssignedDrive.has_failed(self) -> Bool { @status is :failed | :replaced }

pub fn Layout.position_of(self, number: Int) -> Size? {
  if 1 <= number <= @drives.size { number - 1 } else { none }
}

pub fn Layout.progress(self) -> Progress {
  claim (result is :ready) == every drive in @drives { drive.status is :verified | :replaced }

  if @drives.any(drive => drive.status is :failed) { return :needs_drives }
  if @drives.any(drive => drive.status is :copying) { :in_progress } else { :ready }
}

pub type Verdict = passed | failed
pub data AlreadyFailed {}

// A verified drive may still fail, as when it's dropped. A failure is final.
pub fn Layout.report(edit self, at: Size, verdict: Verdict) {
  require at < @drives.size
  claim every other, was in old @drives { other == at or @drives[other] == was }

  match (verdict, @drives[at].has_failed()) {
    (:passed, false) => @drives[at].status = :verified
    (:failed, false) => @drives[at].status = :failed
    (:passed, true) => fail AlreadyFailed {}
    (:failed, true) => {}
  }
}

// Moves what the failed drives held onto drives from the stock. The restore's other drives aren't
// topped up, since a technician may be copying them. `is_first` has a mark for each of the files.
pub fn Layout.replace_failed(edit self, files: [BackupFile], is_first: [Bool], stock: [Drive]) {
  claim if fails { @drives == old @drives }
  claim every at, was in old @drives { was.status is :failed or @drives[at] == was }
  claim if succeeds {
    every drive in @drives { drive.status is not :failed }
  }

  claim if succeeds { is_urgent_first(@drives[(old @drives).size..]) }

  // A whole file stays whole if any drive in stock can hold it.
  claim if succeeds {
    every piece in failed_pieces(old @drives) {
      if piece.is_whole() and fits_on_any(stock, piece.file_size) {
        is_on(loads_of(@drives[(old @drives).size..]), piece)
      }
    }
  }

  items = joined(failed_pieces(@drives))
    .map(piece => Item { piece, path: files[piece.file].path, is_first: is_first[piece.file] })

  replacements = assign(items, stock)
  @drives = retire_failed(@drives) + replacements
}

fn failed_pieces(drives: [AssignedDrive]) -> List<Piece> {
  claim every file: FileId {
    every byte: Int {
      copies(result, file, byte) == failed_copies(drives, file, byte)
    }
  }

  claim every drive in drives {
    if drive.status is :failed {
      every piece in drive.load.pieces { result.has(piece) }
    }
  }

  var pieces = List<Piece>()
  for drive in drives {
    if drive.status is :failed { pieces.extend(drive.load.pieces) }
  }

  pieces
}

spec fn failed_copies(drives: [AssignedDrive], file: FileId, byte: Int) -> Int {
  drives.sum(drive => if drive.status is :failed {
    copies(drive.load.pieces, file, byte)
  } else {
    0
  })
}

fn retire_failed(drives: [AssignedDrive]) -> List<AssignedDrive> {
  claim every file: FileId {
    every byte: Int {
      active_copies(result, file, byte)
        == active_copies(drives, file, byte) - failed_copies(drives, file, byte)
    }
  }

  drives.map(drive => if drive.status is :failed {
    AssignedDrive { ..drive, status: :replaced }
  } else {
    drive
  })
}
