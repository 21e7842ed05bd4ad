// A restore's drives, what each one holds, and how far it has got.
import server/store
import ./drive { Drive }
import ./load { Load, is_on }
import ./piece { FileId, Piece, copies, joined }
import ./planner { Item, fits_on_any, is_from_stock }
import ./selection { BackupFile }

// A failed drive keeps its pieces until it has been replaced, so that they're never unassigned.
pub type DriveStatus = copying | verified | shipped | delivered | failed | replaced

// A drive never goes back a step, and a failure is final.
table may_become(was: DriveStatus, now: DriveStatus) -> Bool {
  :replaced  | :failed                => false
  _          | :failed or :replaced   => true
  :copying   | _                      => true
  :verified  | :verified or :shipped  => true
  :shipped   | :shipped or :delivered => true
  :delivered | :delivered             => true
  _          | _                      => false
}

pub type Progress = in_progress | needs_drives | ready | shipped | delivered

// `is_needed_first` says that the drive holds something that the customer needs first. `damaged`
// has the files that have a mark on it, because a download found them or their parts damaged.
// `was_shipped` stays set when the drive fails.
pub data AssignedDrive {
  load: Load,
  is_needed_first: Bool,
  status: DriveStatus = :copying,
  damaged: Set<Size> = Set(),
  was_shipped: Bool = false,
} where status is :failed | :replaced or was_shipped == (status is :shipped | :delivered)

// A drive's number is its position here, counting from 1.
pub type Layout { pub readonly drives: List<AssignedDrive> }
  // Each byte stays on as many active drives as it began on.
  claim every method {
    every file: FileId {
      every byte: Int {
        active_copies(@drives, file, byte) == active_copies(old @drives, file, byte)
      }
    }
  }

  // What a drive has been given never changes.
  claim every method {
    @drives.size >= (old @drives).size
      and every at, was in old @drives { @drives[at].load == was.load }
  }

  // Nor does its urgency. A verdict is never undone, and nor is a mark once there's a verdict.
  claim every method { @continues(old self) }

pub Layout is store.Row
pub Layout is Equal

pub spec fn loads_of(drives: [AssignedDrive]) -> [Load] { drives.map(drive => drive.load) }

// How many times the drives that haven't been replaced hold one byte of a file.
pub spec fn active_copies(drives: [AssignedDrive], file: FileId, byte: Int) -> Int {
  drives.sum(drive => if drive.status is :replaced {
    0
  } else {
    copies(drive.load.pieces, file, byte)
  })
}

// Whether the drives that are needed first come before all the others.
pub spec fn is_urgent_first(drives: [AssignedDrive]) -> Bool {
  every later in 0..drives.size {
    every earlier in 0..later {
      if drives[later].is_needed_first { drives[earlier].is_needed_first }
    }
  }
}

// Whether a drive is marked just when it holds some of an urgent file.
pub spec fn marks_urgent(drives: [AssignedDrive], is_urgent: fn(Size) -> Bool) -> Bool {
  every drive in drives {
    drive.is_needed_first == any piece in drive.load.pieces { is_urgent(piece.file) }
  }
}

spec fn has_urgent_item(items: [Item], file: Size) -> Bool {
  any item in items { item.is_first and item.piece.file == file }
}

// Whether each file that these drives have all of is whole, unless no drive in stock could hold it.
pub spec fn splits_only_oversized(drives: [AssignedDrive], stock: [Drive]) -> Bool {
  every file: FileId {
    if fits_on_any(stock, file.size)
        and every byte in 0..max(file.size, 1) { active_copies(drives, file, byte) == 1 } {
      is_on(loads_of(drives), Piece.whole(file.position, file.size))
    }
  }
}

pub fn Layout.new(items: [Item], stock: [Drive]) -> Layout {
  spec pieces = items.map(item => item.piece)
  claim if succeeds {
    marks_urgent(result.drives, file => has_urgent_item(items, file))
  }

  claim if succeeds { is_urgent_first(result.drives) }
  claim if succeeds {
    every drive in result.drives { drive.is_new() }
  }

  claim if succeeds { planner.is_plan_for(loads_of(result.drives), pieces, stock) }
  claim if succeeds {
    every file: FileId {
      every byte: Int {
        active_copies(result.drives, file, byte) == copies(pieces, file, byte)
      }
    }
  }

  claim if fails { planner.plan failed _ }

  Layout { drives: assign(items, stock) }
}

fn assign(items: [Item], stock: [Drive]) -> List<AssignedDrive> {
  spec pieces = items.map(item => item.piece)
  claim if succeeds { planner.is_plan_for(loads_of(result), pieces, stock) }
  claim if succeeds { marks_urgent(result, file => has_urgent_item(items, file)) }
  claim if succeeds { is_urgent_first(result) }
  claim if succeeds {
    every drive in result { drive.is_new() }
  }

  claim if succeeds {
    every file: FileId {
      every byte: Int {
        active_copies(result, file, byte) == copies(pieces, file, byte)
      }
    }
  }

  first_files = Set.of(items.filter(item => item.is_first).map(item => item.piece.file))
  drives = planner.plan(items, stock).map(load => {
    AssignedDrive { load, is_needed_first: load.pieces.any(piece => first_files.has(piece.file)) }
  })

  drives.sorted_by(drive => not drive.is_needed_first)
}

pub proof fn holds_only_items(drives: [AssignedDrive], items: [Item], stock: [Drive]) {
  require planner.is_plan_for(loads_of(drives), items.map(item => item.piece), stock)
  claim every drive in drives {
    every piece in drive.load.pieces {
      any item in items { item.piece.file == piece.file }
    }
  } by {
    file = FileId { position: piece.file, size: piece.file_size }
    prove copies(items.map(item => item.piece), file, piece.start) >= 1
  }
}

pub spec fn AssignedDrive.is_new(self) -> Bool {
  @status is :copying and @damaged.is_empty() and not @was_shipped
}

pub fn AssignedDrive.has_failed(self) -> Bool { @status is :failed | :replaced }

pub fn Layout.position_of(self, number: Int) -> Size? {
  claim every at in 0..@drives.size { (result == at) == (number == at + 1) }

  if 1 <= number <= @drives.size { number - 1 } else { none }
}

// Whether each of the earlier layout's drives has kept its number, its load, its urgency and any
// verdict. One that has a verdict has to have kept its marks of damage too, and one that was
// shipped can't have gained any.
pub fn Layout.continues(self, earlier: Layout) -> Bool {
  @drives.size >= earlier.drives.size and every at, was in earlier.drives {
    @drives[at].load == was.load
      and @drives[at].is_needed_first == was.is_needed_first
      and may_become(was.status, @drives[at].status)
      and (@drives[at].status is :copying or @drives[at].damaged.has_all(was.damaged))
      and (not was.was_shipped or (@drives[at].was_shipped and @drives[at].damaged == was.damaged))
  }
}

pub fn Layout.progress(self) -> Progress {
  claim (result is :needs_drives) == any drive in @drives { drive.status is :failed }
  claim (result is :ready)
    == ((any drive in @drives { drive.status is :verified })
      and every drive in @drives { drive.status is not :copying | :failed })
  claim (result is :shipped)
    == ((any drive in @drives { drive.status is :shipped })
      and every drive in @drives { drive.status is :shipped | :delivered | :replaced })
  claim (result is :delivered) == every drive in @drives { drive.status is :delivered | :replaced }

  if @drives.any(drive => drive.status is :failed) { return :needs_drives }
  if @drives.any(drive => drive.status is :copying) { return :in_progress }
  if @drives.any(drive => drive.status is :verified) { return :ready }
  if @drives.any(drive => drive.status is :shipped) { :shipped } else { :delivered }
}

pub type Verdict = passed | failed
pub data AlreadyFailed {}

// A verified drive may still fail, as when it's dropped. A failure is final.
pub fn Layout.report(edit self, at: Size, verdict: Verdict) {
  require at < @drives.size
  claim every other, was in old @drives { other == at or @drives[other] == was }
  claim if (old @drives)[at].status is :failed | :replaced {
    @drives == old @drives and fails == (verdict is :passed)
  } else if verdict is :passed and (old @drives)[at].was_shipped {
    succeeds and @drives == old @drives
  } else {
    succeeds and @drives[at].status == if verdict is :passed { :verified } else { :failed }
  }

  match (verdict, @drives[at].has_failed()) {
    (:passed, false) => if not @drives[at].was_shipped { @drives[at].status = :verified }
    (:failed, false) => @drives[at].status = :failed
    (:passed, true) => fail AlreadyFailed {}
    (:failed, true) => {}
  }
}

pub data NotShippable {}

// Ships the drives that have these numbers, or none of them.
pub fn Layout.ship(edit self, numbers: [Int]) {
  require numbers.all(number => 1 <= number <= @drives.size)
  claim succeeds == every number in numbers { (old @drives)[number - 1].status is :verified }
  claim if succeeds { @has_shipped(old self, numbers) } else { @drives == old @drives }

  if not numbers.all(number => @drives[number - 1].status is :verified) { fail NotShippable {} }
  for number in numbers {
    verified = copy @drives[number - 1]
    @drives[number - 1] = AssignedDrive { ..verified, status: :shipped, was_shipped: true }
  }
}

// Whether all that has changed is that these drives, which were verified, have been shipped.
pub spec fn Layout.has_shipped(self, earlier: Layout, numbers: [Int]) -> Bool {
  @drives.size == earlier.drives.size
    and (every number in numbers { 1 <= number <= @drives.size })
    and every at, was in earlier.drives {
      if numbers.has(at + 1) {
        was.status is :verified
          and not was.was_shipped
          and @drives[at] == AssignedDrive { ..was, status: :shipped, was_shipped: true }
      } else {
        @drives[at] == was
      }
    }
}

pub fn Layout.deliver(edit self, at: Size) {
  require at < @drives.size and @drives[at].was_shipped
  claim every other, was in old @drives { other == at or @drives[other] == was }
  claim if (old @drives)[at].status is :failed | :replaced {
    fails and @drives == old @drives
  } else {
    succeeds and @drives[at].status is :delivered
  }

  if @drives[at].has_failed() { fail AlreadyFailed {} }
  @drives[at].status = :delivered
}

// Records the files that a download of one drive found damaged. A drive that has had its verdict
// isn't copied again, so it still lacks those that were found before. One that has been shipped is
// out of any download's reach.
pub fn Layout.mark_damaged(edit self, at: Size, found: Set<Size>) {
  require at < @drives.size
  claim @has_marked(old self, at, found)

  if @drives[at].was_shipped { return }
  if @drives[at].status is :copying { @drives[at].damaged.clear() }
  @drives[at].damaged.add_all(found)
}

// Whether all that has changed is one drive's marks, which are now those that were found, along
// with its earlier ones if it has had a verdict. If it was ever shipped, nothing has changed.
pub spec fn Layout.has_marked(self, earlier: Layout, at: Int, found: Set<Size>) -> Bool {
  @drives.size == earlier.drives.size and every other, was in earlier.drives {
    now = @drives[other]
    if other == at and not was.was_shipped {
      now == AssignedDrive { ..was, damaged: now.damaged } and every file: Size {
        now.damaged.has(file)
          == (found.has(file) or (was.status is not :copying and was.damaged.has(file)))
      }
    } else {
      now == was
    }
  }
}

pub spec fn Layout.added_since(self, earlier: Layout) -> [AssignedDrive] {
  @drives[min(earlier.drives.size, @drives.size)..]
}

// Moves what the failed drives held onto drives from the stock. The restore's other drives aren't
// topped up, since a technician may be copying them. `is_first` has a mark for each of the files.
pub fn Layout.replace_failed(edit self, files: [BackupFile], is_first: [Bool], stock: [Drive]) {
  spec lost = failed_pieces(old @drives)
  claim if fails { @drives == old @drives }
  claim if fails { planner.plan failed _ }
  claim every at, was in old @drives { was.status is :failed or @drives[at] == was }
  claim every at, was in old @drives { @drives[at].damaged == was.damaged }
  claim if succeeds {
    every drive in @drives { drive.status is not :failed }
  }

  claim every drive in @added_since(old self) { drive.is_new() }
  claim marks_urgent(@added_since(old self), file => is_first.get(file) == true)
  claim is_urgent_first(@added_since(old self))
  claim is_from_stock(loads_of(@added_since(old self)), stock)

  // If a drive in stock can hold a file, it ends up whole in two cases: it was whole on a failed
  // drive, or it was split and all of its parts were on the failed drives.
  claim if succeeds {
    every file: FileId {
      whole = Piece.whole(file.position, file.size)
      if fits_on_any(stock, file.size) and (lost.has(whole) or has_all_failed(old @drives, file)) {
        is_on(loads_of(@added_since(old self)), whole)
      }
    }
  }

  // This is the same rule as `State.rules` asks for it, which looks only at the new drives.
  claim splits_only_oversized(@added_since(old self), stock)

  items = joined(failed_pieces(@drives))
    .map(piece => Item { piece, path: files[piece.file].path, is_first: is_first[piece.file] })

  replacements = assign(items, stock)
  proof holds_only_items(replacements, items, stock)
  @drives = retire_failed(@drives) + replacements
}

fn failed_pieces(drives: [AssignedDrive]) -> List<Piece> {
  claim every file: FileId {
    every byte: Int {
      copies(result, file, byte) == failed_copies(drives, file, byte)
    }
  }

  claim every drive in drives {
    if drive.status is :failed {
      every piece in drive.load.pieces { result.has(piece) }
    }
  }

  var pieces = List<Piece>()
  for drive in drives {
    if drive.status is :failed { pieces.extend(drive.load.pieces) }
  }

  pieces
}

spec fn failed_copies(drives: [AssignedDrive], file: FileId, byte: Int) -> Int {
  drives.sum(drive => if drive.status is :failed {
    copies(drive.load.pieces, file, byte)
  } else {
    0
  })
}

spec fn has_all_failed(drives: [AssignedDrive], file: FileId) -> Bool {
  every byte in 0..max(file.size, 1) { failed_copies(drives, file, byte) == 1 }
}

fn retire_failed(drives: [AssignedDrive]) -> List<AssignedDrive> {
  claim every file: FileId {
    every byte: Int {
      active_copies(result, file, byte)
        == active_copies(drives, file, byte) - failed_copies(drives, file, byte)
    }
  }

  drives.map(drive => if drive.status is :failed {
    AssignedDrive { ..drive, status: :replaced }
  } else {
    drive
  })
}
