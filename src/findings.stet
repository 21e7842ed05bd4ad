// What a download of a drive found, and how that changes the drive's marks and its checksum list.
import server/http { Staff }
import ./checksum_list { Line, covers, names }
import ./layout { AssignedDrive, DriveStatus }
import ./piece { Piece }
import ./restore_rules { is_valid_edit }
import ./state { database, Restore, State }

// There's a line for each thing that was sent intact, and `damaged` has the pieces that weren't,
// both in the archive's order. `sizes` has them all, since even a copy that's missing now may be on
// the drive from an earlier download.
pub data Findings { lines: List<Line> = [], damaged: Set<Piece> = Set(), sizes: List<Size> = [] }

pub fn Findings.add_instructions(edit self, file: Size, size: Size, take sha256: Text) {
  @sizes.push(size)
  @lines.push(Line { entry: :instructions(file), sha256 })
}

// `sha256` is none if the piece is damaged.
pub fn Findings.add_piece(edit self, piece: Piece, sha256: Text?) {
  @sizes.push(piece.length())
  if sha256 is some(sum) {
    @lines.push(Line { entry: :piece(piece), sha256: sum })
  } else {
    @damaged.add(piece)
  }
}

fn Findings.damaged_files(self) -> Set<Size> { Set.of(@damaged.map(piece => piece.file)) }

fn Findings.drops(self, line: Line) -> Bool { line.entry is :piece(piece) and @damaged.has(piece) }

// A drive's list once this download has ended, or none if it still has none. A verified drive may
// not have been copied again, so its list gains no line.
fn Findings.list_after(self, status: DriveStatus, saved: List<Line>?) -> List<Line>? {
  claim if status is :verified and saved is some(earlier) {
    result is some(later) and every line: Line {
      later.has(line)
        == (earlier.has(line) and not (line.entry is :piece(piece) and @damaged.has(piece)))
    }
  } else if status is :copying | :verified {
    result == @lines
  } else {
    result == saved
  }

  match status {
    :copying => @lines
    :verified => if saved is some(lines) { lines.filter(line => not @drops(line)) } else { @lines }
    :shipped | :delivered | :failed | :replaced => saved
  }
}

spec fn Findings.accounts_for(self, drive: AssignedDrive) -> Bool {
  every piece in drive.load.pieces { names(@lines, piece) or @damaged.has(piece) }
}

// What there is to save for a drive. Each is none if it's to be left as it is.
data Changes { list: List<Line>? = none, marks: Set<Size>? = none }

// The restore may have been closed during the download, and then has nothing to keep.
fn Findings.changes_to(self, state: State, id: Str, at: Size) -> Changes {
  drive = state.drive_of(id, at) else return Changes {}
  saved = state.checksums.get((id, at))
  (list, marks) = (@list_after(drive.status, saved), @damaged_files())
  Changes {
    list: if list == saved { none } else { list },
    marks: if drive.was_shipped or marks == drive.damaged { none } else { marks },
  }
}

pub fn Findings.save(self, technician: Staff<Text>, id: Str, at: Size) {
  // A download that changes nothing needn't wait for other writers.
  if @changes_to(database.state(), id, at) == Changes {} { return }
  database.change(technician, (state, tx) => {
    tx.allow_when_full()
    record_findings(edit state, id, at, self)
  })
}

fn record_findings(edit state: State, id: Str, at: Size, found: Findings) {
  spec saved = (old state).checksums.row((id, at))
  claim state.checksums.differs_only_at(old state.checksums, (id, at))
  claim if (old state).restores.row(id)?.layout.drives.get(at) is some(was) {
    list = state.checksums.row((id, at))
    list == found.list_after(was.status, saved)
      and state.restores.row(id)?.layout.drives.get(at) is some(now)
      and if found.accounts_for(was) and (if saved is some(lines) { covers(lines, was) }) {
        if list is some(lines) { covers(lines, now) }
      }
  }

  Changes { list, marks } = found.changes_to(state, id, at)
  if list is some(lines) { state.checksums.put((id, at), lines) }
  if marks is some(files) { mark_damaged(edit state, id, at, files) }
}

fn mark_damaged(edit state: State, id: Str, at: Size, found: Set<Size>) {
  claim identical(state, State { ..old state, restores: state.restores })
  claim state.restores.differs_only_at(old state.restores, id)
  claim if (old state).restores.row(id) is some(was) {
    state.restores.row(id) is some(now)
      and now == Restore { ..was, layout: now.layout }
      and now.layout.has_marked(was.layout, at, found)
      and is_valid_edit(was, now, old state)
  } else {
    not state.restores.has(id)
  }

  var restore = state.restores.get(id) else return
  restore.layout.mark_damaged(at, found)
  state.restores.put(id, restore)
}
