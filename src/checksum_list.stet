// The checksum list that the server keeps for a drive, and how a download changes it.
import ./layout { AssignedDrive, DriveStatus }
import ./on_drive
import ./piece { Piece }
import ./selection { BackupFile }

// What a line is about. A line doesn't hold its name, since the longest list would then be more
// than one change can save.
pub type Entry = piece(Piece) | instructions(file: Size)

pub data Line { entry: Entry, sha256: Text }

// `files` is all of the backup's.
pub fn Line.text(self, files: [BackupFile]) -> Text {
  name = match @entry {
    :piece(piece) => on_drive.piece_name(piece, files[piece.file].path)
    :instructions(file) => on_drive.instructions_name(file)
  }

  on_drive.checksum_line(@sha256, name)
}

// What a download found: a line for each thing that it sent intact, and the pieces that it didn't.
pub data Findings { lines: List<Line> = [], damaged: Set<Piece> = Set() }

// `sha256` is none if the piece is damaged.
pub fn Findings.add_piece(edit self, piece: Piece, sha256: Text?) {
  if sha256 is some(sum) {
    @lines.push(Line { entry: :piece(piece), sha256: sum })
  } else {
    @damaged.add(piece)
  }
}

pub fn Findings.damaged_files(self) -> Set<Size> { Set.of(@damaged.map(piece => piece.file)) }

fn Findings.drops(self, line: Line) -> Bool { line.entry is :piece(piece) and @damaged.has(piece) }

// A drive's list once this download has ended, or none if it still has none. A verified drive may
// not have been copied again, so its list gains no line.
pub fn Findings.list_after(self, status: DriveStatus, saved: List<Line>?) -> List<Line>? {
  claim if status is :verified and saved is some(earlier) {
    result is some(later) and every line: Line {
      later.has(line)
        == (earlier.has(line) and not (line.entry is :piece(piece) and @damaged.has(piece)))
    }
  } else if status is :copying | :verified {
    result == @lines
  } else {
    result == saved
  }

  match status {
    :copying => @lines
    :verified => if saved is some(lines) { lines.filter(line => not @drops(line)) } else { @lines }
    :shipped | :delivered | :failed | :replaced => saved
  }
}

pub spec fn names(lines: [Line], piece: Piece) -> Bool {
  any line in lines { line.entry == :piece(piece) }
}

// Whether nothing could go missing from the drive unnoticed: each of its files and parts is either
// in the list, or marked as damaged.
pub spec fn covers(lines: [Line], drive: AssignedDrive) -> Bool {
  every piece in drive.load.pieces { names(lines, piece) or drive.damaged.has(piece.file) }
}

pub spec fn Findings.accounts_for(self, drive: AssignedDrive) -> Bool {
  every piece in drive.load.pieces { names(@lines, piece) or @damaged.has(piece) }
}
