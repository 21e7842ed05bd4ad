// The checksum list that the server keeps for a drive.
import ./layout { AssignedDrive }
import ./on_drive
import ./piece { Piece }

// What a line is about. A line doesn't hold its name, since the longest list would then be more
// than one change can save.
pub type Entry = piece(Piece) | instructions(file: Size)

pub data Line { entry: Entry, sha256: Text }

// The position in the backup of the file that the line is about.
pub fn Line.file(self) -> Size {
  match @entry {
    :piece(piece) => piece.file
    :instructions(file) => file
  }
}

// `path` is that file's. The customer's lists have no `folder`, and the technician's has the
// drive's.
pub fn Line.text(self, path: Str, folder: Str = "") -> Text {
  name = match @entry {
    :piece(piece) => on_drive.piece_name(piece, path)
    :instructions(file) => on_drive.instructions_name(file)
  }

  on_drive.checksum_line(@sha256, folder, name)
}

pub spec fn names(lines: [Line], piece: Piece) -> Bool {
  any line in lines { line.entry == :piece(piece) }
}

// Whether nothing could go missing from the drive unnoticed: each of its files and parts is either
// in the list, or marked as damaged.
pub spec fn covers(lines: [Line], drive: AssignedDrive) -> Bool {
  every piece in drive.load.pieces { names(lines, piece) or drive.damaged.has(piece.file) }
}
