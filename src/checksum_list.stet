// The checksum list that the server keeps for a drive.
import ./layout { AssignedDrive }
import ./on_drive
import ./piece { Piece }
import ./selection { BackupFile }

// What a line is about. A line doesn't hold its name, since the longest list would then be more
// than one change can save.
pub type Entry = piece(Piece) | instructions(file: Size)

pub data Line { entry: Entry, sha256: Text }

// `files` is all of the backup's.
pub fn Line.text(self, files: [BackupFile]) -> Text {
  name = match @entry {
    :piece(piece) => on_drive.piece_name(piece, files[piece.file].path)
    :instructions(file) => on_drive.instructions_name(file)
  }

  on_drive.checksum_line(@sha256, name)
}

pub spec fn names(lines: [Line], piece: Piece) -> Bool {
  any line in lines { line.entry == :piece(piece) }
}

// Whether nothing could go missing from the drive unnoticed: each of its files and parts is either
// in the list, or marked as damaged.
pub spec fn covers(lines: [Line], drive: AssignedDrive) -> Bool {
  every piece in drive.load.pieces { names(lines, piece) or drive.damaged.has(piece.file) }
}
