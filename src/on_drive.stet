// Where things are on a drive. Nothing here depends on which drives hold a file's other parts, or
// on how many there are, so a verified drive stays right when those are cut up differently.
import ./contents
import ./drive { instructions_bytes }
import ./paths
import ./piece { Piece }
import ./selection { BackupFile }

// Parts are kept apart from whole files, so that their names can't clash with the customer's. A
// part is named by its offset, with enough digits that the names sort in order.
pub fn piece_name(piece: Piece, path: Str) -> Text {
  if piece.is_whole() {
    "files/{path}"
  } else {
    "parts/{piece.file}/{piece.start.zero_pad(16)}.part"
  }
}

pub fn instructions_name(file: Size) -> Text { "parts/{file}/REJOIN.txt" }

// The number keeps the lists apart when a restore's drives are copied into one folder.
pub fn checksums_name(drive_number: Int) -> Text { "drive-{drive_number}.sha256" }

// `folder` leads to the drive from where the list is checked. It's "" or ends in a slash.
pub fn checksum_line(sha256: Str, folder: Str, name: Str) -> Text { "{sha256}  {folder}{name}\n" }

const template: Str = embed "rejoin.txt"

// They have to fit in the room that the plan set aside.
type Instructions = Text where it.size <= instructions_bytes

// The instructions are also a shell script. The path stands on its own line in a quoted
// here-document, where only a line break would be special, and a path can't have one. The
// script skips a part that doesn't begin where the last one ended, since a failed drive left it.
pub fn instructions(restore_id: Str, file: BackupFile) -> Instructions {
  template
    .replace("<restore>", restore_id)
    .replace("<sha256>", file.content.sha256)
    .replace("<path>", file.path)
}

test "the instructions for the longest path fit" {
  content = contents.Content { id: "", size: 0, sha256: "0".repeat(64) }
  path = "a".repeat(paths.max_path_bytes)
  id = "0".repeat(32)
  expect instructions(id, BackupFile { path, content }).contains("\nfiles/{path}\nEND\n")
}
