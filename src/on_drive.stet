// Where things are on a drive. Nothing here depends on which drives hold a file's other parts, or
// on how many there are, so a verified drive stays right when those are cut up differently.
import ./piece { Piece }

// Parts are kept apart from whole files, so that their names can't clash with the customer's. A
// part is named by its offset, with enough digits that the names sort in order.
pub fn piece_name(piece: Piece, path: Str) -> Text {
  if piece.is_whole() {
    "files/{path}"
  } else {
    "parts/{piece.file}/{piece.start.zero_pad(16)}.part"
  }
}

pub fn instructions_name(file: Size) -> Text { "parts/{file}/REJOIN.txt" }
