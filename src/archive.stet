// The route by which a technician downloads a drive's contents, as a tar archive. It has a folder
// that's named after the drive, and beside that the checksums, which don't go on the drive.
import codec
import error
import sha256
import server/http { BodyWriter, Request, Staff }
import server/verbs { Verbs }
import ./access
import ./on_drive
import ./piece { Piece }
import ./restores
import ./selection { BackupFile }
import ./state { database, Restore, State }
import ./tar_format

pub fn add_routes(edit router: http.Router<Text>) {
  router.with(restores.whole_backup, group => {
    group.stream("GET /restores/:id/drives/:number/archive", download)
  })
}

data Archive { serial: Text, modified: Moment, pieces: List<(Piece, BackupFile)> }

fn download(
  technician: Staff<Text>,
  edit out: http.Stream,
  request: Request,
  id: Str,
  number: Int,
) {
  archive = database.read(
    request,
    state => archive_of(state, access.any_restore(state, technician, id), number),
  )
  out.send_with(http.download("{archive.serial}.tar", []), to => archive.write(edit to))
}

fn archive_of(state: State, restore: Restore, number: Int) -> Archive {
  assigned = restore.layout.drives[error.found(restore.layout.position_of(number))]
  if assigned.has_failed() { fail restores.already_failed() }
  files = state.files_in(restore.customer, restore.backup)
  Archive {
    serial: assigned.load.drive.serial,
    modified: restore.requested_at,
    pieces: assigned.load.pieces.map(piece => (piece, files[piece.file])),
  }
}

fn Archive.write(self, edit to: BodyWriter) {
  var checksums = "", explained = Set<Size>()
  for (piece, file) in @pieces {
    if not piece.is_whole() and not explained.has(piece.file) {
      explained.add(piece.file)
      name = "{@serial}/{on_drive.instructions_name(piece.file)}"
      text = on_drive.instructions(file)
      @write_text(edit to, name, text)
      checksums.add("{codec.hex(sha256.sha256(text))}  {name}\n")
    }

    name = "{@serial}/{on_drive.piece_name(piece, file.path)}"
    checksum = @write_piece(edit to, name, piece, file)
    checksums.add("{checksum}  {name}\n")
  }

  @write_text(edit to, "{@serial}.sha256", checksums)
  to.add(tar_format.end_marker)
}

fn Archive.write_text(self, edit to: BodyWriter, name: Str, text: Str) {
  to.add(tar_format.header(name, text.size, @modified))
  for chunk in text.bytes.chunks(1 << 16) { to.add(chunk) }
  to.add(tar_format.padding(text.size))
}

// Returns the piece's checksum.
fn Archive.write_piece(
  self,
  edit to: BodyWriter,
  name: Str,
  piece: Piece,
  file: BackupFile,
) -> Text {
  to.add(tar_format.header(name, piece.length(), @modified))
  checksum = file.content.read(piece.start, piece.length(), chunk => to.add(chunk))
  to.add(tar_format.padding(piece.length()))
  checksum
}
