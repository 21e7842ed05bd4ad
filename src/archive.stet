// The route by which a technician downloads a drive's contents, as a tar archive. It has a folder
// that's named after the drive, and beside that the checksums, which don't go on the drive.
import codec
import error
import sha256
import server/http { BodyWriter, Request, Staff }
import server/verbs { Verbs }
import ./access
import ./on_drive
import ./piece { Piece }
import ./restores
import ./selection { BackupFile }
import ./spans { Spans }
import ./state { database, Restore, State }
import ./tar_format

pub fn add_routes(edit router: http.Router<Text>) {
  router.with(restores.whole_backup, group => {
    group.stream("GET /restores/:id/drives/:number/archive", download)
  })
}

// Pieces of one file that come together on the drive: either the whole file, or some parts.
data Run { file: BackupFile, pieces: List<Piece> }

// `spans` has those that the store keeps for the split files, by content id.
data Archive { serial: Text, modified: Moment, runs: List<Run>, spans: Map<Text, Spans> }

fn download(
  technician: Staff<Text>,
  edit out: http.Stream,
  request: Request,
  id: Str,
  number: Int,
) {
  archive = database.read(
    request,
    state => archive_of(state, access.any_restore(state, technician, id), number),
  )
  out.send_with(http.download("{archive.serial}.tar", []), to => archive.write(edit to))
}

fn archive_of(state: State, restore: Restore, number: Int) -> Archive {
  assigned = restore.layout.drives[error.found(restore.layout.position_of(number))]
  if assigned.has_failed() { fail restores.already_failed() }
  files = state.files_in(restore.customer, restore.backup)
  var runs = List<Run>(), spans = Map<Text, Spans>()
  for pieces in assigned.load.pieces.chunks_by(piece => piece.file) {
    file = files[pieces[0].file]
    runs.push(Run { file, pieces })
    if not pieces[0].is_whole() and state.spans.get(file.content.id) is some(kept) {
      spans[file.content.id] = kept
    }
  }

  Archive { serial: assigned.load.drive.serial, modified: restore.requested_at, runs, spans }
}

// The checksums come last, so an archive that stops at a damaged file can't be verified.
fn Archive.write(self, edit to: BodyWriter) {
  var checksums = "", explained = Set<Size>()
  for run in @runs {
    (content, first) = (run.file.content, run.pieces[0])
    if first.is_whole() {
      name = on_drive.piece_name(first, run.file.path)
      checksums += @write_file(edit to, name, content.size, body => {
        content.read(chunk => body.add(chunk))
        content.sha256
      })

      continue
    }

    if not explained.has(first.file) {
      explained.add(first.file)
      checksums += @write_instructions(edit to, first.file, run.file)
    }

    spans = @spans.get(content.id) else content.read_spans()
    content.read_parts(spans, reader => {
      for part in run.pieces {
        name = on_drive.piece_name(part, run.file.path)
        checksums += @write_file(edit to, name, part.length(), body => {
          reader.read(part.start, part.end, chunk => body.add(chunk))
        })
      }
    })
  }

  to.add(tar_format.header("{@serial}.sha256", checksums.size, @modified))
  for chunk in checksums.bytes.chunks(1 << 16) { to.add(chunk) }
  to.add(tar_format.padding(checksums.size))
  to.add(tar_format.end_marker)
}

fn Archive.write_instructions(self, edit to: BodyWriter, position: Size, file: BackupFile) -> Text {
  text = on_drive.instructions(file)
  @write_file(edit to, on_drive.instructions_name(position), text.size, body => {
    body.add(text)
    codec.hex(sha256.sha256(text))
  })
}

// Writes one of the drive's files, and returns its line for the list of checksums. `fill` adds its
// bytes, and returns their SHA-256.
fn Archive.write_file<E>(
  self,
  edit to: BodyWriter,
  name: Str,
  size: Size,
  fill: fn(edit BodyWriter) -> Text fails E,
) -> Text {
  path = "{@serial}/{name}"
  to.add(tar_format.header(path, size, @modified))
  checksum = fill(edit to)
  to.add(tar_format.padding(size))
  "{checksum}  {path}\n"
}
