// Writes a drive's contents as a tar archive. It has a folder that's named after the drive, and
// beside that the lists of checksums and of damaged names, which don't go on the drive. The folder
// has the customer's copy of the checksums, if there's room.
import codec
import sha256 { Sha256 }
import tasks
import server/http { BodyWriter }
import ./contents { Content }
import ./drive { Drive }
import ./findings { Findings }
import ./on_drive
import ./piece { Piece }
import ./selection { BackupFile }
import ./spans { Spans }
import ./state { Restore, State }
import ./tar_format

// `files` has the pieces' files, by position. `spans` has those that the store keeps for the split
// files, by content id.
pub type Archive {
  restore_id: Text,
  pub readonly drive: Drive,
  number: Int,
  modified: Moment,
  pieces: List<Piece>,
  files: Map<Size, BackupFile>,
  spans: Map<Text, Spans>,
}

// `at` is the drive's position in the restore.
pub fn Archive.new(state: State, id: Str, restore: Restore, at: Size) -> Archive {
  load = restore.layout.drives[at].load
  backup = state.files_in(restore.customer, restore.backup)
  var files = Map<Size, BackupFile>(), spans = Map<Text, Spans>()
  for run in runs_of(load.pieces) {
    file = backup[run[0].file]
    files[run[0].file] = file
    if not run[0].is_whole() and state.spans.get(file.content.id) is some(kept) {
      spans[file.content.id] = kept
    }
  }

  Archive {
    restore_id: id,
    drive: load.drive,
    number: at + 1,
    modified: restore.requested_at,
    pieces: load.pieces,
    files,
    spans,
  }
}

// A run is the pieces of one file that come together on the drive: the whole file, or some parts.
fn runs_of(pieces: [Piece]) -> List<[Piece]> { pieces.chunks_by(piece => piece.file) }

fn Archive.file_at(self, position: Size) -> read BackupFile {
  @files.get(position) else panic("each piece's file was looked up")
}

fn Archive.folder(self) -> Text { "{@drive.serial}/" }

fn Archive.path_of(self, piece: Piece) -> Text {
  @folder() + on_drive.piece_name(piece, @file_at(piece.file).path)
}

// Writes all of the files, parts and instructions. `write_lists` then ends the archive.
pub fn Archive.write_drive(self, edit to: BodyWriter) -> Findings {
  var found = Findings {}, explained = Set<Size>()
  for run in runs_of(@pieces) {
    first = run[0]
    file = @file_at(first.file)
    if not first.is_whole() and not explained.has(first.file) {
      explained.add(first.file)
      text = on_drive.instructions(@restore_id, file)
      checksum = @write_text_on_drive(edit to, on_drive.instructions_name(first.file), text)
      found.add_instructions(first.file, text.size, checksum)
    }

    checksums = if first.is_whole() {
      [@write_whole(edit to, file.content, first)]
    } else {
      @write_parts(edit to, file.content, run)
    }

    for at, piece in run { found.add_piece(piece, checksums[at]) }
    _ = tasks.yield_now()  // A missing file sends nothing, so it gives no other request a turn.
  }

  found
}

// A plan sets no room aside for the customer's list, so it's left off a drive that it would
// overfill. Part of a list would be worse than none, since it could pass a spoiled drive.
pub fn Archive.write_lists(self, edit to: BodyWriter, found: Findings) {
  folder = @folder()
  for_customer = spell(found.lines, line => line.text(@file_at(line.file()).path))
  var for_technician = spell(found.lines, line => line.text(@file_at(line.file()).path, folder))
  if @drive.can_add(for_customer.size, beside: found.sizes) {
    name = on_drive.checksums_name(@number)
    checksum = @write_text_on_drive(edit to, name, for_customer)
    for_technician.add(on_drive.checksum_line(checksum, folder, name))
  }

  damaged = spell(found.damaged.keys(), piece => "{@path_of(piece)}\n")
  if not damaged.is_empty() {
    @write_text(edit to, "{@drive.serial}.damaged", damaged, _ => {})
  }

  @write_text(edit to, "{@drive.serial}.sha256", for_technician, _ => {})
  to.add(tar_format.end_marker)
}

const lines_per_turn = 1000

// Joins a line for each item. A list can have 100 MB, so other requests get their turns.
fn spell<T>(items: [T], line_for: fn(T) -> Text) -> Text {
  var text = ""
  for batch in items.chunks(lines_per_turn) {
    for item in batch { text.add(line_for(item)) }
    _ = tasks.yield_now()
  }

  text
}

// Returns the file's SHA-256, or none if it's damaged.
fn Archive.write_whole(self, edit to: BodyWriter, content: Content, whole: Piece) -> Text? {
  reader = try content.reader()
  is_intact = @write_file(edit to, @path_of(whole), content.size, body => {
    reader.read_whole(chunk => body.add(chunk))
  })

  if is_intact { content.sha256 } else { none }
}

// Returns each part's SHA-256, or none for a part that's damaged.
fn Archive.write_parts(self, edit to: BodyWriter, content: Content, parts: [Piece]) -> List<Text?> {
  var reader = content.part_reader(@spans.get(content.id)) else return parts.map(_ => none)
  var sent = List<(Piece, Text)>()
  for part in parts {
    checksum = @write_file(edit to, @path_of(part), part.length(), body => {
      reader.read(part.start, part.end, chunk => body.add(chunk))
    })

    sent.push((part, checksum))
  }

  damaged = reader.finish()
  sent.map(((part, checksum)) => if damaged.touch(part.start, part.end) { none } else { checksum })
}

// Returns the text's SHA-256. It's hashed as it's sent, so a long one holds up no other request.
fn Archive.write_text_on_drive(self, edit to: BodyWriter, name: Str, text: Str) -> Text {
  var hash = Sha256.new()
  @write_text(edit to, @folder() + name, text, chunk => hash.add(chunk))
  codec.hex(hash.digest())
}

const text_chunk_bytes = 1 << 16

fn Archive.write_text(self, edit to: BodyWriter, path: Str, text: Str, on_chunk: fn([u8])) {
  @write_file(edit to, path, text.size, body => {
    for chunk in text.bytes.chunks(text_chunk_bytes) {
      on_chunk(chunk)
      body.add(chunk)
    }
  })
}

// Writes one member of the archive. `fill` has to add just `size` bytes.
fn Archive.write_file<T, E>(
  self,
  edit to: BodyWriter,
  path: Str,
  size: Size,
  fill: fn(edit BodyWriter) -> T fails E,
) -> T {
  to.add(tar_format.header(path, size, @modified))
  filled = fill(edit to)
  to.add(tar_format.padding(size))
  filled
}
