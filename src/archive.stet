// Writes a drive's contents as a tar archive. It has a folder that's named after the drive, and
// beside that the lists of checksums and of damaged names, which don't go on the drive. The folder
// has the customer's copy of the checksums, if there's room.
import codec
import sha256 { Sha256 }
import tasks
import server/http { BodyWriter }
import ./checksum_list { Line }
import ./drive { Drive }
import ./findings { Findings }
import ./on_drive { checksum_line }
import ./piece { Piece }
import ./selection { BackupFile }
import ./spans { Spans }
import ./state { Restore, State }
import ./tar_format

// Pieces of one file that come together on the drive: either the whole file, or some parts.
data Run { file: BackupFile, pieces: List<Piece> }

// `spans` has those that the store keeps for the split files, by content id.
pub type Archive {
  restore_id: Text,
  pub readonly drive: Drive,
  number: Int,
  modified: Moment,
  runs: List<Run>,
  spans: Map<Text, Spans>,
}

// `at` is the drive's position in the restore.
pub fn Archive.new(state: State, id: Str, restore: Restore, at: Size) -> Archive {
  assigned = restore.layout.drives[at]
  files = state.files_in(restore.customer, restore.backup)
  var runs = List<Run>(), spans = Map<Text, Spans>()
  for pieces in assigned.load.pieces.chunks_by(piece => piece.file) {
    file = files[pieces[0].file]
    runs.push(Run { file, pieces })
    if not pieces[0].is_whole() and state.spans.get(file.content.id) is some(kept) {
      spans[file.content.id] = kept
    }
  }

  Archive {
    restore_id: id,
    drive: assigned.load.drive,
    number: at + 1,
    modified: restore.requested_at,
    runs,
    spans,
  }
}

// Each name that's planned for the drive goes either in both lists of checksums, or in `damaged`.
// `sizes` has them all, since even a copy that's missing now may be there from an earlier download.
pub data Lists {
  for_technician: Text = "",
  for_customer: Text = "",
  damaged: Text = "",
  sizes: List<Size> = [],
}

// `checksum` is none if what belongs under `name` is damaged.
fn Lists.add(edit self, drive: Drive, name: Str, size: Size, checksum: Text?) {
  @sizes.push(size)
  if checksum is some(sum) {
    @for_technician.add(checksum_line(sum, path_on(drive, name)))
    @for_customer.add(checksum_line(sum, name))
  } else {
    @damaged.add("{path_on(drive, name)}\n")
  }
}

fn path_on(drive: Drive, name: Str) -> Text { "{drive.serial}/{name}" }

pub fn Archive.write_drive(self, edit to: BodyWriter) -> (Lists, Findings) {
  var lists = Lists {}, found = Findings {}, explained = Set<Size>()
  for run in @runs {
    first = run.pieces[0]
    if not first.is_whole() and not explained.has(first.file) {
      explained.add(first.file)
      name = on_drive.instructions_name(first.file)
      text = on_drive.instructions(@restore_id, run.file)
      checksum = @write_text_on_drive(edit to, name, text)
      lists.add(@drive, name, text.size, checksum)
      found.lines.push(Line { entry: :instructions(first.file), sha256: checksum })
    }

    checksums = if first.is_whole() {
      [@write_whole(edit to, run)]
    } else {
      @write_parts(edit to, run)
    }

    for at, piece in run.pieces {
      lists.add(@drive, on_drive.piece_name(piece, run.file.path), piece.length(), checksums[at])
      found.add_piece(piece, checksums[at])
    }

    _ = tasks.yield_now()  // A missing file sends nothing, so it gives no other request a turn.
  }

  (lists, found)
}

// A plan sets no room aside for the customer's list, so it's left off a drive that it would
// overfill. Part of a list would be worse than none, since it could pass a spoiled drive.
pub fn Archive.write_lists(self, edit to: BodyWriter, take lists: Lists) {
  Lists { for_technician, for_customer, damaged, sizes } = take lists
  var checksums = for_technician
  if @drive.can_add(for_customer.size, beside: sizes) {
    name = on_drive.checksums_name(@number)
    checksum = @write_text_on_drive(edit to, name, for_customer)
    checksums.add(checksum_line(checksum, path_on(@drive, name)))
  }

  if not damaged.is_empty() { @write_text(edit to, "{@drive.serial}.damaged", damaged) }
  @write_text(edit to, "{@drive.serial}.sha256", checksums)
  to.add(tar_format.end_marker)
}

fn Archive.path_of(self, piece: Piece, file: BackupFile) -> Text {
  path_on(@drive, on_drive.piece_name(piece, file.path))
}

// Returns the file's SHA-256, or none if it's damaged.
fn Archive.write_whole(self, edit to: BodyWriter, run: Run) -> Text? {
  content = run.file.content
  reader = try content.reader()
  is_intact = @write_file(edit to, @path_of(run.pieces[0], run.file), content.size, body => {
    reader.read_whole(chunk => body.add(chunk))
  })

  if is_intact { content.sha256 } else { none }
}

// Returns each part's SHA-256, or none for a part that's damaged.
fn Archive.write_parts(self, edit to: BodyWriter, run: Run) -> List<Text?> {
  content = run.file.content
  var reader = content.part_reader(@spans.get(content.id)) else return run.pieces.map(_ => none)
  var sent = List<(Piece, Text)>()
  for part in run.pieces {
    checksum = @write_file(edit to, @path_of(part, run.file), part.length(), body => {
      reader.read(part.start, part.end, chunk => body.add(chunk))
    })

    sent.push((part, checksum))
  }

  damaged = reader.finish()
  sent.map(((part, checksum)) => if damaged.touch(part.start, part.end) { none } else { checksum })
}

const text_chunk_bytes = 1 << 16

// Returns the text's SHA-256. It's hashed as it's sent, so a long one holds up no other request.
fn Archive.write_text_on_drive(self, edit to: BodyWriter, name: Str, text: Str) -> Text {
  var hash = Sha256.new()
  @write_file(edit to, path_on(@drive, name), text.size, body => {
    for chunk in text.bytes.chunks(text_chunk_bytes) {
      hash.add(chunk)
      body.add(chunk)
    }
  })

  codec.hex(hash.digest())
}

fn Archive.write_text(self, edit to: BodyWriter, path: Str, text: Str) {
  @write_file(edit to, path, text.size, body => {
    for chunk in text.bytes.chunks(text_chunk_bytes) { body.add(chunk) }
  })
}

// Writes one member of the archive. `fill` has to add just `size` bytes.
fn Archive.write_file<T, E>(
  self,
  edit to: BodyWriter,
  path: Str,
  size: Size,
  fill: fn(edit BodyWriter) -> T fails E,
) -> T {
  to.add(tar_format.header(path, size, @modified))
  filled = fill(edit to)
  to.add(tar_format.padding(size))
  filled
}
