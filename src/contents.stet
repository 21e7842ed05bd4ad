// The bytes of uploaded files, which are kept in DATA/contents under ids that the store gives out.
// They aren't server/attachments, which only sends a whole file as a whole response, since a
// drive's archive joins ranges of many files.
import codec
import error
import io
import settings
import sha256 { Sha256 }
import tasks
import ./spans { Spans, usual_span_bytes }

pub const max_file_bytes = 1 << 44
pub type FileSize = Int where 0 <= it <= max_file_bytes

// The stored bytes never change. A file that's uploaded again gets a new Content.
pub data Content { id: Text, size: FileSize, sha256: Text }

pub fn Content.has_several_spans(self) -> Bool { @size > usual_span_bytes }

pub type Folder { path: Path }

pub fn open_folder() -> Folder {
  data_folder = settings.path("DATA") else "data"
  folder = Folder { path: "{data_folder}/contents" }
  io.make_folders(folder.path)
  folder
}

fn path_of(id: Str) -> Path { "{settings.Given<Folder>.get().path}/{id}" }

// The bytes are on the disk when this returns. If it fails, some of them may be. The caller limits
// the source to `max_file_bytes`.
pub fn save(id: Str, source: fn() -> List<u8>? fails error.Error) -> (Content, Spans) {
  file = io.open_to_write(path_of(id))
  var hash = Sha256.new(), spans = Spans()
  while source() is some(chunk) {
    file.write_at_yielding(hash.size(), chunk)
    hash.add(chunk)
    spans.add(chunk)
  }

  file.sync()
  (Content { id, size: hash.size(), sha256: codec.hex(hash.digest()) }, spans)
}

fn Content.open(self) -> io.File {
  file = io.open(path_of(@id))
  if file.size() != @size { fail damaged(@id) }
  file
}

fn damaged(id: Str) -> error.Error { error.other("the stored content {id} is damaged") }

// Passes the whole file to `add`. If it's been damaged here, this fails at the end, so that nobody
// blames their own drive.
pub fn Content.read(self, add: fn([u8]) fails error.Error) {
  var hash = Sha256.new()
  @open().read_with(0, @size, chunk => {
    hash.add(chunk)
    add(chunk)
  })

  if codec.hex(hash.digest()) != @sha256 { fail damaged(@id) }
}

// Works out the spans from the stored bytes, and fails if those aren't what was uploaded.
pub fn Content.read_spans(self) -> Spans {
  var spans = Spans()
  @read(chunk => {
    spans.add(chunk)
    _ = tasks.yield_now()
  })

  spans
}

// Lends `work` a reader for parts of the file. If a span that they touch has been damaged, this
// fails, though perhaps only at the end.
pub fn Content.read_parts<E>(self, spans: Spans, work: fn(edit PartReader) fails E) {
  require spans.size == @size

  var reader = PartReader { id: @id, file: @open(), spans, seen: Spans(spans.span_bytes) }
  work(edit reader)
  reader.check()
}

// `seen` has what's been read since the offset `start`, where a span begins. Parts that follow one
// another share a check, so that a span is read once however many parts it has.
pub type PartReader { id: Str, file: io.File, spans: read Spans, start: Size = 0, seen: Spans }

// Passes the bytes from `start` up to `end` to `add`, and returns their SHA-256.
pub fn PartReader.read(
  edit self,
  start: FileSize,
  end: FileSize,
  add: fn([u8]) fails error.Error,
) -> Text {
  require start <= end <= @spans.size

  if start != @position() {
    @check()
    @start = start - start % @spans.span_bytes
    @seen = Spans(@spans.span_bytes)
    @read_up_to(start, _ => {})
  }

  var hash = Sha256.new()
  @read_up_to(end, chunk => {
    hash.add(chunk)
    add(chunk)
  })

  codec.hex(hash.digest())
}

fn PartReader.position(self) -> Size { @start + @seen.size }

fn PartReader.read_up_to(edit self, end: Size, add: fn([u8]) fails error.Error) {
  from = @position()
  @file.read_with(from, end - from, chunk => {
    @seen.add(chunk)
    add(chunk)
  })

  if @position() != end { fail damaged(@id) }
}

// Reads to the end of the span, and fails unless all that's been read is what was uploaded.
fn PartReader.check(edit self) {
  @read_up_to(min(@position().round_up(@spans.span_bytes), @spans.size), _ => {})
  if not @spans.has_at(@start, @seen) { fail damaged(@id) }
}

pub fn remove(ids: [Text]) {
  {
    for id in ids { io.remove(path_of(id), durable: false) }
    io.sync(settings.Given<Folder>.get().path)
  } catch e {
    fail e.error()
  }
}
