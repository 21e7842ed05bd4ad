// The bytes of uploaded files, which are kept in DATA/contents under ids that the store gives out.
// They aren't server/attachments, which only sends a whole file as a whole response, since a
// drive's archive joins ranges of many files.
import codec
import error
import io
import settings
import sha256 { Sha256 }
import tasks
import ./spans { SpanBytes, Spans, usual_span_bytes }

pub const max_file_bytes = 1 << 44
pub type FileSize = Int where 0 <= it <= max_file_bytes

// The stored bytes never change. A file that's uploaded again gets a new Content.
pub data Content { id: Text, size: FileSize, sha256: Text }

pub fn Content.has_several_spans(self) -> Bool { @size > usual_span_bytes }

pub type Folder { path: Path }

pub fn open_folder() -> Folder {
  data_folder = settings.path("DATA") else "data"
  folder = Folder { path: "{data_folder}/contents" }
  io.make_folders(folder.path)
  folder
}

fn path_of(id: Str) -> Path { "{settings.Given<Folder>.get().path}/{id}" }

// The bytes are on the disk when this returns. If it fails, some of them may be. The caller limits
// the source to `max_file_bytes`.
pub fn save(id: Str, source: fn() -> List<u8>? fails error.Error) -> (Content, Spans) {
  file = io.open_to_write(path_of(id))
  var hash = Sha256.new(), spans = Spans()
  while source() is some(chunk) {
    file.write_at_yielding(hash.size(), chunk)
    hash.add(chunk)
    spans.add(chunk)
  }

  file.sync()
  (Content { id, size: hash.size(), sha256: codec.hex(hash.digest()) }, spans)
}

fn Content.open(self) -> io.File {
  file = io.open(path_of(@id))
  if file.size() != @size { fail damaged(@id) }
  file
}

fn damaged(id: Str) -> error.Error { error.other("the stored content {id} is damaged") }

// Runs `read`, passes on to `add` each chunk that it gives, and returns their SHA-256.
fn hash_through<E>(
  add: fn([u8]) fails error.Error,
  read: fn(fn([u8]) fails error.Error) fails E,
) -> Text {
  var hash = Sha256.new()
  read(chunk => {
    hash.add(chunk)
    add(chunk)
  })

  codec.hex(hash.digest())
}

// Passes the whole file to `add`. If it's been damaged here, this fails at the end, so that nobody
// blames their own drive.
pub fn Content.read(self, add: fn([u8]) fails error.Error) {
  if hash_through(add, pass => @open().read_with(0, @size, pass)) != @sha256 { fail damaged(@id) }
}

// Works out the spans from the stored bytes, and fails if those aren't what was uploaded.
pub fn Content.read_spans(self) -> Spans {
  var spans = Spans()
  @read(chunk => {
    spans.add(chunk)
    _ = tasks.yield_now()
  })

  spans
}

// Logs why the stored content couldn't be used, so that an operator can mend it. A failure that
// says nothing about the content is passed on instead.
fn log_damage(id: Str, failure: io.Error? = none) {
  if failure is some(e) {
    if e.reason is :canceled | :too_many { fail e }
    Log.line("the stored content {id} can't be read: {e}")
  } else {
    Log.line("{damaged(id)}")
  }
}

// Returns none if `read` finds that the stored content is damaged.
fn unless_damaged<T>(id: Str, read: fn() -> T fails io.Error | error.Error) -> T? {
  read() catch e {
    log_damage(id, if e is io.Error(failure) { failure } else { none })
    none
  }
}

// Reads for an archive, which can't stop once it has announced a length. So it always gives as many
// bytes as were asked for, and says afterward whether they were right.
pub type Reader { content: Content, file: io.File }

// Returns none if the stored file is missing, can't be opened or has the wrong length.
pub fn Content.reader(self) -> Reader? {
  Reader { content: self, file: try unless_damaged(@id, () => @open()) }
}

// Passes the whole file to `add`, and returns whether it's what was uploaded.
pub fn Reader.read_whole(self, add: fn([u8]) fails error.Error) -> Bool {
  var is_readable = false
  checksum = hash_through(add, pass => is_readable = @read_padded(0, @content.size, pass))
  is_same = checksum == @content.sha256
  if not is_same { log_damage(@content.id) }
  is_readable and is_same
}

const zeros = [u8(0); 1 << 16]

// Passes the bytes from `start` up to `end` to `add`. Returns false if they couldn't all be read,
// and zeros were passed for the rest.
fn Reader.read_padded(self, start: Size, end: Size, add: fn([u8]) fails error.Error) -> Bool {
  var at = start
  @file.read_with(start, end - start, chunk => {
    at += chunk.size
    add(chunk)
  }) catch io.Error(e) {
    log_damage(@content.id, e)
  }

  for from in at..end by zeros.size { add(zeros.first_items(end - from)) }
  at == end
}

// `kept` is the file's spans, if the store has them. Without those, damage can't be narrowed down,
// so this returns none if there's any. It also does if `reader` would.
pub fn Content.part_reader(self, kept: Spans?) -> PartReader? {
  require kept is none or kept?.size == @size

  spans = kept else try unless_damaged(@id, () => @read_spans())
  PartReader { reader: try @reader(), seen: Spans(spans.span_bytes), spans }
}

// `seen` has what's been read since the offset `start`, where a span begins. Parts that follow one
// another share a check, so that a span is read once however many parts it has.
pub type PartReader {
  reader: Reader,
  spans: Spans,
  start: Size = 0,
  seen: Spans,
  damaged_spans: Set<Size> = Set(),
}

// Passes the bytes from `start` up to `end` to `add`, and returns their SHA-256. Only `finish` can
// tell whether they were right.
pub fn PartReader.read(
  edit self,
  start: FileSize,
  end: FileSize,
  add: fn([u8]) fails error.Error,
) -> Text {
  require start <= end <= @spans.size

  if start != @position() {
    @check()
    @start = start - start % @spans.span_bytes
    @seen = Spans(@spans.span_bytes)
    @read_up_to(start, _ => {})
  }

  hash_through(add, pass => @read_up_to(end, pass))
}

fn PartReader.position(self) -> Size { @start + @seen.size }

// Reads a span at a time, so that one that's unreadable doesn't spoil those after it.
fn PartReader.read_up_to(edit self, end: Size, add: fn([u8]) fails error.Error) {
  while @position() < end {
    from = @position()
    span = from / @spans.span_bytes
    is_readable = @reader.read_padded(from, min((span + 1) * @spans.span_bytes, end), chunk => {
      @seen.add(chunk)
      add(chunk)
    })

    if not is_readable { @damaged_spans.add(span) }
  }
}

// Reads to the end of the span, and compares all that's been read with what was uploaded.
fn PartReader.check(edit self) {
  @read_up_to(min(@position().round_up(@spans.span_bytes), @spans.size), _ => {})
  @damaged_spans.extend(@spans.differences(@start, @seen))
}

pub fn PartReader.finish(take self) -> DamagedSpans {
  var reader = self
  reader.check()
  if not reader.damaged_spans.is_empty() { log_damage(reader.reader.content.id) }
  DamagedSpans { span_bytes: reader.spans.span_bytes, positions: reader.damaged_spans }
}

// Which of the spans that a PartReader read were damaged.
pub type DamagedSpans { span_bytes: SpanBytes, positions: Set<Size> }

pub fn DamagedSpans.touch(self, start: FileSize, end: FileSize) -> Bool {
  any span in start / @span_bytes..end.ceil_div(@span_bytes) { @positions.has(span) }
}

// Removes all that it can. Logs the rest, and returns their ids.
pub fn remove(ids: [Text]) -> Set<Text> {
  var stuck = Set<Text>()
  for id in ids {
    io.remove(path_of(id), durable: false) catch e {
      if tasks.is_canceled() { fail e.error() }
      Log.line("the stored content {id} can't be removed: {e}")
      stuck.add(id)
    }
  }

  io.sync(settings.Given<Folder>.get().path) catch e { fail e.error() }
  stuck
}
