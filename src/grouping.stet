// Chooses which drive each piece should go on, so as to keep folders together. These are only
// preferences: a slip here can make a plan untidy, but can't lose a byte or overfill a drive.
import ./drive { Drive, instructions_bytes, max_capacity }
import ./load { footprint }
import ./packing { Packing }
import ./piece { Piece }

// The batches in which pieces are placed, in order. One that isn't by folder goes largest first.
// The last two are for packing by size alone, where pieces that may be split fill the gaps.
pub table Wave   | is_by_folder: Bool {
  urgent_awkward | false
  urgent_folders | true
  other_awkward  | false
  other_folders  | true
  unsplittable   | false
  gap_fillers    | false
}

// A piece that's waiting for a drive. Entries are placed in order of wave, folder and rank. A
// folder is "" or ends in a slash, so all that's below it comes together within a wave.
pub data Entry { piece: Piece, may_split: Bool, is_first: Bool, wave: Wave, folder: Str, rank: Int }

pub type Target = started(Size) | spare(Size) | anywhere

// Where to put the entries up to `end`.
pub data Group { end: Size, target: Target }

// `totals` has, for each format of drive, the room that the entries before each position take.
// `least` counts each entry at its cheapest format, to rule out a full drive quickly.
pub type Guide {
  pub readonly entries: List<Entry>,
  pub readonly stock: [Drive],
  totals: Map<(Int, Int), List<i128>>,
  least: List<i128>,
}

pub fn Guide.new(take entries: List<Entry>, stock: [Drive]) -> Guide {
  var totals = Map<(Int, Int), List<i128>>()
  var cheapest = List.filled(entries.size, too_large)
  for drive in stock {
    if totals.has(drive.format()) { continue }
    costs = entries.map(entry => cost(drive, entry))
    for at, room in costs { cheapest[at] = min(cheapest[at], room) }
    totals[drive.format()] = running_totals(costs)
  }

  Guide { entries, stock, totals, least: running_totals(cheapest) }
}

fn running_totals(costs: [i128]) -> List<i128> {
  var running: List<i128> = List.filled(costs.size + 1, 0)
  for at, room in costs { running[at + 1] = running[at] + room }
  running
}

const too_large: i128 = max_capacity + 1

// The room that all of an entry takes on one drive, or more than any has if it can't go there.
fn cost(drive: Drive, entry: Entry) -> i128 {
  (length, limit) = (entry.piece.length(), drive.max_file_size)
  if length <= limit { return footprint(drive, entry.piece) }
  if not entry.may_split { return too_large }
  i128(length / limit) * drive.rounded(limit)
    + drive.rounded(length % limit)
    + i128(length.ceil_div(limit)) * drive.rounded(instructions_bytes)
}

pub fn Guide.least_room(self, start: Size, end: Size) -> i128 { @least[end] - @least[start] }

pub fn Guide.room_for(self, start: Size, end: Size, drive: Drive) -> i128 {
  running = @totals.get(drive.format()) else panic("every format in stock has its totals")
  running[end] - running[start]
}

pub inline fn Guide.fits(self, start: Size, end: Size, drive: Drive, used: Size = 0) -> Bool {
  free = drive.capacity - used
  @least_room(start, end) <= free and @room_for(start, end, drive) <= free
}

// Returns the largest group that begins at `start` and that one drive has room for. `previous` is
// the load that the last group went on.
pub fn Guide.next_group(self, start: Size, edit packing: Packing, previous: Size?) -> Group {
  wave = @entries[start].wave
  var tried = start
  for scope in scopes_from(@entries, start) {
    end = start
      + @entries[start..].partition_point(entry => entry.wave == wave and scope.has(entry))
    if end == start + 1 { break }
    if end != tried and @target_for(start, end, edit packing, previous) is some(target) {
      return Group { end, target }
    }

    tried = end
  }

  Group {
    end: start + 1,
    target: @target_for(start, start + 1, edit packing, previous) else :anywhere,
  }
}

// Prefers the previous load, and then any that's been started. A new drive is the smallest that
// would finish the restore, or else the roomiest that holds the group. The group may take the room
// that's reserved for itself, but not for later entries.
fn Guide.target_for(
  self,
  start: Size,
  end: Size,
  edit packing: Packing,
  previous: Size?,
) -> Target? {
  packing.reservations.keep_from(end)
  if previous is some(at) and @fits_on_load(start, end, packing, at) { return :started(at) }
  for at in 0..packing.loads.size {
    if @fits_on_load(start, end, packing, at) { return :started(at) }
  }

  roomiest = try packing.roomiest_spare((drive, reserved) => @fits(start, end, drive, reserved))
  last = try packing.spares.find_min_by(
    drive => (not @fits(start, @entries.size, drive), drive.capacity)
  )
  :spare(if @fits(start, @entries.size, packing.spares[last]) { last } else { roomiest })
}

fn Guide.fits_on_load(self, start: Size, end: Size, packing: Packing, at: Size) -> Bool {
  load = packing.loads[at]
  @fits(start, end, load.drive, load.used + packing.reserved_on_load(at))
}

// A folder with all that's below it, or just the files that are directly in it.
type Scope = tree(Str) | own_files(Str)

fn Scope.has(self, entry: Entry) -> Bool {
  match self {
    :tree(folder) => entry.folder.starts_with(folder)
    :own_files(folder) => entry.folder == folder
  }
}

// The scopes whose first entry is at `start`, widest first.
fn scopes_from(entries: [Entry], start: Size) -> List<Scope> {
  Entry { folder, wave, .. } = entries[start]
  var scopes = List<Scope>(), shared_bytes = 0
  if start == 0 or entries[start - 1].wave != wave {
    scopes.push(:tree(""))
  } else {
    earlier = entries[start - 1].folder
    if earlier == folder { return scopes }
    shared_bytes = earlier.common_prefix(folder).size
  }

  for at in shared_bytes..folder.size {
    if folder[at] == '/' { scopes.push(:tree(folder[..at + 1])) }
  }

  scopes.push(:own_files(folder))
  scopes
}
