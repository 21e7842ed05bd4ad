// Puts pieces on drives. Whichever drives the caller prefers, no byte is lost or repeated.
import ./drive { Drive }
import ./load { Load, copies_on, is_on }
import ./piece { FileId, Piece, copies }
import ./reservations { Reservation, Reservations }

// The drives that have been started, in order, and the rest of the stock. A drive's origin is its
// position in the stock, by which reservations know it.
pub type Packing {
  pub readonly loads: List<Load> = [],
  pub readonly spares: List<Drive>,
  load_origins: List<Size> = [],
  spare_origins: List<Size>,
  pub reservations: Reservations,
  cuts: Size = 0,
}
  claim @load_origins.size == @loads.size

pub fn Packing.new(stock: [Drive], reservations: [Reservation]) -> Packing {
  Packing {
    spares: stock,
    spare_origins: List.filled_by(stock.size, at => at),
    reservations: Reservations(reservations, stock.size),
  }
}

pub type NoPlan = not_enough_drives | too_many_parts

// A tiny file limit could otherwise cut one file into billions of parts.
const max_cuts = 100_000

pub spec fn Packing.count_of(self, drive: Drive) -> Int {
  @loads.count(load => load.drive == drive) + @spares.count_of(drive)
}

// Returns the new load's position.
pub fn Packing.start_drive(edit self, spare: Size) -> Size {
  @loads.push(Load(@spares.remove(spare)))
  @load_origins.push(@spare_origins.remove(spare))
  @loads.size - 1
}

pub fn Packing.reserved_on_load(self, at: Size) -> Size {
  @reservations.by_drive[@load_origins[at]]
}

pub fn Packing.reserved_on_spare(self, at: Size) -> Size {
  @reservations.by_drive[@spare_origins[at]]
}

// Of the spares that suit, given what's reserved on them, returns the one with the most other room.
pub fn Packing.roomiest_spare(self, suits: fn(Drive, Size) -> Bool) -> Size? {
  var best: Size? = none, most_room = -1
  for at, drive in @spares {
    reserved = @reserved_on_spare(at)
    if drive.capacity - reserved > most_room and suits(drive, reserved) {
      best = at
      most_room = drive.capacity - reserved
    }
  }

  best
}

// Tries the preferred load, then each load in order, and then the spares.
fn Packing.find_room(edit self, piece: Piece, may_split: Bool, preferred: Size?) -> Size? {
  if preferred is some(at) and @loads[at].accepts(piece, may_split, @reserved_on_load(at)) {
    return at
  }

  for at, load in @loads {
    if load.accepts(piece, may_split, @reserved_on_load(at)) { return at }
  }

  @start_drive(
    try @roomiest_spare((drive, reserved) => Load(drive).accepts(piece, may_split, reserved))
  )
}

pub fn Packing.place(edit self, piece: Piece, may_split: Bool, preferred: Size?) {
  claim if succeeds {
    every file: FileId {
      every byte: Int {
        copies_on(@loads, file, byte)
          == copies_on(old @loads, file, byte) + copies([piece], file, byte)
      }
    }
  }

  claim if succeeds and not may_split { is_on(@loads, piece) }
  claim every other: Piece {
    if is_on(old @loads, other) { is_on(@loads, other) }
  }

  claim every drive: Drive { @count_of(drive) == (old self).count_of(drive) }

  var rest = piece
  loop {
    invariant every file: FileId {
      every byte: Int {
        copies_on(@loads, file, byte) + copies([rest], file, byte)
          == copies_on(old @loads, file, byte) + copies([piece], file, byte)
      }
    }

    invariant may_split or rest == piece

    at = @find_room(rest, may_split, preferred) else fail NoPlan.not_enough_drives
    reserved = @reserved_on_load(at)
    rest = @loads[at].add(rest, may_split, reserved) else return
    if @cuts >= max_cuts { fail NoPlan.too_many_parts }
    @cuts += 1
  }
}
