// Puts pieces on drives. Whichever drives the caller prefers, no byte is lost or repeated.
import ./drive { Drive }
import ./load { Load, copies_on, is_on }
import ./piece { Piece, copies }

// The drives that have been started, in order, and the rest of the stock.
pub data Packing { loads: List<Load> = [], spares: List<Drive>, cuts: Size = 0 }

pub type NoPlan = not_enough_drives | too_many_parts

// A tiny file limit could otherwise cut one file into billions of parts.
const max_cuts = 100_000

pub spec fn Packing.count_of(self, drive: Drive) -> Int {
  @loads.count(load => load.drive == drive) + @spares.count_of(drive)
}

// Returns the new load's position.
pub fn Packing.start_drive(edit self, spare: Size) -> Size {
  @loads.push(Load(@spares.remove(spare)))
  @loads.size - 1
}

// Tries the preferred load, then each load in order, and then each spare.
fn Packing.find_room(edit self, piece: Piece, may_split: Bool, preferred: Size?) -> Size? {
  if preferred is some(at) and @loads[at].accepts(piece, may_split) { return at }
  if @loads.find_where(load => load.accepts(piece, may_split)) is some(at) { return at }
  @start_drive(try @spares.find_where(drive => Load(drive).accepts(piece, may_split)))
}

pub fn Packing.place(edit self, piece: Piece, may_split: Bool, preferred: Size?) {
  claim if succeeds {
    every file: Int {
      every byte: Int {
        copies_on(@loads, file, byte)
          == copies_on(old @loads, file, byte) + copies([piece], file, byte)
      }
    }
  }

  claim if succeeds and not may_split { is_on(@loads, piece) }
  claim every other: Piece {
    if is_on(old @loads, other) { is_on(@loads, other) }
  }

  claim every drive: Drive { @count_of(drive) == (old self).count_of(drive) }

  var rest = piece
  loop {
    invariant every file: Int {
      every byte: Int {
        copies_on(@loads, file, byte) + copies([rest], file, byte)
          == copies_on(old @loads, file, byte) + copies([piece], file, byte)
      }
    }

    invariant may_split or rest == piece
    invariant every other: Piece {
      if is_on(old @loads, other) { is_on(@loads, other) }
    }

    invariant every drive: Drive { @count_of(drive) == (old self).count_of(drive) }

    at = @find_room(rest, may_split, preferred) else fail NoPlan.not_enough_drives
    rest = @loads[at].add(rest, may_split) else return
    if @cuts >= max_cuts { fail NoPlan.too_many_parts }
    @cuts += 1
  }
}
