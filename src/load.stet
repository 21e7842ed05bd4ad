// What one drive has been given. Only this module adds to a load, and it can't overfill one.
import server/store
import ./drive { Drive, instructions_bytes }
import ./piece { FileId, Piece, copies }

pub type Load {
  pub readonly drive: Drive,
  pub readonly pieces: List<Piece> = [],
  pub readonly used: Size = 0,
}
  claim @used == @pieces.sum(piece => space_taken(piece, @drive.block_size))
  claim @used <= @drive.capacity
  claim every piece in @pieces { piece.end - piece.start <= @drive.max_file_size }

pub Load is store.Row
pub Load is Equal

// A piece takes whole blocks, and so do the instructions that go with a part of a file.
spec fn space_taken(piece: Piece, block_size: drive.BlockSize) -> Int {
  length = piece.end - piece.start
  instructions = if length < piece.file_size { instructions_bytes } else { 0 }
  length.ceil_div(block_size) * block_size + instructions.ceil_div(block_size) * block_size
}

pub fn footprint(drive: Drive, piece: Piece) -> Int {
  claim result == space_taken(piece, drive.block_size)

  drive.rounded(piece.length())
    + if piece.is_whole() { 0 } else { drive.rounded(instructions_bytes) }
}

pub fn Load.new(take drive: Drive) -> Load { Load { drive } }

pub fn Load.free(self) -> Int { @drive.capacity - @used }

fn Load.has_room_for(self, piece: Piece, reserved: Size) -> Bool {
  piece.length() <= @drive.max_file_size and footprint(@drive, piece) <= @free() - reserved
}

// The longest part of a file that there's room for, or 0 if there's room for none.
fn Load.longest_part(self, reserved: Size) -> Int {
  room = @free() - reserved - @drive.rounded(instructions_bytes)
  if room <= 0 {
    0
  } else {
    min(room / @drive.block_size * @drive.block_size, @drive.max_file_size)
  }
}

// `reserved` is the room that has to stay free.
pub fn Load.accepts(self, piece: Piece, may_split: Bool, reserved: Size = 0) -> Bool {
  @has_room_for(piece, reserved) or (may_split and 0 < @longest_part(reserved) < piece.length())
}

// Adds as much of the piece as fits, and returns the rest.
pub fn Load.add(edit self, piece: Piece, may_split: Bool, reserved: Size = 0) -> Piece? {
  proved require @accepts(piece, may_split, reserved)
  claim @drive == old @drive
  claim every file: FileId {
    every byte: Int {
      copies(@pieces, file, byte)
          + (if result is some(rest) { copies([rest], file, byte) } else { 0 })
        == copies(old @pieces, file, byte) + copies([piece], file, byte)
    }
  }

  claim if not may_split { result is none and @pieces == old @pieces + [piece] }

  end = if may_split and not @has_room_for(piece, reserved) {
    piece.start + @longest_part(reserved)
  } else {
    piece.end
  }

  added = Piece { ..piece, end }
  @used += footprint(@drive, added)
  @pieces.push(added)
  if end < piece.end { Piece { ..piece, start: end } } else { none }
}

// How many times these drives hold one byte of a file.
pub spec fn copies_on(loads: [Load], file: FileId, byte: Int) -> Int {
  loads.sum(load => copies(load.pieces, file, byte))
}

// Whether one of these drives holds the piece, uncut.
pub spec fn is_on(loads: [Load], piece: Piece) -> Bool {
  any load in loads { load.pieces.has(piece) }
}
