// Divides pieces among the drives in stock.
import ./drive { Drive }
import ./load { Load, copies_on, is_on }
import ./packing { Packing }
import ./piece { Piece, copies }

// Whether one of these drives, when empty, could hold a file of this size whole.
pub spec fn fits_on_any(stock: [Drive], size: Int) -> Bool {
  any drive in stock {
    size <= drive.max_file_size
      and size.ceil_div(drive.block_size) * drive.block_size <= drive.capacity
  }
}

// Whether the loads hold just these pieces, split only as the rule allows, on drives from the
// stock.
pub spec fn is_plan_for(loads: [Load], pieces: [Piece], stock: [Drive]) -> Bool {
  (every file: Int {
    every byte: Int { copies_on(loads, file, byte) == copies(pieces, file, byte) }
  })
    and (every piece in pieces {
      if fits_on_any(stock, piece.file_size) { is_on(loads, piece) }
    })
    and (every drive: Drive {
      loads.count(load => load.drive == drive) <= stock.count_of(drive)
    })
}

fn is_oversized(piece: Piece, stock: [Drive]) -> Bool {
  claim result == not fits_on_any(stock, piece.file_size)

  not stock.any(drive => drive.can_hold(piece.file_size))
}

pub fn plan(pieces: [Piece], stock: [Drive]) -> List<Load> {
  claim if succeeds { is_plan_for(result, pieces, stock) }

  largest_first = stock.sorted_by(drive => -drive.capacity)
  pack(pieces.sorted_by(piece => (is_oversized(piece, stock), -piece.length())), largest_first)
}

fn pack(pieces: [Piece], stock: [Drive]) -> List<Load> {
  claim if succeeds { is_plan_for(result, pieces, stock) }

  var packing = Packing { spares: stock }
  for at, piece in pieces {
    invariant every file: Int {
      every byte: Int {
        copies_on(packing.loads, file, byte) == copies(pieces[..at], file, byte)
      }
    }

    invariant every done in pieces[..at] {
      if fits_on_any(stock, done.file_size) { is_on(packing.loads, done) }
    }

    invariant every drive: Drive { packing.count_of(drive) == stock.count_of(drive) }

    packing.place(piece, is_oversized(piece, stock), none)
  }

  packing.loads
}
