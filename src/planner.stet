// Divides pieces among the drives in stock.
import ./drive { Drive }
import ./grouping { Entry, Guide }
import ./load { Load, copies_on, is_on }
import ./packing { Packing }
import ./paths
import ./piece { Piece, copies }
import ./reservations { Reservation }

// A piece to place, with its file's path and whether the customer needs that first.
pub data Item { piece: Piece, path: Str, is_first: Bool }

// Whether one of these drives, when empty, could hold a file of this size whole.
pub spec fn fits_on_any(stock: [Drive], size: Int) -> Bool {
  any drive in stock {
    size <= drive.max_file_size
      and size.ceil_div(drive.block_size) * drive.block_size <= drive.capacity
  }
}

// Whether the loads hold just these pieces, split only as the rule allows, on drives from the
// stock.
pub spec fn is_plan_for(loads: [Load], pieces: [Piece], stock: [Drive]) -> Bool {
  (every file: Int {
    every byte: Int { copies_on(loads, file, byte) == copies(pieces, file, byte) }
  })
    and (every piece in pieces {
      if fits_on_any(stock, piece.file_size) { is_on(loads, piece) }
    })
    and (every drive: Drive {
      loads.count(load => load.drive == drive) <= stock.count_of(drive)
    })
}

fn is_oversized(piece: Piece, stock: [Drive]) -> Bool {
  claim result == not fits_on_any(stock, piece.file_size)

  not stock.any(drive => drive.can_hold(piece.file_size))
}

// The orders in which to place pieces, from the tidiest to the tightest. Awkward files are those
// that may find no room once the others are placed.
type Strategy = by_folder | awkward_then_by_folder | by_size

pub fn plan(items: [Item], stock: [Drive]) -> List<Load> {
  claim if succeeds { is_plan_for(result, items.map(item => item.piece), stock) }

  drives = stock.sorted_by(drive => -drive.capacity)
  pack(arrange(items, drives, :by_folder), drives, keeps_groups: true) catch _ {
    pack(arrange(items, drives, :awkward_then_by_folder), drives, keeps_groups: true) catch _ {
      pack(arrange(items, drives, :by_size), drives, keeps_groups: false)
    }
  }
}

spec fn marks_only_oversized(entries: [Entry], stock: [Drive]) -> Bool {
  every entry in entries {
    if entry.is_oversized { not fits_on_any(stock, entry.piece.file_size) }
  }
}

fn arrange(items: [Item], stock: [Drive], strategy: Strategy) -> List<Entry> {
  claim is_permutation(result.map(entry => entry.piece), items.map(item => item.piece))
  claim marks_only_oversized(result, stock)

  awkward_above = stock.map(drive => min(drive.capacity / 8, drive.max_file_size)).min()
  entries = items.map(item => {
    is_awkward = awkward_above is some(limit) and item.piece.length() > limit
    entry_for(item, is_oversized(item.piece, stock), is_awkward, strategy)
  })

  entries.sorted_by(entry => (entry.wave, entry.folder, entry.rank))
}

fn entry_for(item: Item, is_oversized: Bool, is_awkward: Bool, strategy: Strategy) -> Entry {
  Item { piece, path, is_first } = item
  wave = if is_first { 0 } else { 2 }
  loose = Entry { piece, is_oversized, wave, folder: "", rank: -piece.length() }
  match strategy {
    :by_size => Entry { ..loose, wave: if is_oversized { 1 } else { 0 } }  // Parts fill the gaps.
    :awkward_then_by_folder if is_awkward and not is_oversized => loose
    :awkward_then_by_folder | :by_folder => {
      Entry { ..loose, wave: wave + 1, folder: paths.folder_of(path), rank: piece.file }
    }
  }
}

fn pack(
  entries: [Entry],
  stock: [Drive],
  keeps_groups: Bool,
  reservations: [Reservation] = [],
) -> List<Load> {
  proved require marks_only_oversized(entries, stock)
  claim if succeeds {
    is_plan_for(result, entries.map(entry => entry.piece), stock)
  }

  spec pieces = entries.map(entry => entry.piece)
  guide = Guide(entries, stock)
  var packing = Packing(stock, reservations), group_end = 0, preferred: Size? = none
  for at, entry in entries {
    invariant every file: Int {
      every byte: Int {
        copies_on(packing.loads, file, byte) == copies(pieces[..at], file, byte)
      }
    }

    invariant every done in pieces[..at] {
      if fits_on_any(stock, done.file_size) { is_on(packing.loads, done) }
    }

    invariant every drive: Drive { packing.count_of(drive) == stock.count_of(drive) }

    if keeps_groups and at == group_end {
      group = guide.next_group(at, edit packing, preferred)
      group_end = group.end
      preferred = match group.target {
        :started(load) => load
        :spare(spare) => packing.start_drive(spare)
        :anywhere => none
      }
    }

    packing.place(entry.piece, entry.is_oversized, preferred)
  }

  packing.loads
}
