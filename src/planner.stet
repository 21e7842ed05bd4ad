// Divides pieces among the drives in stock.
import ./drive { Drive }
import ./folder_tree { FolderTree, Scatter }
import ./grouping { Entry, Guide }
import ./load { Load, copies_on, is_on }
import ./packing { Packing }
import ./paths
import ./piece { FileId, Piece, copies }
import ./reservations { Reservation }
import ./reserving { Policy }

// A piece to place, with its file's path and whether the customer needs that first. `may_recut`
// lets a part be cut again, even if some drive in stock could hold its whole file.
pub data Item { piece: Piece, path: Str, is_first: Bool, may_recut: Bool = false }

// Whether one of these drives, when empty, could hold a file of this size whole.
pub spec fn fits_on_any(stock: [Drive], size: Int) -> Bool {
  any drive in stock {
    size <= drive.max_file_size
      and size.ceil_div(drive.block_size) * drive.block_size <= drive.capacity
  }
}

// The rule for splitting. It's too late for a part, since the rest of its file is on other drives.
spec fn must_stay_whole(piece: Piece, stock: [Drive]) -> Bool {
  piece.is_whole() and fits_on_any(stock, piece.file_size)
}

// Whether the loads hold just these pieces, split only as the rule allows, on drives from the
// stock.
pub spec fn is_plan_for(loads: [Load], pieces: [Piece], stock: [Drive]) -> Bool {
  (every file: FileId {
    every byte: Int { copies_on(loads, file, byte) == copies(pieces, file, byte) }
  })
    and (every piece in pieces {
      if must_stay_whole(piece, stock) { is_on(loads, piece) }
    })
    and is_from_stock(loads, stock)
}

// Whether each load has a drive of its own from the stock.
pub spec fn is_from_stock(loads: [Load], stock: [Drive]) -> Bool {
  every drive: Drive {
    loads.count(load => load.drive == drive) <= stock.count_of(drive)
  }
}

fn is_oversized(piece: Piece, stock: [Drive]) -> Bool {
  claim result == not fits_on_any(stock, piece.file_size)

  not stock.any(drive => drive.can_hold(piece.file_size))
}

// The orders in which to place pieces, from the tidiest to the tightest. Awkward files are those
// that may find no room once the others are placed.
type Strategy = by_folder | awkward_then_by_folder | by_size

// What a plan tries for, besides fitting. They're given up in this order.
table Aims | heeds_urgency: Bool | heeds_folders: Bool {
  both     | true                | true
  urgency  | true                | false
  folders  | false               | true
  neither  | false               | false
}

// Returns the item as a plan with these aims sees it.
fn Aims.view(self, item: Item) -> Item {
  Item {
    ..item,
    path: if @heeds_folders { item.path } else { "" },
    is_first: @heeds_urgency and item.is_first,
  }
}

// If a drive in stock could hold a file, its parts are only cut again to avoid a refusal.
pub fn plan(items: [Item], stock: [Drive]) -> List<Load> {
  claim if succeeds { is_plan_for(result, items.map(item => item.piece), stock) }
  claim if plan_for_any_aims returned _ { succeeds }
  claim if fails { plan_for_any_aims failed _ }

  plan_for_any_aims(items, stock) catch refusal {
    if items.all(item => item.piece.is_whole() or is_oversized(item.piece, stock)) { fail refusal }
    plan_for_any_aims(items.map(item => Item { ..item, may_recut: true }), stock)
  }
}

// Packing is greedy, so the order that urgency or folders give the pieces can miss a tight fit.
fn plan_for_any_aims(items: [Item], stock: [Drive]) -> List<Load> {
  claim if succeeds { is_plan_for(result, items.map(item => item.piece), stock) }

  // Unless the stock is too small in total, it only refuses once it has given up both aims.
  claim if plan_for returned _ { succeeds }
  claim if fails {
    has_room_in_total returned false or plan_for(aims: :neither) failed _
  }

  plan_for(:both, items, stock) catch refusal {
    if not has_room_in_total(items, stock) { fail refusal }
    for aims in [Aims.urgency, :folders] {
      if not items.any(item => item.is_first) { break }  // They'd repeat `neither` and `both`.
      return tidied(plan_for(aims, items, stock) catch _ { continue }, items, stock)
    }

    tidied(plan_for(:neither, items, stock) catch _ { fail refusal }, items, stock)
  }
}

// Wins back what it can of the aims that a plan gave up, since only some drives may be tight.
fn tidied(loads: [Load], items: [Item], stock: [Drive]) -> List<Load> {
  claim result == loads or is_plan_for(result, items.map(item => item.piece), stock)

  drives = stock.sorted_by(drive => -drive.capacity)
  entries = arrange(items, drives, :by_folder)
  improve(FolderTree(Guide(entries, drives)), loads)
}

// If this is false, there's no plan. Splitting a piece can't save room, since each part takes at
// least a block for its instructions.
fn has_room_in_total(items: [Item], stock: [Drive]) -> Bool {
  block_sizes = Set.of(stock.map(drive => drive.block_size)).keys()
  var room = stock.sum(drive => i128(drive.capacity - drive.capacity % drive.block_size))
  for item in items {
    room -= block_sizes.map(size => item.piece.length().round_up(size)).min() else return false
  }

  room >= 0
}

fn plan_for(aims: Aims, items: [Item], stock: [Drive]) -> List<Load> {
  claim if succeeds { is_plan_for(result, items.map(item => item.piece), stock) }
  claim if fails { tidiest_plan failed _ }
  claim before tidiest_plan(seen, offered) {
    offered == stock
      and if aims is :neither {
        every item in seen { item.path == "" and not item.is_first }
      }
  }

  tidiest_plan(items.map(item => aims.view(item)), stock)
}

fn tidiest_plan(items: [Item], stock: [Drive]) -> List<Load> {
  claim if succeeds { is_plan_for(result, items.map(item => item.piece), stock) }

  // Looking for a tidier plan never costs the customer the one that was found.
  claim if pack_unreserved returned _ { succeeds }

  drives = stock.sorted_by(drive => -drive.capacity)
  entries = arrange(items, drives, :by_folder)
  guide = Guide(entries, drives)
  tree = FolderTree(guide)
  (strategy, loads) = pack_unreserved(items, guide) catch refusal {
    rescued = improve(tree, [])
    if rescued.is_empty() { fail refusal }
    return rescued
  }

  // The other strategies also scatter what's too large for one drive, which `divided` leaves out.
  if strategy is :by_folder and tree.scatter(loads).divided.is_empty() { return loads }
  improve(tree, loads)
}

// Returns the first strategy that works, and its plan. The guide is for `by_folder`.
fn pack_unreserved(items: [Item], guide: Guide) -> (Strategy, List<Load>) {
  spec pieces = items.map(item => item.piece)
  proved require obeys_splitting_rule(guide.entries, guide.stock)
  proved require is_permutation(guide.entries.map(entry => entry.piece), pieces)
  claim if succeeds { is_plan_for(result.1, pieces, guide.stock) }

  (:by_folder, pack(guide, keeps_groups: true)) catch _ {
    pack_by(:awkward_then_by_folder, items, guide.stock) catch _ {
      pack_by(:by_size, items, guide.stock)
    }
  }
}

fn pack_by(strategy: Strategy, items: [Item], stock: [Drive]) -> (Strategy, List<Load>) {
  claim if succeeds { is_plan_for(result.1, items.map(item => item.piece), stock) }

  entries = arrange(items, stock, strategy)
  (strategy, pack(Guide(entries, stock), keeps_groups: strategy is not :by_size))
}

// Packs by folder under each policy's reservations, until nothing is divided that a drive could
// hold. A plan only gives way to one that's less scattered. An empty list stands for no plan.
fn improve(tree: FolderTree, start: [Load]) -> List<Load> {
  proved require obeys_splitting_rule(tree.guide.entries, tree.guide.stock)
  spec pieces = tree.guide.entries.map(entry => entry.piece)
  claim result == start or is_plan_for(result, pieces, tree.guide.stock)

  var best = copy start
  for policy in Policy.all {
    reservations = policy.reserve(tree, best)
    if reservations.is_empty() { continue }
    loads = pack(tree.guide, keeps_groups: true, reservations) catch _ { continue }
    scatter = tree.scatter(loads)
    if best.is_empty() or scatter < tree.scatter(best) { best = loads }
    if scatter.divided.is_empty() { break }
  }

  best
}

spec fn obeys_splitting_rule(entries: [Entry], stock: [Drive]) -> Bool {
  every entry in entries {
    if entry.may_split { not must_stay_whole(entry.piece, stock) }
  }
}

fn arrange(items: [Item], stock: [Drive], strategy: Strategy) -> List<Entry> {
  claim is_permutation(result.map(entry => entry.piece), items.map(item => item.piece))
  claim obeys_splitting_rule(result, stock)

  awkward_above = stock.map(drive => min(drive.capacity / 8, drive.max_file_size)).min()
  entries = items.map(item => {
    is_awkward = awkward_above is some(limit) and item.piece.length() > limit
    may_split = is_oversized(item.piece, stock) or (item.may_recut and not item.piece.is_whole())
    entry_for(item, may_split, is_awkward, strategy)
  })

  entries.sorted_by(entry => (entry.wave, entry.folder, entry.rank))
}

fn entry_for(item: Item, may_split: Bool, is_awkward: Bool, strategy: Strategy) -> Entry {
  Item { piece, path, is_first, .. } = item
  wave = if is_first { 0 } else { 2 }
  loose = Entry { piece, may_split, is_first, wave, folder: "", rank: -piece.length() }
  match strategy {
    :by_size => Entry { ..loose, wave: if may_split { 1 } else { 0 } }  // Parts fill the gaps.
    :awkward_then_by_folder if is_awkward and not may_split => loose
    :awkward_then_by_folder | :by_folder => {
      Entry { ..loose, wave: wave + 1, folder: paths.folder_of(path), rank: piece.file }
    }
  }
}

fn pack(guide: Guide, keeps_groups: Bool, reservations: [Reservation] = []) -> List<Load> {
  proved require obeys_splitting_rule(guide.entries, guide.stock)
  spec pieces = guide.entries.map(entry => entry.piece)
  claim if succeeds { is_plan_for(result, pieces, guide.stock) }

  (entries, stock) = (guide.entries, guide.stock)
  var packing = Packing(stock, reservations), group_end = 0, preferred: Size? = none
  for at, entry in entries {
    invariant every file: FileId {
      every byte: Int {
        copies_on(packing.loads, file, byte) == copies(pieces[..at], file, byte)
      }
    }

    invariant every done in pieces[..at] {
      if must_stay_whole(done, stock) { is_on(packing.loads, done) }
    }

    invariant every drive: Drive { packing.count_of(drive) == stock.count_of(drive) }

    if keeps_groups and at == group_end {
      group = guide.next_group(at, edit packing, preferred)
      group_end = group.end
      preferred = match group.target {
        :started(load) => load
        :spare(spare) => packing.start_drive(spare)
        :anywhere => none
      }
    }

    packing.place(entry.piece, entry.may_split, preferred)
  }

  packing.loads
}
