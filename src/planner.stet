// Divides pieces among the drives in stock.
//
// `pack` is greedy, so it can miss a plan. These are the fallbacks, from the outermost in. Each
// of the first two goes through those below it for every one of its own tries.
// 1. `plan` keeps parts as they are, and then lets them be cut again.
// 2. `try_each_aim` heeds both urgency and folders, and then gives them up.
// 3. `try_each_strategy` places the pieces in folder order, and then in tighter orders.
// 4. `try_each_policy` reserves room in several ways, if 3 found no plan or an untidy one.
// `pack_then_tidy` runs 3 and then 4. If 2 gave up an aim, `win_back_aims` runs 4 once more.
import ./drive { Drive }
import ./folder_tree { FolderTree, Scatter }
import ./grouping { Entry, Guide, Wave }
import ./load { Load, copies_on, is_on }
import ./packing { Packing }
import ./paths
import ./piece { FileId, Piece, copies }
import ./reservations { Reservation }
import ./tidying_policy { Policy }

// A piece to place, with its file's path and whether the customer needs that first.
pub data Item { piece: Piece, path: Str, is_first: Bool }

// Whether one of these drives, when empty, could hold a file of this size whole.
pub spec fn fits_on_any(stock: [Drive], size: Int) -> Bool {
  any drive in stock {
    size <= drive.max_file_size
      and size.ceil_div(drive.block_size) * drive.block_size <= drive.capacity
  }
}

// The rule for splitting. It's too late for a part, since the rest of its file is on other drives.
spec fn must_stay_whole(piece: Piece, stock: [Drive]) -> Bool {
  piece.is_whole() and fits_on_any(stock, piece.file_size)
}

// Whether the loads hold just these pieces, split only as the rule allows, on drives from the
// stock.
pub spec fn is_plan_for(loads: [Load], pieces: [Piece], stock: [Drive]) -> Bool {
  (every file: FileId {
    every byte: Int { copies_on(loads, file, byte) == copies(pieces, file, byte) }
  })
    and (every piece in pieces {
      if must_stay_whole(piece, stock) { is_on(loads, piece) }
    })
    and is_from_stock(loads, stock)
}

// Whether each load has a drive of its own from the stock.
pub spec fn is_from_stock(loads: [Load], stock: [Drive]) -> Bool {
  every drive: Drive {
    loads.count(load => load.drive == drive) <= stock.count_of(drive)
  }
}

fn is_oversized(piece: Piece, stock: [Drive]) -> Bool {
  claim result == not fits_on_any(stock, piece.file_size)

  not stock.any(drive => drive.can_hold(piece.file_size))
}

// The orders in which to place pieces, from the tidiest to the tightest.
type Strategy = by_folder | awkward_then_by_folder | by_size

// What a plan tries for, besides fitting. They're given up in this order.
table Aims | heeds_urgency: Bool | heeds_folders: Bool {
  both     | true                | true
  urgency  | true                | false
  folders  | false               | true
  neither  | false               | false
}

// Returns the item as a plan with these aims sees it.
fn Aims.view(self, item: Item) -> Item {
  Item {
    piece: item.piece,
    path: if @heeds_folders { item.path } else { "" },
    is_first: @heeds_urgency and item.is_first,
  }
}

// What one search for a plan is given. The stock is largest first. `may_recut` lets a part be cut
// again, even if some drive in stock could hold its whole file.
data Job { items: [Item], stock: [Drive], may_recut: Bool = false }

spec fn Job.pieces(self) -> [Piece] { @items.map(item => item.piece) }

// If a drive in stock could hold a file, its parts are only cut again to avoid a refusal.
pub fn plan(items: [Item], stock: [Drive]) -> List<Load> {
  claim if succeeds { is_plan_for(result, items.map(item => item.piece), stock) }
  claim if try_each_aim returned _ { succeeds }
  claim if fails { try_each_aim failed _ }

  largest_first = stock.sorted_by(drive => -drive.capacity)
  job = Job { items, stock: largest_first }
  try_each_aim(job) catch refusal {
    if items.all(item => item.piece.is_whole() or is_oversized(item.piece, stock)) { fail refusal }
    try_each_aim(Job { ..job, may_recut: true })
  }
}

// Packing is greedy, so the order that urgency or folders give the pieces can miss a tight fit.
fn try_each_aim(job: Job) -> List<Load> {
  claim if succeeds { is_plan_for(result, job.pieces(), job.stock) }

  // Unless the stock is too small in total, it only refuses once it has given up both aims.
  claim if plan_with_aims returned _ { succeeds }
  claim if fails {
    has_room_in_total returned false or plan_with_aims(aims: :neither) failed _
  }

  plan_with_aims(:both, job) catch refusal {
    if not has_room_in_total(job.items, job.stock) { fail refusal }
    for aims in [Aims.urgency, :folders] {
      if not job.items.any(item => item.is_first) { break }  // They'd repeat `neither` and `both`.
      return win_back_aims(plan_with_aims(aims, job) catch _ { continue }, job)
    }

    win_back_aims(plan_with_aims(:neither, job) catch _ { fail refusal }, job)
  }
}

fn plan_with_aims(aims: Aims, job: Job) -> List<Load> {
  claim if succeeds { is_plan_for(result, job.pieces(), job.stock) }
  claim if fails { pack_then_tidy failed _ }
  claim before pack_then_tidy(seen) {
    seen.stock == job.stock
      and if aims is :neither {
        every item in seen.items { item.path == "" and not item.is_first }
      }
  }

  items = job.items.map(item => aims.view(item))
  pack_then_tidy(Job { ..job, items })
}

fn pack_then_tidy(job: Job) -> List<Load> {
  claim if succeeds { is_plan_for(result, job.pieces(), job.stock) }

  // Looking for a tidier plan never costs the customer the one that was found.
  claim if try_each_strategy returned _ { succeeds }

  tree = FolderTree(job.guide(:by_folder))
  (strategy, loads) = try_each_strategy(job, tree.guide) catch refusal {
    return try_each_policy(tree, none) else fail refusal
  }

  // The other strategies also scatter what's too large for one drive, which `divided` leaves out.
  if strategy is :by_folder and tree.scatter(loads).divided.is_empty() { return loads }
  try_each_policy(tree, loads) else loads
}

// Returns the first strategy that works, and its plan. The guide is the job's for `by_folder`.
fn try_each_strategy(job: Job, guide: Guide) -> (Strategy, List<Load>) {
  proved require is_guide_for(guide, job)
  claim if succeeds { is_plan_for(result.1, job.pieces(), job.stock) }

  (:by_folder, pack(guide, keeps_groups: true)) catch _ {
    pack_by(:awkward_then_by_folder, job) catch _ { pack_by(:by_size, job) }
  }
}

fn pack_by(strategy: Strategy, job: Job) -> (Strategy, List<Load>) {
  claim if succeeds { is_plan_for(result.1, job.pieces(), job.stock) }

  (strategy, pack(job.guide(strategy), keeps_groups: strategy is not :by_size))
}

// Packs by folder under each policy's reservations, until nothing is divided that a drive could
// hold. Returns the least scattered plan, or none if none was found that beats `to_beat`.
fn try_each_policy(tree: FolderTree, to_beat: [Load]?) -> List<Load>? {
  proved require obeys_splitting_rule(tree.guide.entries, tree.guide.stock)
  spec pieces = tree.guide.entries.map(entry => entry.piece)
  claim if result is some(loads) { is_plan_for(loads, pieces, tree.guide.stock) }

  var found: List<Load>? = none
  for policy in Policy.all {
    best: [Load]? = if found is some(loads) { loads } else { to_beat }
    reservations = policy.reserve(tree, best)
    if reservations.is_empty() { continue }
    loads = pack(tree.guide, keeps_groups: true, reservations) catch _ { continue }
    scatter = tree.scatter(loads)
    is_tidier = if best is some(rival) { scatter < tree.scatter(rival) } else { true }
    if is_tidier { found = loads }
    if scatter.divided.is_empty() { break }
  }

  found
}

// Wins back what it can of the aims that a plan gave up, since only some drives may be tight.
fn win_back_aims(take loads: List<Load>, job: Job) -> List<Load> {
  claim result == old loads or is_plan_for(result, job.pieces(), job.stock)

  try_each_policy(FolderTree(job.guide(:by_folder)), loads) else loads
}

// If this is false, there's no plan. Splitting a piece can't save room, since each part takes at
// least a block for its instructions.
fn has_room_in_total(items: [Item], stock: [Drive]) -> Bool {
  block_sizes = Set.of(stock.map(drive => drive.block_size)).keys()
  var room = stock.sum(drive => i128(drive.capacity - drive.capacity % drive.block_size))
  for item in items {
    room -= block_sizes.map(size => item.piece.length().round_up(size)).min() else return false
  }

  room >= 0
}

spec fn obeys_splitting_rule(entries: [Entry], stock: [Drive]) -> Bool {
  every entry in entries {
    if entry.may_split { not must_stay_whole(entry.piece, stock) }
  }
}

spec fn is_guide_for(guide: Guide, job: Job) -> Bool {
  guide.stock == job.stock
    and is_permutation(guide.entries.map(entry => entry.piece), job.pieces())
    and obeys_splitting_rule(guide.entries, guide.stock)
}

fn Job.guide(self, strategy: Strategy) -> Guide {
  claim is_guide_for(result, self)

  Guide(arrange(self, strategy), @stock)
}

// A larger file is awkward: it may find no room once the others are placed. The eighth is a rule of
// thumb. A drive that has no room left for a smaller file is already about seven eighths full, so
// those can go last, in folder order, and waste little.
fn largest_easy_file(drive: Drive) -> Int { min(drive.capacity / 8, drive.max_file_size) }

fn arrange(job: Job, strategy: Strategy) -> List<Entry> {
  claim is_permutation(result.map(entry => entry.piece), job.pieces())
  claim obeys_splitting_rule(result, job.stock)

  Job { items, stock, may_recut } = job
  awkward_above = stock.map(drive => largest_easy_file(drive)).min()
  entries = items.map(item => {
    is_awkward = awkward_above is some(limit) and item.piece.length() > limit
    may_split = is_oversized(item.piece, stock) or (may_recut and not item.piece.is_whole())
    entry_for(item, may_split, wave_for(strategy, item.is_first, may_split, is_awkward))
  })

  prove entries.map(entry => entry.piece) == job.pieces()
  entries.sorted_by(entry => (Int(entry.wave), entry.folder, entry.rank))
}

table wave_for(strategy: Strategy, is_first: Bool, may_split: Bool, is_awkward: Bool) -> Wave {
  :by_size                | _     | false | _    => :unsplittable
  :by_size                | _     | true  | _    => :gap_fillers
  :awkward_then_by_folder | true  | false | true => :urgent_awkward
  :awkward_then_by_folder | false | false | true => :other_awkward
  _                       | true  | _     | _    => :urgent_folders
  _                       | false | _     | _    => :other_folders
}

fn entry_for(item: Item, may_split: Bool, wave: Wave) -> Entry {
  Item { piece, path, is_first } = item
  if wave.is_by_folder {
    Entry { piece, may_split, is_first, wave, folder: paths.folder_of(path), rank: piece.file }
  } else {
    Entry { piece, may_split, is_first, wave, folder: "", rank: -piece.length() }
  }
}

fn pack(guide: Guide, keeps_groups: Bool, reservations: [Reservation] = []) -> List<Load> {
  proved require obeys_splitting_rule(guide.entries, guide.stock)
  spec pieces = guide.entries.map(entry => entry.piece)
  claim if succeeds { is_plan_for(result, pieces, guide.stock) }

  (entries, stock) = (guide.entries, guide.stock)
  var packing = Packing(stock, reservations), group_end = 0, preferred: Size? = none
  for at, entry in entries {
    invariant every file: FileId {
      every byte: Int {
        copies_on(packing.loads, file, byte) == copies(pieces[..at], file, byte)
      }
    }

    invariant every done in pieces[..at] {
      if must_stay_whole(done, stock) { is_on(packing.loads, done) }
    }

    invariant every drive: Drive { packing.count_of(drive) == stock.count_of(drive) }

    if keeps_groups and at == group_end {
      group = guide.next_group(at, edit packing, preferred)
      group_end = group.end
      preferred = match group.target {
        :started(load) => load
        :spare(spare) => packing.start_drive(spare)
        :anywhere => none
      }
    }

    packing.place(entry.piece, entry.may_split, preferred)
  }

  packing.loads
}
