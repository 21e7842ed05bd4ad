// Which entries belong on one drive, and how well a plan keeps them so. The urgent files are
// treated as if they were all inside one more top-level folder.
import ./grouping { Entry, Guide }
import ./load { Load }

// How closely two neighboring entries belong together. It's the number of folders that are above
// both, unless they're directly in the same one.
type Bond = Int
const same_folder = Int.max_value()

fn bond_between(earlier: Entry, later: Entry) -> Bond {
  if earlier.is_first != later.is_first { return 0 }
  if earlier.folder == later.folder { return same_folder }
  earlier.folder.common_prefix(later.folder).bytes.count(byte => byte == '/')
    + if later.is_first { 1 } else { 0 }
}

// The entries of a folder with all that's below it, of the files directly in a folder, or of one
// file. `bond` is the weakest inside it, which is where it would be divided.
pub data Branch { start: Size, end: Size, bond: Bond = same_folder }

pub fn Branch.is_divisible(self) -> Bool { @end - @start > 1 }

// `bonds` joins each entry to the next. `shelves` has the positions in the stock of each format's
// drives, largest first. `groups` are the widest branches that some drive could hold.
pub type FolderTree {
  pub readonly guide: Guide,
  bonds: List<Bond>,
  pub readonly shelves: List<List<Size>>,
  pub readonly groups: List<Branch> = [],
}

// The guide's entries have to be in folder order, and its stock largest first.
pub fn FolderTree.new(take guide: Guide) -> FolderTree {
  (entries, stock) = (guide.entries, guide.stock)
  var bonds = List<Bond>()
  for at in 1..entries.size { bonds.push(bond_between(entries[at - 1], entries[at])) }

  positions: List<Size> = List.filled_by(stock.size, at => at)
  shelves = positions.group_by(at => stock[at].format()).values()
  top = Branch { start: 0, end: entries.size, bond: 0 }
  var tree = FolderTree { guide, bonds, shelves }, waiting = tree.divide(top).reversed()
  while waiting.pop() is some(branch) {
    if tree.fits_any(branch) {
      tree.groups.push(branch)
    } else if branch.is_divisible() {
      waiting.append(tree.divide(branch).reversed())
    }
  }

  tree
}

pub fn FolderTree.divide(self, branch: Branch) -> List<Branch> {
  var parts = List<Branch>(), start = branch.start
  for at in branch.start..branch.end {
    if at + 1 == branch.end or @bonds[at] == branch.bond {
      parts.push(Branch { start, end: at + 1, bond: @bonds[start..at].min() else same_folder })
      start = at + 1
    }
  }

  parts
}

// `drive` is a position in the stock.
pub inline fn FolderTree.fits(self, branch: Branch, drive: Size, used: Size = 0) -> Bool {
  @guide.fits(branch.start, branch.end, @guide.stock[drive], used)
}

fn FolderTree.fits_any(self, branch: Branch) -> Bool {
  @shelves.any(shelf => @fits(branch, shelf[0]))
}

// Whether some of the drives in stock could hold the branch, but not all.
pub fn FolderTree.is_choosy(self, branch: Branch) -> Bool {
  @fits_any(branch) and not @shelves.all(shelf => @fits(branch, shelf[shelf.size - 1]))
}

pub fn FolderTree.least_room(self, branch: Branch) -> i128 {
  @guide.least_room(branch.start, branch.end)
}

pub fn FolderTree.largest_file(self, branch: Branch) -> Branch {
  entries = @guide.entries[branch.start..branch.end]
  at = entries.find_max_by(entry => entry.piece.length()) else panic("a branch has a file")
  Branch { start: branch.start + at, end: branch.start + at + 1 }
}

// For each entry, the positions in the stock of the drives on which a plan has its file.
pub fn FolderTree.homes(self, loads: [Load]) -> List<List<Size>> {
  var by_file = Map<Size, List<Size>>()
  for load in loads {
    drive = @guide.stock.find(load.drive) else panic("a plan's drives are from the stock")
    for piece in load.pieces { by_file.get_or_insert(piece.file, []).push_unique(drive) }
  }

  @guide.entries.map(entry => by_file.get(entry.piece.file) else [])
}

// How scattered a plan is. The fields are compared in order, and less is better.
pub data Scatter {
  is_urgent_divided: Bool,
  // The bond of each branch that's divided though a drive could hold it, closest first.
  divided: List<Bond>,
  urgent_drives: Size,
  broken_bonds: Size,
}

pub Scatter is Ordered

pub fn FolderTree.scatter(self, loads: [Load]) -> Scatter {
  homes = @homes(loads)
  var divided = List<Bond>(), waiting = copy @groups
  while waiting.pop() is some(branch) {
    first = homes[branch.start]
    if first.size == 1 and homes[branch.start..branch.end].all(home => home == first) { continue }
    divided.push(branch.bond)
    if branch.is_divisible() { waiting.append(@divide(branch)) }
  }

  var urgent = Set<Size>(), broken_bonds = 0
  for at, entry in @guide.entries {
    if entry.is_first { urgent.extend(homes[at]) }
    if at > 0 and @bonds[at - 1] > 0 and homes[at - 1] != homes[at] { broken_bonds += 1 }
  }

  Scatter {
    is_urgent_divided: urgent.size > 1,
    divided: divided.sorted().reversed(),
    urgent_drives: urgent.size,
    broken_bonds,
  }
}
