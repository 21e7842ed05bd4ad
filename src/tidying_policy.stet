// Decides what room to reserve, so that no folder takes a drive that a later one can't do without.
// Like the guide's choices, these can make a plan untidy, but never wrong.
import ./folder_tree { Branch, FolderTree }
import ./load { Load }
import ./matching
import ./reservations { Reservation }

// They're tried in this order. Something is choosy if not every drive in stock could hold it.
pub type Policy = choosy_groups | own_drives | choosy_files_in_place | all_files_in_place

// Returns no reservations if the policy can't be followed. `best` is the best plan so far.
pub fn Policy.reserve(self, tree: FolderTree, best: [Load]?) -> List<Reservation> {
  match self {
    :choosy_groups => share_drives(tree)
    :own_drives => give_own_drives(tree)
    :choosy_files_in_place => keep_in_place(tree, best else return [], file => tree.is_choosy(file))
    :all_files_in_place => keep_in_place(tree, best else return [], _ => true)
  }
}

fn reservation(tree: FolderTree, branch: Branch, drive: Size) -> Reservation {
  bytes = tree.guide.room_for(branch.start, branch.end, tree.guide.stock[drive])
  Reservation { drive, start: branch.start, bytes: Size(bytes) }
}

// Gives each choosy group room on the smallest drive that has it, or else divides the group.
fn share_drives(tree: FolderTree) -> List<Reservation> {
  var reservations = List<Reservation>(), waiting = choosiest_last(tree, tree.groups)
  var reserved: List<Size> = List.filled(tree.guide.stock.size, 0)
  while waiting.pop() is some(branch) {
    if smallest_with_room(tree, branch, reserved) is some(drive) {
      made = reservation(tree, branch, drive)
      reserved[drive] += made.bytes
      reservations.push(made)
    } else if branch.is_divisible() {
      waiting.append(choosiest_last(tree, tree.divide(branch)))
    } else {
      return []
    }
  }

  reservations
}

// A choosy file counts for more than a folder's size, since it can't be divided.
fn choosiest_last(tree: FolderTree, branches: [Branch]) -> List<Branch> {
  branches
    .filter(branch => tree.is_choosy(branch))
    .map(branch => {
      file = tree.largest_file(branch)
      (branch, if tree.is_choosy(file) { tree.least_room(file) } else { 0 })
    })
    .sorted_by(((branch, file_room)) => (file_room, tree.least_room(branch)))
    .map(((branch, _)) => branch)
}

fn smallest_with_room(tree: FolderTree, branch: Branch, reserved: [Size]) -> Size? {
  for drive in reverse 0..reserved.size {
    if tree.fits(branch, drive, reserved[drive]) { return drive }
  }

  none
}

// Groups still end up sharing drives where there's room, since none has to use its reservation.
fn give_own_drives(tree: FolderTree) -> List<Reservation> {
  owners = matching.own_drives(tree) else return []
  var reservations = List<Reservation>()
  for drive, owner in owners {
    if owner is some(branch) { reservations.push(reservation(tree, branch, drive)) }
  }

  reservations
}

// Keeps the room that files have in a plan. Each can then fall back on it, while a divided folder
// moves to any drive that has room for all of it.
fn keep_in_place(
  tree: FolderTree,
  loads: [Load],
  is_kept: fn(Branch) -> Bool,
) -> List<Reservation> {
  var reservations = List<Reservation>()
  for at, drives in tree.homes(loads) {
    file = Branch { start: at, end: at + 1 }
    if drives is [drive] and is_kept(file) { reservations.push(reservation(tree, file, drive)) }
  }

  reservations
}
