// Finds a drive of its own for each group, whenever that's possible. It's a bipartite matching,
// since block sizes and file limits mean that a larger drive isn't always a better one.
import ./folder_tree { Branch, FolderTree }

// Returns the branch that each drive in stock is for. Where groups compete for too few drives, one
// is divided and its parts are matched instead.
pub fn own_drives(tree: FolderTree) -> List<Branch?>? {
  var owners: List<Branch?> = List.filled(tree.guide.stock.size, none), waiting = copy tree.groups
  while waiting.size <= owners.count(owner => owner is none) {
    branch = waiting.pop() else return owners
    search = Search(tree, owners, branch)
    if search.free_step is some(last) {
      search.shift_owners(edit owners, last)
      continue
    }

    rivals = [branch] + search.steps.filter_map(step => owners[step.drive])
    loser = try search.branch_to_divide(tree, rivals)
    waiting.append(tree.divide(loser))
    if owners.find(loser) is some(drive) {
      owners[drive] = none
      waiting.push(branch)
    }
  }

  none
}

// `mover` could go on `drive`. That would free its present drive for the step at position `from`.
data Step { mover: Branch, drive: Size, from: Size? }

// `reached` counts the drives on each shelf that have a step. They're always its largest.
type Search { steps: List<Step> = [], reached: List<Size>, free_step: Size? = none }

// Looks breadth first for a free drive, for the branch or for an owner that could make way for it.
fn Search.new(tree: FolderTree, owners: [Branch?], branch: Branch) -> Search {
  var search = Search { reached: List.filled(tree.shelves.size, 0) }, next = 0
  search.try_moving(tree, owners, branch, from: none)
  while search.free_step is none and next < search.steps.size {
    owner = owners[search.steps[next].drive] else panic("a free drive ends the search")
    search.try_moving(tree, owners, owner, from: next)
    next += 1
  }

  search
}

fn Search.try_moving(edit self, tree: FolderTree, owners: [Branch?], mover: Branch, from: Size?) {
  for at, shelf in tree.shelves {
    while shelf.get(@reached[at]) is some(drive) and tree.fits(mover, drive) {
      if owners[drive] is none { @free_step = @steps.size }
      @steps.push(Step { mover, drive, from })
      @reached[at] += 1
    }
  }
}

fn Search.shift_owners(self, edit owners: List<Branch?>, last: Size) {
  var step = @steps[last]
  loop {
    owners[step.drive] = step.mover
    step = @steps[step.from else return]
  }
}

// Dividing a rival only helps if even its largest file fits on a drive that none of them can use
// now. Of those, it's the one nearest the top of the tree, and the urgent files come last.
fn Search.branch_to_divide(self, tree: FolderTree, rivals: [Branch]) -> Branch? {
  in_order = rivals.sorted_by(rival => (tree.guide.entries[rival.start].is_first, rival.bond))
  for rival in in_order {
    file = tree.largest_file(rival)
    for at, shelf in tree.shelves {
      if shelf.get(@reached[at]) is some(drive) and tree.fits(file, drive) { return rival }
    }
  }

  none
}
