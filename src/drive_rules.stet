// What `State.rules` asks of drives: of their rows in the inventory, and of their checksum lists.
// A drive's load, status and marks are saved in its restore, so the rules for those are in
// restore_rules.stet, and `Layout.continues` says how they may change.
import ./access
import ./state { ListedDrive, State }

pub fn stays_with_restore(before: State, after: State) -> Bool {
  after.drives.all_changes(before.drives, (_, was, now) => {
    later = now else return true
    was?.restore is none
      or later.restore == was?.restore
      or (later.restore is none and later.out_with is not none)
  })
}

pub fn inventory_agrees(before: State, after: State) -> Bool {
  touched_restores(before, after).all(id => agrees_with_inventory(after, id))
}

// The ids of the restores that a change edits, or whose rows in the inventory it does.
fn touched_restores(before: State, after: State) -> Set<Text> {
  var ids = Set<Text>()
  _ = after.restores.all_changes(before.restores, (id, _, _) => {
    ids.add(id)
    true
  })

  _ = after.drives.all_changes(before.drives, (_, was, now) => {
    if was?.restore is some(id) { ids.add(id) }
    if now?.restore is some(id) { ids.add(id) }
    true
  })

  ids
}

// Whether the inventory gives the restore each of its drives that hasn't failed, once, and no
// others.
fn agrees_with_inventory(state: State, id: Str) -> Bool {
  rows = state.drives.count_by(it => it.restore, id)
  restore = state.restores.get(id) else return rows == 0
  var serials = Set<Text>()
  for assigned in restore.layout.drives {
    if assigned.has_failed() { continue }
    drive = assigned.load.drive
    has_row = state.drives.get(drive.serial) == restore.inventory_row(id, assigned)
    if not has_row or serials.has(drive.serial) { return false }
    serials.add(drive.serial)
  }

  serials.size == rows
}

pub fn stays_out(before: State, after: State, role: Int) -> Bool {
  after.drives.all_changes(before.drives, (_, was, now) => {
    earlier = was else return true
    if earlier.out_with is none or now == ListedDrive { ..earlier, restore: none } { return true }
    is_back = now is none or now == ListedDrive { ..earlier, out_with: none }
    is_back and earlier.restore is none and role >= access.technician_role
  })
}

pub fn saves_checksums_in_time(before: State, after: State, role: Int) -> Bool {
  after.checksums.all_changes(before.checksums, ((id, at), _, now) => {
    drive = after.drive_of(id, at) else return now is none
    role >= access.technician_role and now is not none and drive.status is :copying | :verified
  })
}

// A restore is planned in one change, which other writers wait for. These keep it short.
const max_drives_in_stock = 1000
const max_formats_in_stock = 32

pub fn is_within_stock_limits(before: State, after: State) -> Bool {
  adds_none = after.drives.all_changes(before.drives, (_, _, now) => now?.is_in_stock() != true)
  if adds_none { return true }
  stock = after.stock()
  formats = Set.of(stock.map(drive => drive.format()))
  stock.size <= max_drives_in_stock and formats.size <= max_formats_in_stock
}
