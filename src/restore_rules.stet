// What `State.rules` asks of restores, and of the drives that are planned for them.
import ./access
import ./drive { Drive }
import ./layout {
  AssignedDrive, active_copies, is_urgent_first, loads_of, marks_urgent, splits_only_oversized,
}
import ./piece { FileId }
import ./planner { is_from_stock }
import ./selection { BackupFile, Selection, is_named }
import ./state { Restore, State }

pub fn restores_only_own(before: State, after: State, user_id: Str) -> Bool {
  after.restores.all_changes(before.restores, (_, was, now) => {
    if was is none and now is some(new) {
      new.customer == user_id and after.backups.has((new.customer, new.backup))
    } else {
      true
    }
  })
}

pub fn leaves_work_to_technicians(before: State, after: State, user_id: Str, role: Int) -> Bool {
  after.restores.all_changes(before.restores, (_, was, now) => {
    earlier = was else return true
    if role >= access.technician_role { return true }
    earlier.customer == user_id and now is some(later) and later.is_customers_edit(earlier)
  })
}

pub fn sets_only_own_address(before: State, after: State, user_id: Str) -> Bool {
  after.restores.all_changes(before.restores, (_, was, now) => {
    later = now else return true
    later.address == was?.address or later.customer == user_id
  })
}

pub fn keeps_history(before: State, after: State) -> Bool {
  after.restores.all_changes(before.restores, (_, was, now) => {
    if was is some(earlier) and now is some(later) { later.continues(earlier) } else { true }
  })
}

const max_restores_per_customer = 10

pub fn is_within_count(after: State, user_id: Str) -> Bool {
  after.restores.all_by(it => it.backup).under(user_id).count() <= max_restores_per_customer
}

// This and the spec functions below never run, so they add nothing to the time for which other
// writers wait.
pub spec fn saves_valid_restores(before: State, after: State) -> Bool {
  every id: Text {
    if after.restores.row(id) is some(now) and before.restores.row(id) != now {
      if before.restores.row(id) is some(was) {
        is_valid_edit(was, now, before)
      } else {
        is_valid_new(now, before)
      }
    }
  }
}

// A new restore has each byte that was asked for on one active drive, and no other byte. It has
// shipped nothing.
pub spec fn is_valid_new(restore: Restore, state: State) -> Bool {
  opaque
  restore.shipments.is_empty() and any files: List<BackupFile> {
    state.has_files(restore.customer, restore.backup, files)
      and holds_request(restore, files)
      and puts_urgent_first(restore.layout.drives, restore, files)
      and uses_stock(restore.layout.drives, state)
  }
}

pub spec fn holds_request(restore: Restore, files: [BackupFile]) -> Bool {
  selection = Selection { paths: restore.paths, first: restore.first }
  every file: FileId {
    every byte: Int {
      active_copies(restore.layout.drives, file, byte)
        == if selection.asks_for(files, file, byte) { 1 } else { 0 }
    }
  }
}

// A later change leaves each byte on as many active drives as it was on, and ships at most one
// parcel.
pub spec fn is_valid_edit(was: Restore, now: Restore, state: State) -> Bool {
  opaque
  added = now.layout.added_since(was.layout)
  if not holds_same_bytes(was, now) { return false }
  if not ships_nothing(was, now) and not ships_parcel(was, now) { return false }
  added.is_empty() or any files: List<BackupFile> {
    state.has_files(now.customer, now.backup, files)
      and puts_urgent_first(added, now, files)
      and uses_stock(added, state)
  }
}

pub spec fn holds_same_bytes(was: Restore, now: Restore) -> Bool {
  every file: FileId {
    every byte: Int {
      active_copies(now.layout.drives, file, byte) == active_copies(was.layout.drives, file, byte)
    }
  }
}

pub spec fn ships_nothing(was: Restore, now: Restore) -> Bool {
  now.shipments == was.shipments and every at, earlier in was.layout.drives {
    now.layout.drives.get(at)?.was_shipped == earlier.was_shipped
  }
}

// There's one more shipment, to the address that's set. It lists just the drives that have become
// shipped, each of which was verified and had never been shipped.
pub spec fn ships_parcel(was: Restore, now: Restore) -> Bool {
  parcel = now.shipments.last() else return false
  now.shipments == was.shipments + [parcel]
    and was.address == parcel.address
    and now.address == parcel.address
    and now.layout.has_shipped(was.layout, parcel.drives)
}

// The drives with some of a file that `first` names are marked, and come before the others.
pub spec fn puts_urgent_first(
  drives: [AssignedDrive],
  restore: Restore,
  files: [BackupFile],
) -> Bool {
  marks_urgent(drives, at => files.get(at) is some(file) and is_named(file, restore.first))
    and is_urgent_first(drives)
}

// New drives come from the stock with no verdict or damage, and split no file that one there could
// hold.
pub spec fn uses_stock(drives: [AssignedDrive], state: State) -> Bool {
  any stock: List<Drive> {
    state.has_stock(stock)
      and is_from_stock(loads_of(drives), stock)
      and splits_only_oversized(drives, stock)
      and every drive in drives { drive.is_new() }
  }
}
