// The stored data. Every change to it has to follow `State.rules`, at the end of this file.
import server/saved_state { Tx }
import server/store
import ./backup_rules
import ./checksum_list { Line }
import ./contents { Content }
import ./drive { Drive }
import ./drive_rules
import ./layout { AssignedDrive, Layout }
import ./paths { TreePath }
import ./restore_rules
import ./selection { BackupFile, is_in_path_order }
import ./shipment { Address, Shipment }
import ./spans { Spans }

pub type BackupName = Text where 1 <= it.size <= 200

// One folder tree that a customer has uploaded.
pub data Backup { name: BackupName, bytes: Size = 0 }

// A row of the inventory. `out_with` is the name of the customer that the drive was shipped to,
// until it has been wiped.
pub data ListedDrive { drive: Drive, restore: Text? = none, out_with: Text? = none }

pub fn ListedDrive.is_in_stock(self) -> Bool { @restore is none and @out_with is none }

pub data DriveIndexes { stock_by_format: store.Index<(Int, Int)>, restore: store.Index<Text> }

pub DriveIndexes is store.Indexes<Text, ListedDrive> {
  fn add_keys(edit self, _serial: Text, listed: ListedDrive) {
    if listed.restore is some(id) {
      @restore.add(id)
    } else if listed.is_in_stock() {
      @stock_by_format.add(listed.drive.format())
    }
  }
}

pub type Drives = store.Table<Text, ListedDrive, store.InMemory, DriveIndexes>

pub data Restore {
  customer: Text,
  customer_name: Text,
  backup: Text,
  paths: List<TreePath>? = some([]),  // It's empty in a restore from before this was kept.
  first: List<TreePath>,
  requested_at: Moment,
  layout: Layout,
  address: Address? = none,
  shipments: List<Shipment> = [],  // oldest first
}

pub fn Restore.continues(self, earlier: Restore) -> Bool {
  @customer == earlier.customer
    and @backup == earlier.backup
    and @paths == earlier.paths
    and @first == earlier.first
    and @layout.continues(earlier.layout)
    and @shipments.first_items(earlier.shipments.size) == earlier.shipments
}

// Whether a change is one that the restore's customer may make, by an address or a receipt. It
// ships nothing, and leaves alone each drive that wasn't shipped, unless it replaces a failed one.
pub fn Restore.is_customers_edit(self, earlier: Restore) -> Bool {
  @shipments == earlier.shipments and every at, was in earlier.layout.drives {
    @layout.drives.get(at) is some(now)
      and (was.was_shipped or now == was or (was.status is :failed and now.damaged == was.damaged))
  }
}

// What the inventory should say of one of its drives that hasn't failed.
pub fn Restore.inventory_row(self, id: Str, assigned: AssignedDrive) -> ListedDrive {
  out_with: Text? = if assigned.was_shipped { @customer_name } else { none }
  ListedDrive { drive: assigned.load.drive, restore: id, out_with }
}

pub data RestoreIndexes { backup: store.Index<(Text, Text)> }  // by customer and backup

pub RestoreIndexes is store.Indexes<Text, Restore> {
  fn add_keys(edit self, _id: Text, restore: Restore) {
    @backup.add((restore.customer, restore.backup))
  }
}

pub type State {
  pub backups: store.Table<(Text, Text), Backup> = store.Table(),       // by customer and id
  pub files: store.Table<(Text, Text, Text), Content> = store.Table(),  // by those and path

  // By content id, for the files that have several. A smaller file is just read in full.
  pub spans: store.Table<Text, Spans> = store.Table(),

  // When each unfinished upload began, by content id. It's listed before any of it is written, so
  // that a crash can't leave bytes that nothing knows of.
  pub uploads: store.Table<Text, Moment> = store.Table(),

  pub drives: Drives = store.Table(),  // the inventory, by serial
  pub restores: store.Table<Text, Restore, store.InMemory, RestoreIndexes> = store.Table(),

  // By restore and the drive's position. They're kept apart, since a restore is saved whole at each
  // change to it.
  pub checksums: store.Table<(Text, Size), List<Line>> = store.Table(),
}

pub State is store.Tables

pub const database = saved_state.Database<State>.new()

// Returns whether a file at `path` would take the place of a folder, or be inside another file.
pub fn State.clashes(self, customer: Str, backup: Str, path: Str) -> Bool {
  for at, byte in path.bytes {
    if byte == '/' and @files.has((customer, backup, path[..at])) { return true }
  }

  @files.count_prefix((customer, backup, "{path}/")) > 0
}

// Returns the content that this replaces.
pub fn State.put_file(
  edit self,
  customer: Str,
  backup: Str,
  path: TreePath,
  content: Content,
) -> Content? {
  replaced = @files.get((customer, backup, path))
  @files.put((customer, backup, path), content)
  _ = @backups.update((customer, backup), row => {
    row.bytes += content.size - (replaced?.size else 0)
  })

  replaced
}

// Whether these are the drives in the inventory that no restore or customer has.
pub spec fn State.has_stock(self, stock: [Drive]) -> Bool {
  opaque
  (every drive in stock {
    any serial: Text { @drives.row(serial) == ListedDrive { drive } }
  })
    and every serial: Text {
      if @drives.row(serial) is some(listed)
          and listed.restore is none
          and listed.out_with is none {
        stock.has(listed.drive)
      }
    }
}

pub fn State.stock(self) -> List<Drive> {
  claim @has_stock(result)

  @drives.all_by(it => it.stock_by_format).to_list().map(((_, listed)) => listed.drive)
}

// Whether these are all of the backup's files, in path order.
pub spec fn State.has_files(self, customer: Str, backup: Str, files: [BackupFile]) -> Bool {
  opaque
  is_in_path_order(files)
    and (every file in files { @files.row((customer, backup, file.path)) == file.content })
    and every path: Text {
      if @files.row((customer, backup, path)) is not none {
        any file in files { file.path == path }
      }
    }
}

pub fn State.files_in(self, customer: Str, backup: Str) -> List<BackupFile> {
  claim @has_files(customer, backup, result)

  var files = List<BackupFile>()
  for row in @files.all().under((customer, backup)) {
    invariant is_in_path_order(files)
    invariant every file in files { @files.row((customer, backup, file.path)) == file.content }
    invariant every file in files {
      every path: Text {
        if _rest.rows_left().has((customer, backup, path)) { file.path < path }
      }
    }

    invariant every path: Text {
      if @files.row((customer, backup, path)) is not none {
        _rest.rows_left().has((customer, backup, path)) or any file in files { file.path == path }
      }
    }

    files.push(BackupFile { path: row.key().2, content: row.value() })
  }

  files
}

pub fn State.is_being_restored(self, customer: Str, backup: Str) -> Bool {
  @restores.count_by(it => it.backup, (customer, backup)) > 0
}

pub fn State.drive_of(self, id: Str, at: Size) -> AssignedDrive? {
  try @restores.read(id, restore => copy restore.layout.drives.get(at))
}

pub fn State.add_restore(edit self, id: Str, take restore: Restore) {
  update_inventory(edit @drives, id, restore)
  @restores.insert(id, restore)
}

pub fn State.put_restore(edit self, id: Str, take restore: Restore) {
  update_inventory(edit @drives, id, restore)
  @restores.put(id, restore)
}

// Takes a restore's drives out of the stock, and releases those that have failed. One that failed
// earlier is left alone, since it may have been wiped and given out again.
fn update_inventory(edit drives: Drives, id: Str, restore: Restore) {
  release_drives(edit drives, id)
  for assigned in restore.layout.drives {
    if assigned.has_failed() { continue }
    drives.put(assigned.load.drive.serial, restore.inventory_row(id, assigned))
  }
}

// A restore's drives may hold the customer's files, so none goes back into the stock. Those that
// were shipped stay in the inventory. The others don't, so that they can be registered again once
// wiped.
fn release_drives(edit drives: Drives, id: Str) {
  for (serial, listed) in drives.remove_range_by(it => it.restore, :exactly(id)) {
    if listed.out_with is not none {
      drives.put(serial, ListedDrive { drive: listed.drive, out_with: listed.out_with })
    }
  }
}

pub fn State.remove_restore(edit self, id: Str) {
  release_drives(edit @drives, id)
  _ = @checksums.remove_range(:under(id))
  @restores.remove(id)
}

pub State is saved_state.Stored {
  keeps_members = true
  keeps_jobs = true

  // A rule with a message is one that a request may break, and gets 409. The others catch bugs. If
  // a change breaks several, the first is reported. A `proved require` only reaches the routes from
  // this function, so each rule is named here, and spelled out in its subject's module.
  fn rules(before: State, after: State, edit tx: Tx) {
    // A new table doesn't compile until it's named here, so that its rules aren't forgotten.
    State { backups: _, files: _, spans: _, uploads: _, drives: _, restores: _, checksums: _ } =
      after

    // Backups
    own_backups = tx.keeps_rule(
      "customers change only their own backups",
      backup_rules.changes_only_own(before, after, tx.user_id),
    )
    proved require own_backups

    tx.guard_rule(
      "a backup doesn't change while it's being restored",
      backup_rules.holds_still(before, after),
    )

    tx.guard_rule(
      "a customer's backups are limited",
      backup_rules.is_within_count(after, tx.user_id),
      message: "You have too many backups.",
    )

    tx.guard_rule(
      "a backup's size is limited",
      backup_rules.is_within_size(before, after),
      message: "A backup holds at most 100,000 files and 16 TiB.",
    )

    // Restores
    own_restores = tx.keeps_rule(
      "customers restore only their own backups",
      restore_rules.restores_only_own(before, after, tx.user_id),
    )
    proved require own_restores

    by_technician = tx.keeps_rule(
      "only a technician closes a restore, or does its work",
      restore_rules.leaves_work_to_technicians(before, after, tx.user_id, tx.role),
    )
    proved require by_technician

    own_address = tx.keeps_rule(
      "only its customer sets a restore's address",
      restore_rules.sets_only_own_address(before, after, tx.user_id),
    )
    proved require own_address

    kept_history = tx.keeps_rule(
      "a restore keeps its request, its shipments, and its drives' loads and verdicts",
      restore_rules.keeps_history(before, after),
    )
    proved require kept_history

    if not tx.skips_proof {
      proved require restore_rules.saves_valid_restores(before, after)
    }

    tx.guard_rule(
      "a customer's open restores are limited",
      restore_rules.is_within_count(after, tx.user_id),
      message: "You have too many open restores.",
    )

    // Drives
    tx.guard_rule(
      "a restore's drive can't pass to another, or into the stock",
      drive_rules.stays_with_restore(before, after),
    )

    tx.guard_rule(
      "a restore's working drives are just those listed as its own",
      drive_rules.inventory_agrees(before, after),
    )

    tx.guard_rule(
      "a shipped drive stays out until it's wiped or written off",
      drive_rules.stays_out(before, after, tx.role),
    )

    checksums_in_time = tx.keeps_rule(
      "only a technician changes a drive's checksum list, and only until it's shipped",
      drive_rules.saves_checksums_in_time(before, after, tx.role),
    )
    proved require checksums_in_time

    tx.guard_rule(
      "the stock is limited",
      drive_rules.is_within_stock_limits(before, after),
      message: "The stock holds at most 1,000 drives, in 32 formats.",
    )
  }
}
