// These tests break each rule in `State.rules` on purpose. The routes seldom do, so nothing else
// would notice if a rule were weakened or removed.
import ./piece
import ./planner
import ./samples

// Ann has the backups "home" and "lost", and "lost" is being restored on drive A.
fn sample_state() -> State {
  var state = State {}
  add_backup(edit state, "ann", "home")
  add_backup(edit state, "ann", "lost")
  add_restore(edit state, "first", "A")
  state
}

fn add_restore(edit state: State, id: Str, serial: Str) {
  item = planner.Item { piece: piece.Piece.whole(0, 1), path: "a", is_first: false }
  layout = Layout([item], [samples.drive(serial, 9000)]) catch _ { panic("one byte fits") }
  state.put_restore(id, Restore {
    customer: "ann",
    customer_name: "Ann",
    backup: "lost",
    first: [],
    requested_at: Moment.epoch(),
    layout,
  })
}

fn add_backup(edit state: State, customer: Str, id: Str) {
  state.backups.put((customer, id), Backup { name: "laptop" })
}

// Returns whether the rules let `user_id` make this edit to the sample state.
fn is_allowed(user_id: Str, make_edit: fn(edit State)) -> Bool {
  before = sample_state()
  var after = copy before, tx = saved_state.fake_tx(user_id, Moment.epoch())
  make_edit(edit after)
  saved_state.run_rules(before, after, edit tx)
  tx.broken_rule is none
}

test "customers change only their own backups" {
  expect is_allowed("ann", state => add_backup(edit state, "ann", "new"))
  expect not is_allowed("bo", state => add_backup(edit state, "ann", "new"))
  expect not is_allowed("bo", state => state.backups.remove(("ann", "home")))
}

test "a customer has at most 100 backups" {
  expect is_allowed("bo", state => for i in 0..100 { add_backup(edit state, "bo", "{i}") })
  expect not is_allowed("bo", state => for i in 0..101 { add_backup(edit state, "bo", "{i}") })
}

fn add_file(edit state: State, path: TreePath, size: contents.FileSize) {
  _ = state.put_file("ann", "home", path, Content { id: path, size, sha256: "" })
}

test "customers change only their own files" {
  expect is_allowed("ann", state => add_file(edit state, "a", 0))
  expect not is_allowed("bo", state => add_file(edit state, "a", 0))
}

test "a backup holds at most 100,000 files and 16 TiB" {
  extra = each(0, 1)
  expect (extra == 0) == is_allowed("ann", state => {
    add_file(edit state, "a", 1 << 44)
    add_file(edit state, "b", extra)
  })

  expect (extra == 0)
    == is_allowed("ann", state => for i in 0..100_000 + extra { add_file(edit state, "{i}", 0) })
}

fn add_drives(edit state: State, count: Int, formats: Int) {
  for i in 0..count {
    drive = Drive {
      serial: "new-{i}",
      capacity: 9000,
      block_size: 1 + i % formats,
      max_file_size: 9000,
    }

    state.drives.put(drive.serial, ListedDrive { drive })
  }
}

test "the stock holds at most 1,000 drives, in 32 formats" {
  expect is_allowed("tess", state => add_drives(edit state, 1000, 32))
  expect not is_allowed("tess", state => add_drives(edit state, 1001, 1))
  expect not is_allowed("tess", state => add_drives(edit state, 33, 33))
}

test "a backup doesn't change while it's being restored" {
  empty = Content { id: "c", size: 0, sha256: "" }
  expect not is_allowed("ann", state => state.files.put(("ann", "lost", "a"), empty))
  expect not is_allowed("ann", state => state.backups.remove(("ann", "lost")))
}

test "a drive can't pass to another restore, or straight back into the stock" {
  expect not is_allowed("ann", state => add_restore(edit state, "second", "A"))
  expect not is_allowed("tess", state => {
    _ = state.drives.update("A", row => { row.restore = none })
  })

  expect is_allowed("tess", state => state.remove_restore("first"))
}

test "a customer has at most 10 open restores" {
  expect is_allowed("ann", state => for i in 0..9 { add_restore(edit state, "{i}", "D{i}") })
  expect not is_allowed("ann", state => for i in 0..10 { add_restore(edit state, "{i}", "D{i}") })
}
