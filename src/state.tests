// These tests break each rule in `State.rules` on purpose. The routes seldom do, so nothing else
// would notice if a rule were weakened or removed.

// Ann has the backup "home".
fn sample_state() -> State {
  var state = State {}
  add_backup(edit state, "ann", "home")
  state
}

fn add_backup(edit state: State, customer: Str, id: Str) {
  state.backups.put((customer, id), Backup { name: "laptop" })
}

// Returns whether the rules let `user_id` make this edit to the sample state.
fn is_allowed(user_id: Str, make_edit: fn(edit State)) -> Bool {
  before = sample_state()
  var after = copy before, tx = saved_state.fake_tx(user_id, Moment.epoch())
  make_edit(edit after)
  saved_state.run_rules(before, after, edit tx)
  tx.broken_rule is none
}

test "customers change only their own backups" {
  expect is_allowed("ann", state => add_backup(edit state, "ann", "new"))
  expect not is_allowed("bo", state => add_backup(edit state, "ann", "new"))
  expect not is_allowed("bo", state => state.backups.remove(("ann", "home")))
}

test "a customer has at most 100 backups" {
  expect is_allowed("bo", state => for i in 0..100 { add_backup(edit state, "bo", "{i}") })
  expect not is_allowed("bo", state => for i in 0..101 { add_backup(edit state, "bo", "{i}") })
}

fn add_file(edit state: State, path: TreePath, size: contents.FileSize) {
  _ = state.put_file("ann", "home", path, Content { id: path, size, sha256: "" })
}

test "customers change only their own files" {
  expect is_allowed("ann", state => add_file(edit state, "a", 0))
  expect not is_allowed("bo", state => add_file(edit state, "a", 0))
}

test "a backup holds at most 100,000 files and 16 TiB" {
  extra = each(0, 1)
  expect (extra == 0) == is_allowed("ann", state => {
    add_file(edit state, "a", 1 << 44)
    add_file(edit state, "b", extra)
  })

  expect (extra == 0)
    == is_allowed("ann", state => for i in 0..100_000 + extra { add_file(edit state, "{i}", 0) })
}

fn add_drives(edit state: State, count: Int, formats: Int) {
  for i in 0..count {
    drive = Drive {
      serial: "new-{i}",
      capacity: 9000,
      block_size: 1 + i % formats,
      max_file_size: 9000,
    }

    state.drives.put(drive.serial, ListedDrive { drive })
  }
}

test "the stock holds at most 1,000 drives, in 32 formats" {
  expect is_allowed("tess", state => add_drives(edit state, 1000, 32))
  expect not is_allowed("tess", state => add_drives(edit state, 1001, 1))
  expect not is_allowed("tess", state => add_drives(edit state, 33, 33))
}
