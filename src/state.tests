// These tests break each rule in `State.rules` on purpose. The routes seldom do, so nothing else
// would notice if a rule were weakened or removed.
import ./access
import ./piece
import ./planner
import ./samples

// Ann has the backups "home" and "lost", and "lost" is being restored on drive A.
fn sample_state() -> State {
  var state = State {}
  add_backup(edit state, "ann", "home")
  add_backup(edit state, "ann", "lost")
  add_restore(edit state, "first", "A")
  state
}

fn layout_on(serial: Str, size: contents.FileSize = 1, is_first: Bool = false) -> Layout {
  item = planner.Item { piece: piece.Piece.whole(0, size), path: "a", is_first }
  Layout([item], [samples.drive(serial, 9000)]) catch _ { panic("the file fits") }
}

fn add_restore(edit state: State, id: Str, serial: Str, backup: Str = "lost") {
  state.add_restore(id, Restore {
    customer: "ann",
    customer_name: "Ann",
    backup,
    first: [],
    requested_at: Moment.epoch(),
    layout: layout_on(serial),
  })
}

fn edit_restore<E>(edit state: State, change: fn(edit Restore) fails E) {
  var restore = state.restores.get("first") else panic("the sample has it")
  change(edit restore) catch _ { panic("the change can be made") }
  state.put_restore("first", restore)
}

fn add_backup(edit state: State, customer: Str, id: Str) {
  state.backups.put((customer, id), Backup { name: "laptop" })
}

// Returns whether the rules let `user_id` make this edit to the sample state.
fn is_allowed(user_id: Str, make_edit: fn(edit State)) -> Bool {
  broken_rule(sample_state(), user_id, make_edit) is none
}

// Tess is the only technician.
fn broken_rule(before: State, user_id: Str, make_edit: fn(edit State)) -> Text? {
  role = if user_id == "tess" { access.technician_role } else { access.customer_role }
  var after = copy before, tx = saved_state.fake_tx(user_id, Moment.epoch(), role)
  make_edit(edit after)
  saved_state.run_rules(before, after, edit tx)
  "{try tx.broken_rule}"
}

test "customers change only their own backups" {
  expect is_allowed("ann", state => add_backup(edit state, "ann", "new"))
  expect not is_allowed("bo", state => add_backup(edit state, "ann", "new"))
  expect not is_allowed("bo", state => state.backups.remove(("ann", "home")))
}

test "a customer has at most 100 backups" {
  expect is_allowed("bo", state => for i in 0..100 { add_backup(edit state, "bo", "{i}") })
  expect not is_allowed("bo", state => for i in 0..101 { add_backup(edit state, "bo", "{i}") })
}

fn add_file(edit state: State, path: TreePath, size: contents.FileSize) {
  _ = state.put_file("ann", "home", path, Content { id: path, size, sha256: "" })
}

test "customers change only their own files" {
  expect is_allowed("ann", state => add_file(edit state, "a", 0))
  expect not is_allowed("bo", state => add_file(edit state, "a", 0))
}

test "a backup holds at most 100,000 files and 16 TiB" {
  extra = each(0, 1)
  expect (extra == 0) == is_allowed("ann", state => {
    add_file(edit state, "a", 1 << 44)
    add_file(edit state, "b", extra)
  })

  expect (extra == 0)
    == is_allowed("ann", state => for i in 0..100_000 + extra { add_file(edit state, "{i}", 0) })
}

fn add_drives(edit state: State, count: Int, formats: Int) {
  for i in 0..count {
    drive = Drive {
      serial: "new-{i}",
      capacity: 9000,
      block_size: 1 + i % formats,
      max_file_size: 9000,
    }

    state.drives.put(drive.serial, ListedDrive { drive })
  }
}

test "the stock holds at most 1,000 drives, in 32 formats" {
  expect is_allowed("tess", state => add_drives(edit state, 1000, 32))
  expect not is_allowed("tess", state => add_drives(edit state, 1001, 1))
  expect not is_allowed("tess", state => add_drives(edit state, 33, 33))
}

test "a backup doesn't change while it's being restored" {
  empty = Content { id: "c", size: 0, sha256: "" }
  expect not is_allowed("ann", state => state.files.put(("ann", "lost", "a"), empty))
  expect not is_allowed("ann", state => state.backups.remove(("ann", "lost")))
}

test "a drive can't pass to another restore, or straight back into the stock" {
  (before, rule) = (sample_state(), "a restore's drive can't pass to another, or into the stock")
  expect broken_rule(before, "ann", state => add_restore(edit state, "second", "A")) == rule
  expect rule == broken_rule(before, "tess", state => {
    _ = state.drives.update("A", row => { row.restore = none })
  })

  expect is_allowed("tess", state => state.remove_restore("first"))
}

fn inventory_disagrees(user_id: Str = "tess", make_edit: fn(edit State)) -> Bool {
  broken_rule(sample_state(), user_id, make_edit)
    == "a restore's working drives are just those listed as its own"
}

test "the inventory agrees with the restores" {
  expect inventory_disagrees(state => state.drives.remove("A"))
  expect inventory_disagrees(state => state.restores.remove("first"))
  expect inventory_disagrees(state => {
    state.drives.put("B", ListedDrive { drive: samples.drive("B", 9000), restore: "first" })
  })

  // A second restore takes drive A without touching the inventory.
  expect inventory_disagrees("ann", state => {
    state.restores.put("second", state.restores.get("first") else panic("the sample has it"))
  })

  expect is_allowed("tess", state => report(edit state, :failed))
}

test "a customer has at most 10 open restores" {
  expect is_allowed("ann", state => for i in 0..9 { add_restore(edit state, "{i}", "D{i}") })
  expect not is_allowed("ann", state => for i in 0..10 { add_restore(edit state, "{i}", "D{i}") })
}

test "customers restore only their own backups" {
  (user, backup) = each(("bo", "lost"), ("ann", "missing"))
  expect broken_rule(sample_state(), user, state => add_restore(edit state, "new", "D0", backup))
    == "customers restore only their own backups"
}

test "only a technician verifies a drive or closes a restore" {
  user = each("ann", "tess")
  expect is_allowed(user, state => state.remove_restore("first")) == (user == "tess")
  expect is_allowed(user, state => report(edit state, :passed)) == (user == "tess")
}

test "only its customer sets a restore's address" {
  user = each("ann", "bo", "tess")
  expect (user == "ann")
    == is_allowed(user, state => edit_restore(edit state, restore => restore.address = "Elm St"))
}

fn report(edit state: State, verdict: layout.Verdict) {
  edit_restore(edit state, restore => restore.layout.report(0, verdict))
}

fn loses_history(before: State, change: fn(edit Restore)) -> Bool {
  broken_rule(before, "tess", state => edit_restore(edit state, change))
    == "a restore keeps its request, its shipments, and its drives' loads and verdicts"
}

test "a fresh layout can't be saved over a verdict" {
  var before = sample_state()
  report(edit before, each(layout.Verdict.all))
  expect loses_history(before, restore => restore.layout = layout_on("A"))
}

test "a restore keeps its request, and its drives' loads and urgency" {
  before = sample_state()
  expect loses_history(before, restore => restore.customer = "bo")
  expect loses_history(before, restore => restore.backup = "home")
  expect loses_history(before, restore => restore.paths = ["b"])
  expect loses_history(before, restore => restore.first = ["a"])
  expect loses_history(before, restore => restore.layout = layout_on("D0"))
  expect loses_history(before, restore => restore.layout = layout_on("A", size: 2))
  expect loses_history(before, restore => restore.layout = layout_on("A", is_first: true))
}

test "a drive's marks can't be cleared along with its verdict, or after it" {
  var before = sample_state()
  edit_restore(edit before, restore => restore.layout.mark_damaged(0, Set.of([0])))
  expect not loses_history(before, restore => restore.layout = layout_on("A"))

  var unmarked = layout_on("A")
  unmarked.report(0, :passed)
  expect loses_history(before, restore => restore.layout = unmarked)
  report(edit before, :passed)
  expect loses_history(before, restore => restore.layout = unmarked)
}

fn parcel_of_first(address: Address = "Elm St") -> Shipment {
  Shipment { drives: [1], tracking: "T1", address, shipped_at: Moment.epoch() }
}

fn ship(edit state: State) {
  edit_restore(edit state, restore => {
    restore.layout.ship([1])
    restore.shipments.push(parcel_of_first())
  })
}

fn verified_state() -> State {
  var state = sample_state()
  edit_restore(edit state, restore => restore.address = "Elm St")
  report(edit state, :passed)
  state
}

fn shipped_state() -> State {
  var state = verified_state()
  ship(edit state)
  state
}

test "only a technician ships a drive" {
  user = each("ann", "tess")
  expect (broken_rule(verified_state(), user, state => ship(edit state)) is none)
    == (user == "tess")
}

test "a shipment never changes, and its drive can't be made ready to ship again" {
  before = shipped_state()
  expect loses_history(before, restore => restore.shipments = [])
  expect loses_history(before, restore => restore.shipments = [parcel_of_first("Oak Rd")])

  var verified = layout_on("A")
  verified.report(0, :passed)
  expect loses_history(before, restore => restore.layout = verified)
}

test "a drive that was shipped gains no mark, even once it has failed" {
  var marked = layout_on("A")
  marked.mark_damaged(0, Set.of([0]))
  marked.report(0, :passed)
  marked.ship([1])
  expect loses_history(shipped_state(), restore => restore.layout = marked)

  // Nor can it be made to look as if it had failed here.
  var failed = layout_on("A")
  failed.report(0, :failed)
  expect loses_history(shipped_state(), restore => restore.layout = failed)
}

fn comes_back_unwiped(before: State, user_id: Str, make_edit: fn(edit State)) -> Bool {
  broken_rule(before, user_id, make_edit)
    == "a shipped drive stays out until it's wiped or written off"
}

fn wipe(edit state: State) {
  _ = state.drives.update("A", row => { row.out_with = none })
}

test "a shipped drive stays out until its restore lets it go, and a technician takes it back" {
  var before = shipped_state()
  expect broken_rule(before, "tess", state => wipe(edit state)) is not none
  expect comes_back_unwiped(before, "tess", state => {
    state.remove_restore("first")
    state.drives.remove("A")
  })

  if each(false, true) { before.remove_restore("first") } else { report(edit before, :failed) }
  expect comes_back_unwiped(before, "ann", state => wipe(edit state))
  expect comes_back_unwiped(before, "ann", state => state.drives.remove("A"))
  expect comes_back_unwiped(before, "ann", state => add_restore(edit state, "second", "A"))
  expect broken_rule(before, "tess", state => wipe(edit state)) is none
  expect broken_rule(before, "tess", state => state.drives.remove("A")) is none
}

test "a drive is listed as out just when it's shipped" {
  expect inventory_disagrees(state => _ = state.drives.update("A", row => { row.out_with = "Ann" }))
  expect "a restore's working drives are just those listed as its own"
    == broken_rule(verified_state(), "tess", state => {
      ship(edit state)
      wipe(edit state)
    })
}

test "a wiped drive counts against the stock's limits" {
  (count, formats, fits) = each((999, 31, true), (1000, 1, false), (32, 32, false))
  var before = shipped_state()
  before.remove_restore("first")
  add_drives(edit before, count, formats)
  expect (broken_rule(before, "tess", state => wipe(edit state)) is none) == fits
}

test "only its customer or a technician reports on a shipped drive" {
  (user, is_lost) = (each("ann", "bo", "tess"), each(false, true))
  rule = broken_rule(shipped_state(), user, state => {
    edit_restore(edit state, restore => {
      if is_lost { restore.layout.report(0, :failed) } else { restore.layout.deliver(0) }
    })
  })

  expect (rule is none) == (user != "bo")
}

test "a customer can't fail or mark a drive that wasn't shipped" {
  expect not is_allowed("ann", state => report(edit state, :failed))
  expect not is_allowed("ann", state => {
    edit_restore(edit state, restore => restore.layout.mark_damaged(0, Set.of([0])))
  })
}

test "only a technician changes a drive's checksum list, and only until it's shipped" {
  line = Line { entry: :instructions(0), sha256: "" }
  (user, is_shipped) = (each("ann", "tess"), each(false, true))
  var before = if is_shipped { shipped_state() } else { verified_state() }
  before.checksums.put(("first", 0), [line])
  expect (broken_rule(before, user, state => state.checksums.put(("first", 0), [])) is none)
    == (user == "tess" and not is_shipped)
  expect broken_rule(before, user, state => state.checksums.remove(("first", 0))) is not none
  expect broken_rule(before, user, state => state.checksums.put(("first", 1), [])) is not none
  expect broken_rule(before, "tess", state => state.remove_restore("first")) is none
}
