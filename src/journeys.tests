// Follows drives from the stock to a customer and back: against a plain model of the rules, and
// with several people acting at once.
import random { Rng }
import tasks
import server/scenarios { Reply, TestClient, power_loss, start }
import ./clients {
  add_drive, backup_of, drive_places, log_in, outcome, post_parcel, post_receipt, put_address,
  request_restore, sign_up, verify,
}
import ./main { with_server }

with scenarios

const serials: List<Text> = ["A", "B", "C", "D"]

// Each of Ann's two files fills a drive, so a failed drive needs just one replacement.
fn begin_restore(ann: TestClient) -> Reply {
  request_restore(ann, backup_of(ann, [("a/1", 6000), ("b/1", 6000)]))
}

data ModelDrive { serial: Text, status: Text = "copying" }
data ModelParcel { drives: List<Int>, tracking: Text, address: Text }

// `places` is what `drive_places` should give.
data Model {
  drives: List<ModelDrive> = [],
  address: Text = "",
  parcels: List<ModelParcel> = [],
  places: Map<Text, Text> = Map(),
}

fn Model.has(self, status: Str) -> Bool { @drives.any(drive => drive.status == status) }

fn Model.status(self) -> Text {
  if @has("failed") { return "needs_drives" }
  if @has("copying") { return "in_progress" }
  if @has("verified") { return "ready" }
  if @has("shipped") { "shipped" } else { "delivered" }
}

fn Model.stock(self) -> List<Text> { serials.filter(serial => @places.get(serial) == "stock") }

fn Model.take_from_stock(edit self) {
  serial = copy @stock()[0]
  @places[serial] = "used"
  @drives.push(ModelDrive { serial })
}

fn Model.replan(edit self) -> Text {
  needed = @drives.count(drive => drive.status == "failed")
  if needed > @stock().size { return "409 not_enough_drives" }
  for edit drive in @drives {
    if drive.status == "failed" { drive.status = "replaced" }
  }

  for _ in 0..needed { @take_from_stock() }
  "200"
}

fn Model.was_shipped(self, number: Int) -> Bool { @parcels.any(sent => sent.drives.has(number)) }
fn Model.is_lost(self, number: Int) -> Bool { @drives[number - 1].status is "failed" | "replaced" }

fn Model.release(edit self, number: Int) {
  serial = copy @drives[number - 1].serial
  if @was_shipped(number) { @places[serial] = "ann" } else { _ = @places.swap_remove(serial) }
}

fn Model.verify(edit self, number: Int, result: Str) -> Text {
  if result == "passed" {
    if @is_lost(number) { return "409 already_failed" }
    if not @was_shipped(number) { @drives[number - 1].status = "verified" }
    return "200"
  }

  if not @is_lost(number) {
    @release(number)
    @drives[number - 1].status = "failed"
  }

  if @drives[number - 1].status == "failed" { _ = @replan() }
  "200"
}

fn Model.receipt(edit self, number: Int, result: Str) -> Text {
  if not @was_shipped(number) { return "409 not_shipped" }
  if result == "failed" { return @verify(number, result) }
  if @is_lost(number) { return "409 already_failed" }
  @drives[number - 1].status = "delivered"
  "200"
}

fn Model.ship(edit self, parcel: ModelParcel) -> Text {
  if @parcels.has(parcel) { return "200" }
  if parcel.address != @address { return "409 wrong_address" }
  if parcel.drives.any(number => @drives[number - 1].status != "verified") {
    return "409 not_shippable"
  }

  for number in parcel.drives {
    @drives[number - 1].status = "shipped"
    @places[@drives[number - 1].serial] = "used ann"
  }

  @parcels.push(parcel)
  "201"
}

fn Model.register(edit self, serial: Str) -> Text {
  if @places.has(serial) { return "409 serial_taken" }
  @places[serial] = "stock"
  "201"
}

fn Model.take_back(edit self, serial: Str, is_wiped: Bool) -> Text {
  place = copy (@places.get(serial) else return "404")
  if place.starts_with("used") { return "409 drive_in_use" }
  if is_wiped { @places[serial] = "stock" } else { _ = @places.swap_remove(serial) }
  if is_wiped { "200" } else { "204" }
}

fn Model.close(edit self) -> Text {
  if @has("shipped") { return "409 in_transit" }
  for number in 1..=@drives.size {
    if not @is_lost(number) { @release(number) }
  }

  "204"
}

fn Model.expect_shown(self, restore: Reply) {
  expect restore.text_at("status") == @status() and restore.int_at("drives.size") == @drives.size
  for at, drive in @drives {
    expect restore.text_at("drives.{at}.serial") == drive.serial
    expect restore.text_at("drives.{at}.status") == drive.status
  }

  expect restore.int_at("shipments.size") == @parcels.size
  for at, parcel in @parcels {
    expect restore.json_at("shipments.{at}.drives") == "[{parcel.drives.map(n => "{n}").join(",")}]"
    expect restore.text_at("shipments.{at}.tracking") == parcel.tracking
    expect restore.text_at("shipments.{at}.address") == parcel.address
  }
}

// Takes one step on both the server and the model. It's usually about a working drive.
fn Model.step(edit self, edit rng: Rng, admin: TestClient, ann: TestClient, id: Str) {
  numbers = List
    .filled_by(@drives.size, at => at + 1)
    .filter(number => not @is_lost(number) or rng.below(4) == 0)
  number = if numbers.is_empty() { 1 } else { numbers[rng.below(numbers.size)] }
  serial = serials[rng.below(serials.size)]
  address = if rng.below(4) == 0 { "2 Oak Rd" } else { "1 Elm St" }
  is_bad = rng.below(4) == 0
  match rng.below(12) {
    0 | 1 | 2 => {
      result = if is_bad { "failed" } else { "passed" }
      expect outcome(verify(admin, id, number, result)) == @verify(number, result)
    }
    3 | 4 | 5 => {
      drives = numbers.filter(other => other == number or is_bad)
      if drives.is_empty() { return }
      parcel = ModelParcel { drives, tracking: "T{rng.below(2)}", address }
      reply = post_parcel(admin, id, drives.reversed(), parcel.tracking, address)
      expect outcome(reply) == @ship(parcel)
    }
    6 | 7 => {
      result = if rng.below(2) == 0 { "failed" } else { "received" }
      reply = post_receipt(if is_bad { admin } else { ann }, id, number, result)
      expect outcome(reply) == @receipt(number, result)
    }
    8 => {
      expect put_address(ann, id, address).status() == 200
      @address = address
    }
    9 => expect outcome(add_drive(admin, serial, 8000)) == @register(serial)
    10 => expect outcome(admin.post("/restores/{id}/replan", "")) == @replan()
    else => {
      route = "/drives/{serial}"
      reply = if is_bad { admin.delete(route) } else { admin.post("{route}/wiped", "") }
      expect outcome(reply) == @take_back(serial, is_wiped: not is_bad)
    }
  }
}

test "restores, shipments and the list of drives agree with a plain model" (seed: u64) {
  set_time_limit(5m)
  with_server(() => {
    (admin, ann) = (log_in("admin"), sign_up("ann"))
    var rng = random.new(seed), model = Model {}
    for serial in serials {
      expect outcome(add_drive(admin, serial, 8000)) == model.register(serial)
    }

    id = begin_restore(ann).text_at("id")
    for _ in 0..2 { model.take_from_stock() }
    for _ in 0..80 {
      model.step(edit rng, admin, ann, id)
      model.expect_shown(ann.get("/restores/{id}"))
      expect drive_places(admin) == model.places
    }

    expect outcome(admin.delete("/restores/{id}")) == model.close()
    expect drive_places(admin) == model.places
  })
}

// Returns the id of a restore whose drives A and B are verified, and whose address is "1 Elm St".
fn ready_restore(admin: TestClient, ann: TestClient) -> Text {
  for serial in serials { _ = add_drive(admin, serial, 8000) }
  id = begin_restore(ann).text_at("id")
  for number in [1, 2] { _ = verify(admin, id, number, "passed") }
  _ = put_address(ann, id, "1 Elm St")
  id
}

test "of parcels that are recorded at once, just one takes a drive" {
  with_server(() => {
    (admin, ann) = (log_in("admin"), sign_up("ann"))
    id = ready_restore(admin, ann)
    outcomes = simulate(only: [], () => {
      tasks.map_index(4, i => outcome(post_parcel(admin, id, [1], "T{i % 2}", "1 Elm St")))
    })

    expect outcomes.sorted() == ["200", "201", "409 not_shippable", "409 not_shippable"]
  })
}

test "a parcel that races with a new address is shipped before it, or not at all" {
  with_server(() => {
    (admin, ann) = (log_in("admin"), sign_up("ann"))
    id = ready_restore(admin, ann)
    replies = simulate(only: [], () => tasks.map_index(2, i => {
      if i == 0 { return put_address(ann, id, "2 Oak Rd") }
      post_parcel(admin, id, [1], "T1", "1 Elm St")
    }))

    was_first = replies[0].int_at("shipments.size") == 1
    expect outcome(replies[1]) == if was_first { "201" } else { "409 wrong_address" }
    expect ann.get("/restores/{id}").body == replies[0].body
  })
}

test "a parcel that races with closing either keeps the restore open, or isn't shipped" {
  with_server(() => {
    (admin, ann) = (log_in("admin"), sign_up("ann"))
    id = ready_restore(admin, ann)
    outcomes = simulate(only: [], () => tasks.map_index(2, i => {
      if i == 0 { return outcome(admin.delete("/restores/{id}")) }
      outcome(post_parcel(admin, id, [1], "T1", "1 Elm St"))
    }))

    is_shipped = drive_places(admin).get("A") == "used ann"
    expect outcomes == if is_shipped { ["409 in_transit", "201"] } else { ["204", "404"] }
  })
}

test "whatever fails, a drive is shipped once, and its loss uses one replacement" {
  set_time_limit(120s)
  with_server(() => {
    (admin, ann) = (log_in("admin"), sign_up("ann"))
    id = ready_restore(admin, ann)
    replies = simulate(() => {
      shipping = post_parcel(admin, id, [1, 2], "T1", "1 Elm St")
      [shipping] + tasks.map_index(2, i => {
        if i == 0 {
          post_receipt(ann, id, 1, "failed")
        } else {
          post_receipt(admin, id, 1, "failed")
        }
      })
    })

    // Only what wasn't acknowledged is sent again.
    power_loss()
    start([])
    if replies[0].end is not :status(201) { _ = post_parcel(admin, id, [2, 1], "T1", "1 Elm St") }
    if not replies.any(reply => reply.end is :status(200)) {
      _ = post_receipt(ann, id, 1, "failed")
    }

    restore = ann.get("/restores/{id}")
    expect restore.int_at("shipments.size") == 1 and restore.int_at("drives.size") == 3
    expect drive_places(admin)
      == Map.of_pairs([("A", "ann"), ("B", "used ann"), ("C", "used"), ("D", "stock")])
  })
}
