import json
import server/scenarios { Reply, TestClient, power_loss, start }
import ./clients {
  add_drive, backup_of, drive_places, outcome, post_parcel, post_receipt, put_address,
  request_restore, sign_up, verify,
}
import ./copying { download }
import ./scenes { Scene, with_three_drives }

with scenarios

const elm = "1 Elm St"
const oak = "2 Oak Rd"

fn Scene.shown(self) -> Reply { @ann.get("/restores/{@id}") }

// Describes the restore as in "ready: shipped verified verified".
fn Scene.statuses(self) -> Text {
  shown = @shown()
  drives = List.filled_by(shown.int_at("drives.size"), at => shown.text_at("drives.{at}.status"))
  "{shown.text_at("status")}: {drives.join(" ")}"
}

// Describes the inventory as in "D1 used ann, D2 ann, D3".
fn Scene.inventory(self) -> Text {
  drive_places(@admin)
    .map((serial, place) => if place == "stock" { copy serial } else { "{serial} {place}" })
    .join(", ")
}

fn Scene.stock_up(self, serial: Str) -> Text { outcome(add_drive(@admin, serial, 8000, 512)) }
fn Scene.wipe(self, serial: Str) -> Text { outcome(@admin.post("/drives/{serial}/wiped", "")) }
fn Scene.write_off(self, serial: Str) -> Text { outcome(@admin.delete("/drives/{serial}")) }
fn Scene.replan(self) -> Text { outcome(@admin.post("/restores/{@id}/replan", "")) }

fn Scene.send(self, drives: List<Int>, tracking: Str, address: Str) -> Text {
  outcome(post_parcel(@admin, @id, drives, tracking, address))
}

fn Scene.report(self, number: Int, result: Str) -> Text {
  outcome(post_receipt(@ann, @id, number, result))
}

fn Scene.paths_on(self, number: Int) -> List<Text> {
  page = json.parse(@ann.get("/restores/{@id}/files?drive={number}").body)
  page.at("items").items().map(file => file.at("path").text())
}

fn Scene.close(self) -> Text { outcome(@admin.delete("/restores/{@id}")) }

fn Scene.ship_first(self) {
  @pass(1)
  @ship(1)
}

fn Scene.ship_all(self) {
  @ship_first()
  for number in [2, 3] { @pass(number) }
  _ = put_address(@ann, @id, oak)
  expect @send([3, 2], "T2", oak) == "201"
}

test "only a restore's customer sets its address" {
  with_three_drives(scene => {
    Scene { admin, ann, id, .. } = scene
    expect not scene.shown().body.contains("address")
    expect put_address(ann, id, elm).text_at("address") == elm
    expect put_address(admin, id, oak).status() == 403
    expect put_address(sign_up("bo"), id, oak).status() == 404
    expect put_address(admin, "unknown", oak).status() == 404
    expect admin.get("/restores").text_at("items.0.address") == elm

    // It's still her restore if she becomes a technician.
    _ = admin.put("/technicians/ann", "")
    expect put_address(ann, id, oak).text_at("address") == oak
  })
}

test "an address has 1 to 500 bytes, and is kept as it's written" {
  with_three_drives(scene => {
    for address in ["x", "é".repeat(250), " Ann\r\n1 Elm St\n"] {
      expect put_address(scene.ann, scene.id, address).status() == 200
      expect scene.shown().text_at("address") == address
    }

    for address in ["", "x".repeat(501), "é".repeat(251)] {
      expect put_address(scene.ann, scene.id, address).status() == 400
    }
  })
}

test "a verified drive is shipped once, without waiting for the others" {
  with_three_drives(scene => {
    expect scene.shown().json_at("shipments") == "[]"
    scene.pass(1)
    expect scene.send([1], "T1", elm) == "409 wrong_address"
    _ = put_address(scene.ann, scene.id, elm)
    expect scene.send([1, 2], "T1", elm) == "409 not_shippable"
    expect scene.statuses() == "in_progress: verified copying copying"

    reply = post_parcel(scene.admin, scene.id, [1], "T1", elm)
    expect reply.status() == 201 and reply.body == scene.shown().body
    expect scene.statuses() == "in_progress: shipped copying copying"
    expect reply.int_at("shipments.size") == 1
    expect scene.inventory() == "D1 used ann, D2 used, D3 used"
    expect reply.text_at("shipments.0.shipped_at").starts_with("2027-03-01T09:0")

    scenarios.wait(1h)
    expect scene.send([1], "T1", elm) == "200"
    expect scene.send([1], "T9", elm) == "409 not_shippable"
    expect outcome(download(scene.admin, scene.id, 1)) == "409 already_shipped"
    scene.pass(1)
    expect scene.shown().body == reply.body
  })
}

test "a parcel goes to the current address, and an earlier one keeps its own" {
  with_three_drives(scene => {
    scene.ship_first()
    for number in [2, 3] { scene.pass(number) }
    expect scene.statuses() == "ready: shipped verified verified"
    _ = put_address(scene.ann, scene.id, oak)
    for stale in [elm, "2 oak rd", "{oak} "] {
      expect scene.send([3, 2], "T2", stale) == "409 wrong_address"
    }

    expect scene.send([3, 2], "T2", oak) == "201"
    shown = scene.shown()
    expect shown.json_at("shipments.0")
      .starts_with(`{"number":1,"drives":[1],"tracking":"T1","address":"1 Elm St",`)
    expect shown.json_at("shipments.1")
      .starts_with(`{"number":2,"drives":[2,3],"tracking":"T2","address":"2 Oak Rd",`)

    for _ in 0..2 {
      expect scene.send([1], "T1", elm) == "200" and scene.send([2, 3], "T2", oak) == "200"
      expect scene.send([1], "T1", oak) == "409 not_shippable"
      expect scene.send([2], "T2", oak) == "409 not_shippable"
      expect scene.statuses() == "shipped: shipped shipped shipped"
      expect scene.close() == "409 in_transit"
      expect scene.shown().body == shown.body
      expect scene.inventory() == "D1 used ann, D2 used ann, D3 used ann"
      power_loss()
      start([])
    }
  })
}

test "a parcel is refused for its list, then an unknown number, its address and its drives" {
  with_three_drives(scene => {
    scene.ship_first()
    before = scene.shown().body
    expect post_parcel(scene.ann, scene.id, [1], "T1", elm).status() == 403
    expect scene.send([], "T2", oak) == "400"
    for number in [1, 2, 9] { expect scene.send([number, number], "T1", elm) == "400" }
    for tracking in ["", "x".repeat(101)] { expect scene.send([2], tracking, elm) == "400" }
    for number in [-1, 0, 4, 9] { expect scene.send([2, number], "T2", oak) == "404" }
    expect scene.send([9], "T2", elm) == "404"
    expect scene.send([2], "T2", oak) == "409 wrong_address"
    expect scene.send([2], "x".repeat(100), elm) == "409 not_shippable"
    expect scene.shown().body == before
  })
}

test "a shipped drive can fail its verification, and its shipment stays" {
  with_three_drives(scene => {
    scene.ship_all()
    shipments = scene.shown().json_at("shipments")
    _ = verify(scene.admin, scene.id, 1, "failed")
    expect scene.statuses() == "needs_drives: failed shipped shipped"
    expect outcome(download(scene.admin, scene.id, 1)) == "409 already_failed"
    expect scene.send([1], "T1", elm) == "200" and scene.send([1], "T3", oak) == "409 not_shippable"
    expect scene.shown().json_at("shipments") == shipments
  })
}

test "a shipped drive that fails isn't used again until it's wiped" {
  with_three_drives(scene => {
    scene.ship_first()
    expect scene.wipe("D1") == "409 drive_in_use" and scene.write_off("D1") == "409 drive_in_use"
    _ = verify(scene.admin, scene.id, 1, "failed")
    expect scene.inventory() == "D1 ann, D2 used, D3 used"
    expect scene.replan() == "409 not_enough_drives" and scene.stock_up("D1") == "409 serial_taken"
    expect scene.ann.post("/drives/D1/wiped", "").status() == 403
    expect scene.admin.post("/drives/D1/wiped", "").body
      == `{"serial":"D1","capacity":8000,"block_size":512,"max_file_size":1099511627776}`

    // It comes back as drive 4, which has never been shipped.
    expect scene.replan() == "200" and scene.inventory() == "D1 used, D2 used, D3 used"
    _ = verify(scene.admin, scene.id, 4, "failed")
    expect scene.inventory() == "D2 used, D3 used"
  })
}

test "a restore leaves its lost drive alone once that's back in stock, or someone else's" {
  (is_written_off, is_reused) = (each(false, true), each(false, true))
  with_three_drives(scene => {
    scene.ship_first()
    _ = scene.stock_up("D4")
    _ = verify(scene.admin, scene.id, 1, "failed")
    if is_written_off {
      expect scene.write_off("D1") == "204" and scene.stock_up("D1") == "201"
    } else {
      expect scene.wipe("D1") == "200"
    }

    bo = sign_up("bo")
    if is_reused {
      expect request_restore(bo, backup_of(bo, [("a", 1)])).status() == 201
    }

    expect verify(scene.admin, scene.id, 1, "failed").status() == 200 and scene.close() == "204"
    expect scene.inventory() == if is_reused { "D1 used" } else { "D1" }
  })
}

test "delivered drives stay out after their restore closes, until they're wiped or written off" {
  with_three_drives(scene => {
    scene.ship_all()
    for number in [1, 2, 3, 3] { expect scene.report(number, "received") == "200" }
    scene.pass(1)
    expect scene.statuses() == "delivered: delivered delivered delivered"
    expect outcome(download(scene.admin, scene.id, 1)) == "409 already_shipped"
    expect scene.wipe("D1") == "409 drive_in_use"
    expect scene.close() == "204" and scene.inventory() == "D1 ann, D2 ann, D3 ann"

    work = json.object().put("backup", scene.backup).put("paths", ["work"]).finish()
    expect outcome(scene.ann.post("/restores", work)) == "409 not_enough_drives"
    expect scene.stock_up("D1") == "409 serial_taken"
    expect scene.wipe("D1") == "200" and scene.wipe("D1") == "200"
    expect scene.inventory() == "D1, D2 ann, D3 ann"
    expect scene.ann.post("/restores", work).text_at("drives.0.serial") == "D1"
    expect scene.write_off("D2") == "204" and scene.wipe("D2") == "404"
    expect scene.inventory() == "D1 used, D3 ann"
  })
}

test "a lost drive's replacement is verified, shipped and received like any other" {
  with_three_drives(scene => {
    scene.ship_all()
    for number in [1, 3] { expect scene.report(number, "received") == "200" }
    expect scene.report(2, "failed") == "200"
    expect scene.statuses() == "needs_drives: delivered failed delivered"
    expect scene.inventory() == "D1 used ann, D2 ann, D3 used ann"
    expect scene.report(2, "received") == "409 already_failed"

    expect scene.stock_up("D4") == "201" and scene.replan() == "200"
    expect scene.statuses() == "in_progress: delivered replaced delivered copying"
    expect scene.paths_on(4) == ["music/b"]
    expect scene.report(2, "received") == "409 already_failed"
    scene.pass(4)
    expect scene.statuses() == "ready: delivered replaced delivered verified"
    expect scene.send([4], "T3", oak) == "201"
    expect scene.statuses() == "shipped: delivered replaced delivered shipped"
    expect scene.report(4, "received") == "200"
    expect scene.statuses() == "delivered: delivered replaced delivered delivered"
    expect scene.shown().json_at("shipments.1.drives") == "[2,3]"
  })
}

test "a delivered drive that turns out unreadable is replaced at once, and only once" {
  with_three_drives(scene => {
    scene.ship_all()
    for serial in ["D4", "D5"] { _ = scene.stock_up(serial) }
    for result in ["received", "failed", "failed"] { expect scene.report(1, result) == "200" }
    expect scene.statuses() == "in_progress: replaced shipped shipped copying"
    expect scene.paths_on(4) == ["work/tax"]
    expect scene.shown().json_at("drives.3.needed_first") == "true"
    expect scene.inventory() == "D1 ann, D2 used ann, D3 used ann, D4 used, D5"
    expect scene.wipe("D1") == "200"
    expect scene.wipe("D2") == "409 drive_in_use" and scene.write_off("D2") == "409 drive_in_use"
    expect scene.inventory() == "D1, D2 used ann, D3 used ann, D4 used, D5"
  })
}

test "a customer reports only on their own drives that were shipped" {
  with_three_drives(scene => {
    scene.ship_first()
    expect scene.report(2, "failed") == "409 not_shipped"
    expect scene.report(4, "failed") == "404" and scene.report(1, "passed") == "400"
    expect verify(scene.ann, scene.id, 1, "failed").status() == 403
    expect post_receipt(sign_up("bo"), scene.id, 1, "failed").status() == 404
    expect scene.statuses() == "in_progress: shipped copying copying"

    scene.pass(2)
    _ = verify(scene.admin, scene.id, 3, "failed")
    for number in [2, 3] {
      for result in ["received", "failed"] {
        expect scene.report(number, result) == "409 not_shipped"
      }
    }

    // Failed drives are replaced together, whoever reports the last of them.
    for serial in ["D4", "D5"] { _ = scene.stock_up(serial) }
    expect scene.report(1, "failed") == "200"
    expect scene.statuses() == "in_progress: replaced verified replaced copying copying"
  })
}

test "closing keeps just the shipped drives listed, and a full stock can't take one back" {
  set_time_limit(120s)
  with_three_drives(scene => {
    scene.ship_first()
    expect post_receipt(scene.admin, scene.id, 1, "received").status() == 200
    expect scene.close() == "204" and scene.inventory() == "D1 ann"
    for at in 0..1000 { expect scene.stock_up("S{at}") == "201" }
    expect scene.admin.post("/drives/D1/wiped", "").status() == 409
    expect scene.wipe("S0") == "200" and scene.inventory().starts_with("D1 ann, S0, ")
  })
}
