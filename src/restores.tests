import tasks
import server/scenarios { TestClient }
import ./clients {
  add_drive, backup_of, drive_places, log_in, put_file, request_restore, sign_up, verify,
}
import ./main { with_server }

with scenarios

// Each folder fills most of a drive from `stock_up`.
fn two_folders(customer: TestClient) -> Text {
  backup_of(customer, [("photos/1", 4000), ("photos/2", 3001), ("work/tax", 6000)])
}

fn stock_up(serials: [Str]) -> TestClient {
  admin = log_in("admin")
  for serial in serials { expect add_drive(admin, serial, 10_000).status() == 201 }
  admin
}

test "a restore takes drives from the stock, and holds its backup still until it's closed" {
  with_server(() => {
    (admin, ann) = (stock_up(["A", "B", "C"]), sign_up("ann"))
    backup = two_folders(ann)
    reply = request_restore(ann, backup, first: ["work"])
    expect reply.json_at("drives.0")
      == `{"number":1,"serial":"A","status":"copying","needed_first":true,"pieces":1,"used":6000,"capacity":10000,"damaged":0}`
    expect reply.int_at("drives.1.used") == 8000
      and reply.json_at("drives.1.needed_first") == "false"

    id = reply.text_at("id")
    expect admin.get("/restores").text_at("items.0.customer") == "ann"
    expect admin.delete("/drives/A").text_at("error") == "drive_in_use"
    expect put_file(ann, backup, "new", "").text_at("error") == "backup_in_use"
    expect ann.delete("/backups/{backup}").text_at("error") == "backup_in_use"

    expect ann.delete("/restores/{id}").status() == 403
    expect admin.delete("/restores/{id}").status() == 204
    expect admin.get("/drives").int_at("items.size") == 1
    expect put_file(ann, backup, "new", "").status() == 201
  })
}

test "a restore that can't be made takes nothing" {
  with_server(() => {
    (admin, ann) = (stock_up(["A"]), sign_up("ann"))
    backup = two_folders(ann)
    expect request_restore(ann, backup).text_at("error") == "not_enough_drives"
    expect request_restore(ann, backup, first: ["work", "play"]).text_at("field") == "first[1]"
    expect request_restore(ann, backup_of(ann, [])).text_at("error") == "nothing_to_restore"
    expect request_restore(sign_up("bo"), backup).status() == 404
    expect ann.get("/restores").int_at("items.size") == 0
    expect not admin.get("/drives").contains("restore")
  })
}

test "a restore's request holds 64 KiB" {
  with_server(() => {
    (admin, ann) = (stock_up(["A"]), sign_up("ann"))
    request = `{"backup":"ID"}`.replace("ID", backup_of(ann, [("a", 3)]))
    expect ann.post("/restores", request.pad_end(65_537)).status() == 413
    expect drive_places(admin).get("A") == "stock"
    expect ann.post("/restores", request.pad_end(65_536)).status() == 201
  })
}

test "customers who ask at once never share a drive" {
  with_server(() => {
    _ = stock_up(["A", "B", "C"])
    customers = [sign_up("ann"), sign_up("bo")]
    backups = customers.map(two_folders)
    statuses = simulate(
      only: [],
      () => tasks.map_index(2, i => request_restore(customers[i], backups[i]).status()),
    )
    expect statuses.sorted() == [201, 409]
  })
}

test "an upload that's under way when a restore is requested is refused" {
  with_server(() => {
    (_, ann) = (stock_up(["A", "B"]), sign_up("ann"))
    backup = two_folders(ann)
    statuses = tasks.map_index(2, i => {
      if i == 0 {
        return put_file(ann.with_slow_body(10s), backup, "a", "late bytes").status()
      }

      scenarios.wait(5s)
      request_restore(ann, backup).status()
    })

    expect statuses == [409, 201]
  })
}

// Returns the id of Ann's restore, which takes two drives.
fn begin_restore() -> Text {
  ann = sign_up("ann")
  request_restore(ann, two_folders(ann)).text_at("id")
}

// Describes a restore as in "in_progress: A verified, B copying".
fn statuses(technician: TestClient, id: Str) -> Text {
  restore = technician.get("/restores/{id}")
  drives = List.filled_by(restore.int_at("drives.size"), at => {
    restore.text_at("drives.{at}.serial") + " " + restore.text_at("drives.{at}.status")
  })

  "{restore.text_at("status")}: {drives.join(", ")}"
}

test "a failed drive is replaced, and the restore is ready once every drive passes" {
  with_server(() => {
    admin = stock_up(["A", "B", "C"])
    id = begin_restore()
    _ = verify(admin, id, 1, "passed")
    _ = verify(admin, id, 2, "failed")
    expect statuses(admin, id) == "in_progress: A verified, B replaced, C copying"
    expect verify(admin, id, 2, "passed").text_at("error") == "already_failed"
    for number in [0, 4] { expect verify(admin, id, number, "passed").status() == 404 }
    expect verify(log_in("ann"), id, 3, "passed").status() == 403
    expect verify(admin, id, 3, "passed").text_at("status") == "ready"
  })
}

test "a stock with one large drive sends what's urgent first, in a plan or a replacement" {
  is_replacement = each(false, true)
  with_server(() => {
    (admin, ann) = (log_in("admin"), sign_up("ann"))
    backup = backup_of(ann, [("vm/disk", 14_000), ("work/letter", 1000), ("work/tax", 6000)])
    var id = ""
    if is_replacement {
      _ = add_drive(admin, "ALL", 30_000)
      id = request_restore(ann, backup, first: ["work"]).text_at("id")
    }

    _ = add_drive(stock_up(["A", "B"]), "BIG", 15_000)
    if is_replacement {
      _ = verify(admin, id, 1, "failed")
    } else {
      id = request_restore(ann, backup, first: ["work"]).text_at("id")
    }

    (restore, at) = (ann.get("/restores/{id}"), if is_replacement { 1 } else { 0 })
    expect statuses(admin, id).ends_with(" A copying, BIG copying")
    expect restore.int_at("drives.{at}.used") == 7000
    expect restore.json_at("drives.{at}.needed_first") == "true"
    expect restore.json_at("drives.{at + 1}.needed_first") == "false"
  })
}

test "a failure is kept when the stock is empty, and a repaired drive can replace itself" {
  with_server(() => {
    admin = stock_up(["A", "B"])
    id = begin_restore()
    expect verify(admin, id, 1, "failed").status() == 200
    expect admin.post("/restores/{id}/replan", "").text_at("error") == "not_enough_drives"
    expect statuses(admin, id) == "needs_drives: A failed, B copying"

    _ = stock_up(["A"])
    expect admin.post("/restores/{id}/replan", "").status() == 200
    _ = verify(admin, id, 1, "failed")  // A late repeat isn't taken to be about drive 3.
    expect statuses(admin, id) == "in_progress: A replaced, B copying, A copying"
  })
}

test "whatever fails, two reports of one failure use one replacement" {
  with_server(() => {
    admin = stock_up(["A", "B", "C", "D"])
    id = begin_restore()
    _ = verify(admin, id, 1, "passed")
    replies = simulate(() => tasks.map_index(2, _ => verify(admin, id, 2, "failed")))
    if not replies.any(reply => reply.end is :status(200)) { _ = verify(admin, id, 2, "failed") }
    expect statuses(admin, id) == "in_progress: A verified, B replaced, C copying"
    expect admin.delete("/drives/C").status() == 409 and admin.delete("/drives/D").status() == 204
  })
}
