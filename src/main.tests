// Tests that find every route by themselves. Like the other scenes, they run the real server on a
// simulated network, disk and clock.
import json
import server/access_test { Customer }
import server/request_search
import server/rules
import server/scenarios { anonymous }
import server/two_worlds
import ./clients {
  add_drive, backup_of, log_in, new_backup, post_parcel, post_receipt, put_address, put_file,
  request_restore, sign_up, verify,
}
import ./copying

const admin_settings = ["ADMIN_NAME=admin", "ADMIN_PASSWORD=admin password"]

pub fn with_server(scene: fn()) { scenarios.run(main, settings: admin_settings, scene) }

// At each start, this server's store is like one from before spans were kept.
pub fn with_upgraded_server(scene: fn()) {
  scenarios.run(main_without_spans, settings: admin_settings, scene)
}

fn main_without_spans() -> u8 {
  forget_spans() catch _ { return 1 }
  main()
}

fn forget_spans() {
  with saved_state.Store = database.open() {
    database.change(rules.no_caller(), (state, _) => state.spans.clear())
  }
}

fn set_up_customer(name: Str) -> Customer {
  (owner, spare) = (sign_up(name), log_in(name))
  backup = new_backup(owner)
  _ = put_file(owner, backup, "{name}.txt", "the diary of {name}")

  admin = log_in("admin")
  serials = admin.get("/drives").int_at("items.size") * 10
  for i in 0..6 { _ = add_drive(admin, "D{(serials + i).zero_pad(3)}", 10_000) }
  lost = backup_of(owner, [("{name}/letter", 6000), ("{name}/photo", 6000)])
  _ = admin.delete("/restores/{request_restore(owner, lost).text_at("id")}")
  paths: List<Text> = [name, "{name}/letter"]
  wanted = json.object().put("backup", lost).put("paths", paths).put("first", paths)
  restore = owner.post("/restores", wanted.finish()).text_at("id")
  _ = put_address(owner, restore, "the house of {name}")
  for number in [1, 2] {
    _ = copying.download(admin, restore, number)
    _ = verify(admin, restore, number, "passed")
  }

  _ = post_parcel(admin, restore, [1, 2], "the parcel of {name}", "the house of {name}")
  _ = post_receipt(owner, restore, 1, "received")

  Customer {
    people: [owner],
    staff: [admin],
    staff_only: [
      "/drives/*",
      "/technicians/*",
      "DELETE /restores/:id",
      "/restores/:id/drives/:number/archive",
      "/restores/:id/drives/:number/verification",
      "/restores/:id/replan",
      "/restores/:id/shipments",
    ],
    leavers: [(spare, spare.new_request("POST", "/logout", ""))],
  }
}

test "each route keeps customers apart" with scenarios {
  set_time_limit(5m)
  access_test.run(with_server, set_up_customer)
}

test "no sequence of requests breaks a rule" (seed: request_search.Seed) with scenarios {
  request_search.run(with_server, seed, set_up_customer)
}

test "nobody else can tell that Ann has a backup" with scenarios {
  set_time_limit(5m)
  two_worlds.run(with_server, worlds => {
    (ann, bo) = (set_up_customer("ann").people[0], set_up_customer("bo").people[0])
    _ = worlds.secretly(
      owner: ann,
      outsiders: [bo, anonymous()],
      () => ann.post("/backups", `{"name":"diary"}`),
    )
  })
}

test "nobody else can tell what Ann has uploaded" with scenarios {
  set_time_limit(5m)
  two_worlds.run(with_server, worlds => {
    (ann, bo) = (sign_up("ann"), set_up_customer("bo").people[0])
    backup = new_backup(ann)
    _ = worlds.secretly(
      owner: ann,
      outsiders: [bo, anonymous()],
      () => put_file(ann, backup, "bo", "the diary of bo"),
    )
  })
}

// The stock is shared, so Bo's own restores can show that a drive has gone, but no more than that.
test "nobody else can tell what Ann is restoring" with scenarios {
  set_time_limit(5m)
  two_worlds.run(with_server, worlds => {
    (ann, bo) = (sign_up("ann"), set_up_customer("bo").people[0])
    (home, work) = (backup_of(ann, [("diary", 100)]), backup_of(ann, [("a", 1), ("b", 5000)]))
    _ = worlds.secretly_either(
      owner: ann,
      outsiders: [bo, anonymous()],
      () => request_restore(ann, home),
      () => request_restore(ann, work, first: ["b"]),
    )
  })
}
