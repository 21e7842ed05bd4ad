import server/scenarios
import ./clients { add_drive, log_in, sign_up }
import ./main { with_server }

with scenarios

test "a drive is registered once, listed and removed" {
  with_server(() => {
    admin = log_in("admin")
    expect add_drive(admin, "A", 10_000).status() == 201
    expect add_drive(admin, "A", 20_000).text_at("error") == "serial_taken"
    expect add_drive(admin, "../A", 10_000).status() == 400
    expect add_drive(admin, "B", 10_000, block_size: 0).status() == 400
    expect admin.get("/drives").int_at("items.0.capacity") == 10_000
    expect admin.delete("/drives/A").status() == 204
    expect admin.get("/drives").int_at("items.size") == 0
  })
}

test "a drive's file limit is at least 2,048 bytes" {
  with_server(() => {
    admin = log_in("admin")
    expect add_drive(admin, "A", 10_000, max_file_size: 2047).status() == 400
    expect add_drive(admin, "A", 10_000, max_file_size: 2048).status() == 201
  })
}

test "only the admin appoints and dismisses technicians" {
  with_server(() => {
    (admin, tess, _) = (log_in("admin"), sign_up("tess"), sign_up("ann"))
    expect add_drive(tess, "A", 10_000).status() == 403
    expect tess.put("/technicians/tess", "").status() == 403
    expect admin.put("/technicians/tess", "").status() == 204
    expect add_drive(tess, "A", 10_000).status() == 201
    expect tess.put("/technicians/ann", "").status() == 403
    expect admin.delete("/technicians/admin").status() == 409
    expect admin.delete("/technicians/tess").status() == 204
    expect tess.get("/drives").status() == 403
  })
}
