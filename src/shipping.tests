import server/scenarios { TestClient }
import ./clients { add_drive, backup_of, log_in, put_address, request_restore, sign_up }
import ./main { with_server }

with scenarios

const elm = "1 Elm St"
const oak = "2 Oak Rd"

// Ann's restore has work/tax on D1, music/b on D2 and photos/a on D3.
data Scene { admin: TestClient, ann: TestClient, backup: Text, id: Text }

fn with_restore(play: fn(Scene)) {
  with_server(() => {
    (admin, ann) = (log_in("admin"), sign_up("ann"))
    backup = backup_of(ann, [("work/tax", 6000), ("music/b", 6000), ("photos/a", 6000)])
    for serial in ["D1", "D2", "D3"] { _ = add_drive(admin, serial, 8000, 512) }
    id = request_restore(ann, backup, first: ["work"]).text_at("id")
    play(Scene { admin, ann, backup, id })
  })
}

fn Scene.shown(self) -> scenarios.Reply { @ann.get("/restores/{@id}") }

test "only a restore's customer sets its address" {
  with_restore(scene => {
    Scene { admin, ann, id, .. } = scene
    expect not scene.shown().body.contains("address")
    expect put_address(ann, id, elm).text_at("address") == elm
    expect put_address(admin, id, oak).status() == 403
    expect put_address(sign_up("bo"), id, oak).status() == 404
    expect put_address(admin, "unknown", oak).status() == 404
    expect admin.get("/restores").text_at("items.0.address") == elm

    // It's still her restore if she becomes a technician.
    _ = admin.put("/technicians/ann", "")
    expect put_address(ann, id, oak).text_at("address") == oak
  })
}

test "an address has 1 to 500 bytes, and is kept as it's written" {
  with_restore(scene => {
    for address in ["x", "é".repeat(250), " Ann\r\n1 Elm St\n"] {
      expect put_address(scene.ann, scene.id, address).status() == 200
      expect scene.shown().text_at("address") == address
    }

    for address in ["", "x".repeat(501), "é".repeat(251)] {
      expect put_address(scene.ann, scene.id, address).status() == 400
    }
  })
}
