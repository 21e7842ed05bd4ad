// The restores that many tests begin from.
import server/scenarios { TestClient }
import ./clients {
  add_drive, log_in, new_backup, post_parcel, put_address, put_file, request_restore, sign_up,
  verify,
}
import ./main { with_server }

// Ann has requested the restore `id`.
pub data Scene { admin: TestClient, ann: TestClient, backup: Text, id: Text }

// Her restore has "a" and "b" on D1. They hold "abc" and "def".
pub fn with_two_files(capacity: Int = 100_000, play: fn(Scene)) {
  with_server(() => {
    (admin, ann) = (log_in("admin"), sign_up("ann"))
    backup = new_backup(ann)
    for (path, text) in [("a", "abc"), ("b", "def")] {
      expect put_file(ann, backup, path, text).status() == 201
    }

    _ = add_drive(admin, "D1", capacity, 512)
    play(Scene { admin, ann, backup, id: request_restore(ann, backup).text_at("id") })
  })
}

// Her restore has work/tax on D1, music/b on D2 and photos/a on D3, uploaded in that order.
pub fn with_three_drives(play: fn(Scene)) {
  with_server(() => {
    (admin, ann) = (log_in("admin"), sign_up("ann"))
    backup = new_backup(ann)
    for (path, letter) in [("work/tax", "t"), ("music/b", "b"), ("photos/a", "a")] {
      expect put_file(ann, backup, path, letter.repeat(6000)).status() == 201
    }

    for serial in ["D1", "D2", "D3"] { _ = add_drive(admin, serial, 8000, 512) }
    id = request_restore(ann, backup, first: ["work"]).text_at("id")
    play(Scene { admin, ann, backup, id })
  })
}

pub fn Scene.pass(self, number: Int) {
  expect verify(@admin, @id, number, "passed").status() == 200
}

// Ships one drive to "1 Elm St", in the parcel "T1".
pub fn Scene.ship(self, number: Int) {
  _ = put_address(@ann, @id, "1 Elm St")
  expect post_parcel(@admin, @id, [number], "T1", "1 Elm St").status() == 201
}
