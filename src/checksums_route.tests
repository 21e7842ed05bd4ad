import json
import random
import tasks
import server/scenarios { TestClient, power_loss, start, stored_rows }
import ./clients {
  add_drive, backup_of, request_restore, sample_bytes, fetch_list, log_in, outcome, post_parcel,
  post_receipt, put_address, sign_up, verify,
}
import ./copying { copy_drive }
import ./main { with_server }
import ./scenes { Scene, with_two_files }
import ./stored_copies { damage, mend, stored_name, stored_names }

with scenarios

const line_a = "ba7816bf8f01cfea414140de5dae2223b00361a396177a9cb410ff61f20015ad  files/a\n"
const line_b = "cb8379ac2098aa165029e3938a51da0bcecfc008fd6795f401178647f96c5b34  files/b\n"

// The list itself, or else a refusal such as "409 no_list".
fn Scene.list(self, number: Int = 1) -> Text {
  reply = fetch_list(@ann, @id, number)
  if reply.status() == 200 { reply.body } else { outcome(reply) }
}

fn Scene.download(self, number: Int = 1) { _ = copy_drive(@admin, @id, number) }

test "a downloaded drive's list is kept for its customer and technicians" {
  with_two_files(scene => {
    expect scene.list() == "409 no_list"
    scene.download()
    power_loss()
    start([])
    for client in [scene.ann, scene.admin] {
      reply = fetch_list(client, scene.id, 1)
      expect reply.status() == 200 and reply.body == line_a + line_b
      expect reply.header("content-type") == "text/plain; charset=utf-8"
      expect reply.header("content-length") == "148"
    }

    expect fetch_list(sign_up("bo"), scene.id, 1).status() == 404
    for number in [-1, 0, 2] { expect scene.list(number) == "404" }
  })
}

test "a failed drive has no list, and nor has its replacement until it's downloaded" {
  with_two_files(scene => {
    scene.download()
    scene.pass(1)
    scene.ship(1)
    _ = post_receipt(scene.ann, scene.id, 1, "failed")
    expect scene.list() == "409 already_failed"

    _ = add_drive(scene.admin, "D2", 100_000, 512)
    _ = scene.admin.post("/restores/{scene.id}/replan", "")
    expect scene.list(1) == "409 already_failed" and scene.list(2) == "409 no_list"
    scene.download(2)
    expect scene.list(2) == line_a + line_b
  })
}

test "closing a restore removes its lists" {
  with_two_files(scene => {
    scene.download()
    expect stored_rows("checksums").size == 1
    expect scene.admin.delete("/restores/{scene.id}").status() == 204
    expect scene.list() == "404" and stored_rows("checksums").is_empty()
  })
}

test "while a drive is copying, its list is its last download's" {
  with_two_files(scene => {
    damage(stored_name(0), :changed(0))
    scene.download()
    expect scene.list() == line_b
    mend(stored_name(0), "abc")
    expect scene.list() == line_b
    scene.download()
    expect scene.list() == line_a + line_b

    for name in stored_names() { damage(name, :changed(0)) }
    expect scene.list() == line_a + line_b
    scene.download()
    expect scene.list() == ""
  })
}

test "a verified drive's list only loses the lines that are found damaged" {
  with_two_files(scene => {
    damage(stored_name(0), :changed(0))
    scene.download()
    scene.pass(1)
    mend(stored_name(0), "abc")
    scene.download()
    expect scene.list() == line_b
    damage(stored_name(1), :changed(0))
    scene.download()
    expect scene.list() == ""

    // An empty list is still a list.
    mend(stored_name(1), "def")
    scene.download()
    expect scene.list() == ""
  })
}

test "a verified drive with no list gets its next download's" {
  with_two_files(scene => {
    scene.pass(1)
    expect scene.list() == "409 no_list"
    damage(stored_name(0), :missing)
    scene.download()
    expect scene.list() == line_b
  })
}

test "a drive that was never downloaded can be shipped and delivered, and never gets a list" {
  with_two_files(scene => {
    scene.pass(1)
    scene.ship(1)
    receipt = post_receipt(scene.ann, scene.id, 1, "received")
    expect receipt.status() == 200 and receipt.text_at("status") == "delivered"
    expect scene.list() == "409 no_list"
  })
}

test "a shipped drive's list outlasts the server's copies" {
  with_two_files(scene => {
    scene.download()
    scene.pass(1)
    scene.ship(1)
    for name in stored_names() { damage(name, :missing) }
    expect scene.list() == line_a + line_b
    _ = post_receipt(scene.ann, scene.id, 1, "received")
    expect scene.list() == line_a + line_b
  })
}

// What the rules say of the list, on the lines that the archives themselves have.
data Model { status: Text = "copying", list: List<Text>? = none }

fn Model.download(edit self, lines: List<Text>) {
  if @status == "verified" and @list is some(earlier) {
    @list = earlier.filter(line => lines.has(line))
  } else {
    @list = lines
  }
}

fn Model.shown(self) -> Text {
  (@list else return "409 no_list").map(line => "{line}\n").join("")
}

test "a drive's list agrees with a plain model, and names all that isn't marked" (seed: u64) {
  set_time_limit(5m)
  with_server(() => {
    (admin, ann) = (log_in("admin"), sign_up("ann"))
    files: List<(Str, Int)> = [("a", 100), ("b", 5000), ("c", 0)]
    _ = add_drive(admin, "D1", 100_000, 512, max_file_size: 2048)
    backup = backup_of(ann, files)
    id = request_restore(ann, backup).text_at("id")
    (scene, stored) = (Scene { admin, ann, backup, id }, stored_names())
    var rng = random.new(seed), model = Model {}
    for step in 0..30 {
      at = rng.below(files.size)
      match rng.below(10) {
        0 | 1 => damage(stored[at], :long)
        2 | 3 | 4 => mend(stored[at], sample_bytes(files[at].0, files[at].1))
        5 if model.status == "copying" => {
          scene.pass(1)
          model.status = "verified"
        }
        6 if model.status == "verified" and step > 15 => {
          scene.ship(1)
          model.status = "shipped"
        }
        else => if model.status != "shipped" {
          model.download(copy_drive(admin, id, 1).checksums().lines().map(line => copy line))
        }
      }

      list = scene.list()
      expect list == model.shown()
      unmarked = json.parse(ann.get("/restores/{id}/files?damaged=false").body)
      for file in unmarked.at("items").items() {
        for place in file.at("places").items() {
          expect model.list is none or list.contains("  {place.at("name").text()}\n")
        }
      }
    }
  })
}

test "of downloads that race with a pass and a parcel, none changes the list once it's shipped" {
  with_two_files(scene => {
    scene.download()
    damage(stored_name(0), :changed(0))
    lists = simulate(only: [], () => tasks.map_index(3, i => {
      if i == 0 {
        scene.pass(1)
        scene.ship(1)
      } else {
        _ = copying.download(scene.admin, scene.id, 1)
      }

      scene.list()
    }))

    is_marked = scene.ann.get("/restores/{scene.id}").int_at("drives.0.damaged") == 1
    expect scene.list() == if is_marked { line_b } else { line_a + line_b }
    expect lists.all(list => list == scene.list())
  })
}
