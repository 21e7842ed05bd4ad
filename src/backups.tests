import tasks
import server/scenarios { checkpoint, day, count_files_containing, kill, start, stored_rows, wait }
import ./clients { new_backup, put_file, sign_up }
import ./main { with_server }
import ./stored_copies { stored_names }

with scenarios

test "a backup survives a crash" {
  with_server(() => {
    ann = sign_up("ann")
    id = new_backup(ann)
    kill()
    start([])
    expect ann.get("/backups/{id}").text_at("name") == "ann's laptop"
  })
}

test "deleting a backup erases its files and no others, even during an upload" {
  with_server(() => {
    ann = sign_up("ann")
    (deleted, kept) = (new_backup(ann), new_backup(ann))
    _ = put_file(ann, deleted, "a", "unwanted bytes")
    _ = put_file(ann, kept, "a", "precious bytes")
    simulate(only: [], () => {
      _ = tasks.map_index(2, i => {
        if i == 0 {
          put_file(ann, deleted, "b", "unwanted bytes")
        } else {
          ann.delete("/backups/{deleted}")
        }
      })
    })

    wait(1m)
    expect ann.get("/backups/{deleted}").status() == 404
    expect ann.get("/backups").int_at("items.size") == 1
    expect count_files_containing("unwanted bytes") == 0
    expect not stored_rows().any(row => row.key.contains(deleted))
    expect ann.get("/backups/{kept}/files/a").body == "precious bytes"
  })
}

// `replaces` uploads it to the path before its own, so that an older copy is waiting to be erased.
data Upload { is_stuck: Bool, replaces: Bool }
type Uploads = List<Upload> where 1 <= it.size <= 8

// Puts a folder that isn't empty in place of a stored copy.
fn jam(name: Str) {
  scenarios.main_host().edit_disk(disk => {
    disk.files["{name}/inside"] = disk.files.swap_remove(name) else panic("it's stored")
  })
}

fn free(name: Str) {
  scenarios.main_host().edit_disk(disk => {
    bytes = disk.files.swap_remove("{name}/inside") else panic("it's jammed")
    _ = disk.folders.swap_remove(name)
    disk.files[name] = bytes
  })
}

test "deleting a backup erases each copy that can be removed, however long that takes" (
  uploads: Uploads,
  restarts: Bool,
) {
  set_time_limit(5m)
  with_server(() => {
    ann = sign_up("ann")
    (deleted, kept) = (new_backup(ann), new_backup(ann))
    _ = put_file(ann, kept, "a", "precious bytes")
    since = checkpoint()
    var stuck = List<Text>(), path = 0
    for upload in uploads {
      if not upload.replaces { path += 1 }
      _ = put_file(ann, deleted, "{path}", "unwanted bytes")
      if upload.is_stuck {
        stuck.push(stored_names().last() else panic("something is stored"))
        jam(stuck[stuck.size - 1])
      }
    }

    expect ann.delete("/backups/{deleted}").status() == 204
    wait(5s)
    expect count_files_containing("unwanted bytes") == stuck.size
    expect stuck.all(name => since.was_logged(name.cut_last('/').1 else name))

    wait(day * 40, jumps: 10)
    if restarts {
      kill()
      start([])
    }

    for name in stuck { free(name) }
    wait(20m, jumps: 10)
    expect count_files_containing("unwanted bytes") == 0
    expect not stored_rows().any(row => row.key.contains(deleted))
    expect count_files_containing("precious bytes") == 1
  })
}
