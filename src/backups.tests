import tasks
import server/scenarios { count_files_containing, kill, start, stored_rows, wait }
import ./clients { new_backup, put_file, sign_up }
import ./main { with_server }

with scenarios

test "a backup survives a crash" {
  with_server(() => {
    ann = sign_up("ann")
    id = new_backup(ann)
    kill()
    start([])
    expect ann.get("/backups/{id}").text_at("name") == "ann's laptop"
  })
}

test "deleting a backup erases its files and no others, even during an upload" {
  with_server(() => {
    ann = sign_up("ann")
    (deleted, kept) = (new_backup(ann), new_backup(ann))
    _ = put_file(ann, deleted, "a", "unwanted bytes")
    _ = put_file(ann, kept, "a", "precious bytes")
    simulate(only: [], () => {
      _ = tasks.map_index(2, i => {
        if i == 0 {
          put_file(ann, deleted, "b", "unwanted bytes")
        } else {
          ann.delete("/backups/{deleted}")
        }
      })
    })

    wait(1m)
    expect ann.get("/backups/{deleted}").status() == 404
    expect ann.get("/backups").int_at("items.size") == 1
    expect count_files_containing("unwanted bytes") == 0
    expect not stored_rows().any(row => row.key.contains(deleted))
    expect ann.get("/backups/{kept}/files/a").body == "precious bytes"
  })
}
