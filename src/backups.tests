import server/scenarios { kill, start }
import ./clients { new_backup, sign_up }
import ./main { with_server }

with scenarios

test "a backup survives a crash" {
  with_server(() => {
    ann = sign_up("ann")
    id = new_backup(ann)
    kill()
    start([])
    expect ann.get("/backups/{id}").text_at("name") == "ann's laptop"
  })
}
