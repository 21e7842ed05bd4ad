import server/scenarios
import ./clients { sign_up }
import ./main { with_server }

with scenarios

test "logging out ends just that session" {
  with_server(() => {
    (first, second) = (sign_up("ann"), clients.log_in("ann"))
    expect second.post("/logout", "").status() == 204
    expect second.get("/backups").status() == 401 and first.get("/backups").status() == 200
  })
}

test "only someone who has joined can be appointed" {
  with_server(() => expect clients.log_in("admin").put("/technicians/nobody", "").status() == 404)
}
