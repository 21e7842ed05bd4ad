// The routes for a customer's backups.
import json { Json }
import server/http { Created, Reply, Request, Response, SignedIn }
import server/verbs { Verbs }
import ./access
import ./erasure
import ./pages
import ./state { Backup, BackupName, database, State }

pub fn add_routes(edit router: http.Router<Text>) {
  router.write("POST /backups", create)
  router.read("GET /backups", list)
  router.read("GET /backups/:id", show)
  router.write("DELETE /backups/:id", delete)
}

data NewBackup is Json { name: BackupName }
data BackupView is Json { id: Text, name: Text, files: Int, bytes: Int }

fn view(state: State, caller_id: Str, id: Str) -> BackupView {
  backup = access.backup(state, caller_id, id)
  BackupView {
    id,
    name: backup.row.name,
    files: state.files.count_under(backup.key()),
    bytes: backup.row.bytes,
  }
}

fn create(caller: SignedIn<Text>, request: Request, new: NewBackup) -> Response {
  database.write(request, caller, (state, tx) => {
    id = tx.new_id()
    state.backups.insert((tx.user_id, id), Backup { name: new.name })
    Created(view(state, tx.user_id, id)).respond()
  })
}

fn show(caller: SignedIn<Text>, request: Request, id: Str) -> BackupView {
  database.read(request, state => view(state, caller.id, id))
}

fn list(caller: SignedIn<Text>, request: Request, wanted: pages.Wanted) -> pages.Page<BackupView> {
  database.read(request, state => {
    rows = state.backups.all().under(caller.id)
    pages.of(rows.page(wanted.from, wanted.limit, ((_, id), _) => view(state, caller.id, id)))
  })
}

fn delete(caller: SignedIn<Text>, request: Request, id: Str) -> Response {
  database.write(request, caller, (state, tx) => {
    backup = access.backup_to_change(state, tx.user_id, id)
    tx.allow_when_full()
    erasure.erase_backup(edit state, edit tx, backup)
    http.empty(204)
  })
}
