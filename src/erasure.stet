// Removes the stored bytes that no backup needs any more. Only what the store names is removed, so
// starting the server on the wrong store can't destroy anyone's files.
import json { Json }
import server/http
import server/jobs
import server/rules
import server/saved_state { Operator, Tx }
import ./access
import ./contents
import ./state { database, State }

type Unwanted = content(Text) | backup(customer: Text, id: Text)
Unwanted is Json { is_saved = true }

data Erasures {}

Erasures is jobs.Queue {
  name = "erasures"
  Value = Unwanted
}

const files_per_change = 1000

pub fn add_task(edit router: http.Router<Text>) {
  database.background(edit router, operator => {
    Erasures {}.run_calls(database, :one_peer, job => match job.value {
      :content(id) => contents.remove([id])
      :backup(customer, id) => erase_files(operator, customer, id)
    })
  })
}

pub fn erase_content(edit state: State, edit tx: Tx, id: Str) {
  state.spans.remove(id)
  Erasures {}.add(edit tx, tx.user_id, :content(id))
}

// The backup is gone at once, and its files follow in batches.
pub fn erase_backup(edit state: State, edit tx: Tx, backup: access.OwnBackup) {
  state.backups.remove(backup.key())
  Erasures {}.add(edit tx, backup.customer, :backup(backup.customer, backup.id))
}

fn erase_files(operator: Operator, customer: Str, backup: Str) {
  loop {
    rows = database.state().files.all().under((customer, backup)).limit(files_per_change).to_list()
    if rows.is_empty() { return }
    contents.remove(rows.map(((_, content)) => content.id))
    database.change(rules.no_caller(), (state, tx) => {
      tx.act_for(operator, customer)
      for ((_, _, path), content) in rows {
        state.files.remove((customer, backup, path))
        state.spans.remove(content.id)
      }
    })
  }
}

// Erases what an upload wrote, unless it has become a backup's file. If that can't be saved now,
// the next start tries again.
pub fn abandon_upload(id: Str) {
  database.change(
    rules.no_caller(),
    (state, tx) => erase_unfinished(edit state, edit tx, id),
  ) catch e {
    Log.line("couldn't abandon an upload: {e}")
  }
}

fn erase_unfinished(edit state: State, edit tx: Tx, id: Str) {
  // An upload may have been saved even though its request failed.
  claim before erase_content(id: erased) { (old state).uploads.has(erased) }

  if not state.uploads.has(id) { return }
  tx.allow_when_full()
  state.uploads.remove(id)
  erase_content(edit state, edit tx, id)
}

// Call this before serving, when every upload that's listed is one that a crash cut short.
pub fn abandon_all_uploads() {
  for id in database.state().uploads.all().keys() { abandon_upload(id) }
}
