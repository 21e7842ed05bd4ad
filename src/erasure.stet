// Removes the stored bytes that no backup needs any more. Only what the store names is removed, so
// starting the server on the wrong store can't destroy anyone's files.
import error
import json { Json }
import server/http
import server/jobs
import server/rules
import server/saved_state { Operator, Tx }
import ./access
import ./contents
import ./state { database, State }

type Unwanted = content(Text) | backup(customer: Text, id: Text)
Unwanted is Json { is_saved = true }

data Erasures {}

Erasures is jobs.Queue {
  name = "erasures"
  Value = Unwanted
}

const files_per_change = 1000

// A copy that can't be removed is tried until it can be.
const options = jobs.Options { give_up: :not_ever, max_concurrent: 8, max_concurrent_per_owner: 8 }

pub fn add_task(edit router: http.Router<Text>) {
  database.background(edit router, operator => {
    // At any other pace, jobs that keep failing would slow the rest.
    Erasures {}.run_calls(database, :exact, job => erase(operator, job.value), options)
  })
}

fn erase(operator: Operator, unwanted: Unwanted) {
  stuck = match unwanted {
    :content(id) => contents.remove([id]).size
    :backup(customer, id) => erase_files(operator, customer, id)
  }

  if stuck > 0 {
    fail error.other("{stuck} of the stored copies couldn't be removed")
  }
}

// An operator who has freed a copy needn't wait for its next try. This also revives the jobs that
// an earlier release gave up.
pub fn retry_all() {
  database.change(rules.no_caller(), (_, tx) => Erasures {}.retry_all_now(edit tx)) catch e {
    Log.line("couldn't retry the erasures now: {e}")
  }
}

pub fn erase_content(edit state: State, edit tx: Tx, id: Str) {
  state.spans.remove(id)
  Erasures {}.add(edit tx, tx.user_id, :content(id))
}

// The backup is gone at once, and its files follow in batches.
pub fn erase_backup(edit state: State, edit tx: Tx, backup: access.OwnBackup) {
  state.backups.remove(backup.key())
  Erasures {}.add(edit tx, backup.customer, :backup(backup.customer, backup.id))
}

// Returns how many copies are stuck. Their files stay listed, for the next try.
fn erase_files(operator: Operator, customer: Str, backup: Str) -> Int {
  var stuck_so_far = 0, last_path = ""
  loop {
    rows = database.state().files
      .all()
      .under((customer, backup))
      .after((customer, backup, last_path))
      .limit(files_per_change)
      .to_list()
    (last_key, _) = rows.last() else return stuck_so_far
    stuck = contents.remove(rows.map(((_, content)) => content.id))
    database.change(rules.no_caller(), (state, tx) => {
      tx.act_for(operator, customer)
      for ((_, _, path), content) in rows {
        if stuck.has(content.id) { continue }
        state.files.remove((customer, backup, path))
        state.spans.remove(content.id)
      }
    })

    stuck_so_far += stuck.size
    last_path = last_key.2
  }
}

// Erases what an upload wrote, unless it has become a backup's file. If that can't be saved now,
// the next start tries again.
pub fn abandon_upload(id: Str) {
  database.change(
    rules.no_caller(),
    (state, tx) => erase_unfinished(edit state, edit tx, id),
  ) catch e {
    Log.line("couldn't abandon an upload: {e}")
  }
}

fn erase_unfinished(edit state: State, edit tx: Tx, id: Str) {
  // An upload may have been saved even though its request failed.
  claim before erase_content(id: erased) { (old state).uploads.has(erased) }

  if not state.uploads.has(id) { return }
  tx.allow_when_full()
  state.uploads.remove(id)
  erase_content(edit state, edit tx, id)
}

// Call this before serving, when every upload that's listed is one that a crash cut short.
pub fn abandon_all_uploads() {
  for id in database.state().uploads.all().keys() { abandon_upload(id) }
}
