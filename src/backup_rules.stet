// What `State.rules` asks of backups and their files.
import ./state { State }

pub fn changes_only_own(before: State, after: State, user_id: Str) -> Bool {
  after.backups.all_changes(before.backups, ((owner, _), _, _) => owner == user_id)
    and after.files.all_changes(before.files, ((owner, _, _), _, _) => owner == user_id)
}

// Pieces name files by position, so even a new file would spoil them.
pub fn holds_still(before: State, after: State) -> Bool {
  after.files.all_changes(before.files, ((owner, backup, _), _, _) => {
    not after.is_being_restored(owner, backup)
  })
    and after.backups.all_changes(before.backups, ((owner, backup), _, _) => {
      not after.is_being_restored(owner, backup)
    })
}

const max_backups_per_customer = 100

pub fn is_within_count(after: State, user_id: Str) -> Bool {
  after.backups.count_under(user_id) <= max_backups_per_customer
}

const max_bytes_per_backup = 1 << 44

// A restore is planned in one change, which other writers wait for. This keeps it short.
const max_files_per_backup = 100_000

pub fn is_within_size(before: State, after: State) -> Bool {
  State { backups, files, .. } = after
  backups.all_new_values(before.backups, row => row.bytes, bytes => bytes <= max_bytes_per_backup)
    and files.all_changes(before.files, ((owner, backup, _), _, _) => {
      files.count_under((owner, backup)) <= max_files_per_backup
    })
}
