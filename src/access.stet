// Who may see what. Handlers find a caller's rows through these functions.
part secrecy

import error
import server/http { SignedIn, Staff }
import server/saved_state { Tx }
import server/verbs
import ./pages
import ./state { Backup, Restore, State }

// A higher role may do all that a lower one may. `http.Staff` is a technician or the admin.
pub const customer_role = 0
pub const technician_role = 1
pub const admin_role = 2

pub type Admin = verbs.HasRole<Text, admin_role>

// A backup that was looked up for its owner.
pub check OwnBackup { pub readonly customer: Text, pub readonly id: Text, pub readonly row: Backup }

pub fn OwnBackup.key(self) -> (Text, Text) { (@customer, @id) }

// Someone else's backup gets 404, as if it didn't exist.
pub fn backup(state: State, caller_id: Str, id: Str) -> OwnBackup {
  claim succeeds == state.backups.has((caller_id, id))
  claim if succeeds { result.customer == caller_id and result.id == id }

  OwnBackup { customer: caller_id, id, row: error.found(state.backups.get((caller_id, id))) }
}

pub fn backup_to_change(state: State, caller_id: Str, id: Str) -> OwnBackup {
  if state.is_being_restored(caller_id, id) {
    fail error.conflict("A backup can't change while it's being restored.", code: "backup_in_use")
  }

  backup(state, caller_id, id)
}

fn is_technician(caller: SignedIn<Text>) -> Bool { caller.role >= technician_role }

pub fn restore(state: State, caller: SignedIn<Text>, id: Str) -> Restore {
  claim succeeds
    == (state.restores.row(id) is some(row)
      and (row.customer == caller.id or caller.role >= technician_role))

  restore_for(state, caller.id, caller.role, id)
}

// This goes by who the change is made for, as `State.rules` does.
pub fn restore_to_change(state: State, tx: Tx, id: Str) -> Restore {
  claim succeeds
    == (state.restores.row(id) is some(row)
      and (row.customer == tx.user_id or tx.role >= technician_role))

  restore_for(state, tx.user_id, tx.role, id)
}

fn restore_for(state: State, user_id: Str, role: Int, id: Str) -> Restore {
  found = error.found(state.restores.get(id))
  if found.customer != user_id and role < technician_role { fail error.not_found() }
  found
}

pub fn any_restore(state: State, _technician: Staff<Text>, id: Str) -> Restore {
  error.found(state.restores.get(id))
}

// A page of the restores that the caller may see.
pub fn restores<T: Owned>(
  state: State,
  caller: SignedIn<Text>,
  wanted: pages.Wanted,
  view: fn(Str, Restore) -> T,
) -> pages.Page<T> {
  pages.of(
    if is_technician(caller) {
      state.restores.all().page(wanted.from, wanted.limit, (id, row) => view(id, row))
    } else {
      own = state.restores.all_by(it => it.backup).under(caller.id)
      own.page(wanted.from, wanted.limit, (id, row) => view(id, row))
    }
  )
}
