// Who may see what. Handlers find a caller's rows through these functions.
import error
import server/verbs
import ./state { Backup, State }

// A higher role may do all that a lower one may. `http.Staff` is a technician or the admin.
pub const customer_role = 0
pub const technician_role = 1
pub const admin_role = 2

pub type Admin = verbs.HasRole<Text, admin_role>

// A backup that was looked up for its owner.
pub check OwnBackup { pub readonly customer: Text, pub readonly id: Text, pub readonly row: Backup }

pub fn OwnBackup.key(self) -> (Text, Text) { (@customer, @id) }

// Someone else's backup gets 404, as if it didn't exist.
pub fn backup(state: State, caller_id: Str, id: Str) -> OwnBackup {
  OwnBackup { customer: caller_id, id, row: error.found(state.backups.get((caller_id, id))) }
}
