// The stored data, and the rules that every change to it has to follow.
import server/saved_state { Tx }
import server/store

pub type BackupName = Text where 1 <= it.size <= 200

// One folder tree that a customer has uploaded.
pub data Backup { name: BackupName }

pub type State {
  pub backups: store.Table<(Text, Text), Backup> = store.Table(),  // by customer and id
}

pub State is store.Tables

pub const database = saved_state.Database<State>.new()

const max_backups_per_customer = 100

pub State is saved_state.Stored {
  keeps_members = true

  // A rule with a message is one that a request may break, and gets 409. The others catch bugs.
  fn rules(before: State, after: State, edit tx: Tx) {
    State { backups } = after

    own_backups = backups.all_changes(before.backups, ((owner, _), _, _) => owner == tx.user_id)
    tx.guard_rule("customers change only their own backups", own_backups)

    tx.guard_rule(
      "a customer's backups are limited",
      backups.count_under(tx.user_id) <= max_backups_per_customer,
      message: "You have too many backups.",
    )
  }
}
