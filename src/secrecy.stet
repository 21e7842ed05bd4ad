// Proofs that looking something up by its id tells a customer nothing of anyone else's rows, even
// by how it's refused. Each makes a lookup, adds, changes or removes such a row, and looks again.
part of access

type Outcome<T> = found(T) | refused(error.Error)

fn outcome<T>(look_up: fn() -> T fails error.Error) -> Outcome<T> {
  :found(look_up() catch refusal { return :refused(refusal) })
}

pub fn hides_other_backups(
  edit state: State,
  caller_id: Str,
  id: Str,
  other: (Text, Text),
  row: Backup?,
) -> ProofOnly<Bool> fails nothing {
  claim result

  if other.0 == caller_id { return proof_only(true) }
  before = outcome(() => backup(state, caller_id, id))
  if row is some(new) { state.backups.put(other, new) } else { state.backups.remove(other) }
  after = outcome(() => backup(state, caller_id, id))
  proof_only(identical(before, after))
}

pub fn hides_other_restores(
  edit state: State,
  caller: SignedIn<Text>,
  id: Str,
  other: Str,
  row: Restore?,
) -> ProofOnly<Bool> fails nothing {
  claim result

  is_own = row?.customer == caller.id or state.restores.get(other)?.customer == caller.id
  if is_own or caller.role != customer_role { return proof_only(true) }
  before = outcome(() => restore(state, caller, id))
  if row is some(new) { state.restores.put(other, new) } else { state.restores.remove(other) }
  after = outcome(() => restore(state, caller, id))
  proof_only(identical(before, after))
}
