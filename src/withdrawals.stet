// An auditor withdraws a certificate or a floor. It stays on record, with who withdrew it and why.
import error
import sql { Row }
import server/db { Tx }
import server/row
import ./access { Auditor }
import ./fields { Reason }

// Returns the row as it then is. `noun` is what a refusal calls it.
pub fn withdraw<R: Row + Owned, T: sql.Named>(
  auditor: Auditor,
  edit tx: Tx,
  rows: sql.Writable<T, sql.Everyone>,
  id: Int,
  reason: Reason,
  noun: Literal,
) -> R {
  if error.found(tx.one<Bool>("select withdrawn_at is not null from {rows} where id = {id}")) {
    fail error.conflict("That {noun} is already withdrawn.", code: "already_withdrawn")
  }

  row.required(tx.execute_one<R>("""
    update {rows}
    set withdrawn_by = {auditor.account}, withdrawn_at = now(), withdrawal_reason = {reason}
    where id = {id} returning *
    """))
}
