// Withdrawing a run that was mistyped. It stays on show, but no longer counts as accepted.
import error
import json { Json }
import server/db { Tx }
import server/http { MaybeStaff, Response }
import server/verbs { Verbs }
import ./access
import ./results { Entry }
import ./verdict { Reason }

pub fn add_routes(edit router: http.Router<Text>) {
  router.change("POST /runs/:id/withdrawal", withdraw, key: :ignored)
}

data NewWithdrawal is Json { reason: Reason }

// The id is read last, so that a malformed body gets 400 whatever it is.
fn withdraw(
  user: MaybeStaff<Text>,
  edit tx: Tx,
  id: http.Later<Int>,
  new: NewWithdrawal,
) -> Response {
  run_id = id.read() catch _ { fail error.not_found() }
  is_first = access.insert_withdrawal(edit tx, user, run_id, new.reason)
  run = error.found(tx.find<Entry>(results.entries(access.visible_runs(user)), run_id))
  if not is_first {
    fail error.conflict("that run has already been withdrawn", code: "already_withdrawn")
  }

  http.json(200, json.encode(run.shown()))
}
