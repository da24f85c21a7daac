// Withdrawing a run that was mistyped. It stays on show, but is left out of the lab's figures.
import error
import json { Json }
import sql
import server/account
import server/db { Tx }
import server/http { MaybeStaff, Request, Response }
import server/members
import server/row
import server/verbs { Verbs }
import ./access { Runs }
import ./names { Reason }
import ./passwords { ConfirmedPassword }
import ./results { RunWithWithdrawalRow }

pub fn add_routes(edit router: http.Router<Text>) {
  router.with(members.slow, group => group.write("POST /runs/:id/withdrawal", withdraw))
}

data NewWithdrawal is Json { reason: Reason, password: account.Password? = none }

// The id is read last, so that a malformed body or a wrong password is refused whatever it is.
fn withdraw(
  user: MaybeStaff<Text>,
  request: Request,
  id: http.Later<Int>,
  new: NewWithdrawal,
) -> Response {
  password = new.password.map(given => passwords.confirm(request, user.caller, given))
  run_id = id.read() catch _ { fail error.not_found() }
  db.transaction(tx => {
    // The insert is the check. It only picks from the runs that the caller may withdraw, and the
    // table's key lets one withdrawal through. Looking first would add a statement to each success.
    was_withdrawn = access.insert_withdrawal(edit tx, user, password, run_id, new.reason)
    if not was_withdrawn { fail refusal(edit tx, user, password, run_id) }

    run = row.required(
      tx.find<RunWithWithdrawalRow>(results.with_withdrawals(access.visible_runs(user)), run_id)
    )
    http.json(200, json.encode(run.for_json()))
  })
}

// Says why the insert withdrew nothing.
fn refusal(
  edit tx: Tx,
  user: MaybeStaff<Text>,
  password: ConfirmedPassword?,
  run_id: Int,
) -> error.Error {
  if not has_run(edit tx, access.visible_runs(user), run_id) {
    error.not_found()
  } else if not has_run(edit tx, access.withdrawable_runs(user, password), run_id) {
    error.forbidden("withdrawing another's run needs your password", code: "password_needed")
  } else {
    error.conflict("that run has already been withdrawn", code: "already_withdrawn")
  }
}

fn has_run(edit tx: Tx, runs: sql.Rows<Runs>, id: Int) -> Bool {
  tx.one<Int>("select id from {runs} where id = {id}") is not none
}
