// Withdrawing a run that was mistyped. It stays on show, but is left out of the lab's figures.
import error
import json { Json }
import server/account
import server/db
import server/http { MaybeStaff, Request, Response }
import server/members
import server/verbs { Verbs }
import ./access
import ./names { Reason }
import ./passwords
import ./results { Entry }

pub fn add_routes(edit router: http.Router<Text>) {
  router.with(members.slow, group => group.write("POST /runs/:id/withdrawal", withdraw))
}

data NewWithdrawal is Json { reason: Reason, password: account.Password? = none }

// The id is read last, so that a malformed body or a wrong password is refused whatever it is.
fn withdraw(
  user: MaybeStaff<Text>,
  request: Request,
  id: http.Later<Int>,
  new: NewWithdrawal,
) -> Response {
  password = new.password.map(given => passwords.confirm(request, user.caller, given))
  run_id = id.read() catch _ { fail error.not_found() }
  db.transaction(tx => {
    is_first = access.insert_withdrawal(edit tx, user, password, run_id, new.reason)
    run = error.found(tx.find<Entry>(results.entries(access.visible_runs(user)), run_id))
    if is_first { return http.json(200, json.encode(run.shown())) }

    if tx.one<Int>("select id from {access.withdrawable_runs(user, password)} where id = {run_id}")
        is none {
      fail error.forbidden("withdrawing another's run needs your password", code: "password_needed")
    }

    fail error.conflict("that run has already been withdrawn", code: "already_withdrawn")
  })
}
