// Confirming a caller's password. A session may have been left on a shared host, so by itself it
// isn't enough to change who is in the lab, or to withdraw another member's run.
import server/account
import server/http { Request, SignedIn }
import server/members
import server/members_sql
import server/rules
import ./database { accounts }

// The caller has given their own password in this request. Only `confirm` makes one.
pub check ConfirmedPassword {}

// Fails with 403 if it's wrong. Its route has to be under `members.slow`. The library counts wrong
// guesses together with those on POST /password.
pub fn confirm(
  request: Request,
  caller: SignedIn<Text>,
  password: account.Password,
) -> ConfirmedPassword {
  members.confirm_password(request, caller, password, accounts) catch e {
    // If the session has just ended, even the right password is refused. This then fails with 401.
    _ = members_sql.list_sessions(request, rules.caller(caller), accounts)
    fail e
  }

  ConfirmedPassword {}
}
