// Signing in and out. Each sign-in is a session of its own, so a member has one on each lab host.
import json { Json }
import server/account
import server/db { Tx }
import server/http { Anyone, NoLimit, Request, Response, SignedIn }
import server/members
import server/members_sql
import server/rules
import server/verbs { Verbs }
import ./access
import ./database { accounts }

pub fn add_routes(edit router: http.Router<Text>) {
  router.with(members.slow, group => {
    group.write("POST /sessions", sign_in)
    group.write("POST /password", change_password)
  })

  router.read("GET /sessions", list_sessions)
  router.write("DELETE /sessions/current", sign_out)
  router.change_after("DELETE /sessions/others", find_other_sessions, end_sessions, key: :ignored)
}

data Login is Json { name: Text, password: account.Password, sign_out_others: Bool = false }

// The library slows down wrong passwords, and adds the session's token to the reply. It counts them
// apart from those that are sent with a session. It also starts the new session after the others
// have ended, so none of them can end it.
fn sign_in(_: Anyone<NoLimit>, request: Request, login: Login) -> Response {
  members.log_in(request, members.Login(login.name, login.password), accounts, (tx, member) => {
    if login.sign_out_others { access.sign_out_everywhere(edit tx, member) }
    http.json(201, "\{}")
  })
}

fn sign_out(member: SignedIn<Text>, request: Request) -> Response {
  members.log_out(request, member, accounts)
}

data Session is Json { started_at: Moment, last_used_at: Moment, is_current: Bool }
data Sessions is Json { items: List<Session> }

fn list_sessions(member: SignedIn<Text>, request: Request) -> Sessions {
  live = members_sql.list_sessions(request, rules.caller(member), accounts)
  Sessions {
    items: live.map(each => Session {
      started_at: each.started_at,
      last_used_at: each.last_used_at,
      is_current: each.is_current,
    }),
  }
}

fn find_other_sessions(
  member: SignedIn<Text>,
  take _key: http.CallKey,
  request: Request,
) -> List<Text> {
  live = members_sql.list_sessions(request, rules.caller(member), accounts)
  live.filter(each => not each.is_current).map(each => each.id)
}

// The library checks in this transaction that the caller's own session is still live. So if two
// hosts sign each other out at once, one of them stays signed in.
fn end_sessions(member: SignedIn<Text>, edit tx: Tx, ids: List<Text>) {
  for id in ids { members.end_session(edit tx, member.id, id, accounts) }
}

data NewPassword is Json { old_password: account.Password, new_password: account.Password }

// This ends all of the member's sessions, and the reply has the token of a new one.
fn change_password(member: SignedIn<Text>, request: Request, given: NewPassword) -> Response {
  members.new_password(
    request,
    member,
    given.old_password,
    given.new_password,
    accounts,
    (_, _) => { http.json(201, "\{}") },
  )
}
