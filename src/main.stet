// A service on Postgres where a storage lab records benchmark runs, and only those whose iovec
// arrays are sound are accepted. NOTES.md lists the rules that must always hold.

import cores
import settings
import system
import server/account
import server/config
import server/db { Db }
import server/http
import server/members
import server/members_sql
import server/password_reset
import server/session { Sessions }
import server/session_sql
import server/verbs { Verbs }
import ./access { Admin, Role }
import ./codes
import ./database { accounts }
import ./datasets
import ./recording
import ./results
import ./review
import ./roster
import ./sessions
import ./verdict { Run }
import ./withdrawing

// The run that's judged is the one that was read from this request.
claim before verdict.judge(judged) inside http.run_route {
  any http.has_read<Run>(_, _, sent) returned _ { judged == sent }
}

// A row is only saved for a sound run that was read from this request, and holds exactly that run.
claim before access.insert_run(_, _, row) inside http.run_route {
  any http.has_read<Run>(_, _, sent) returned _ { verdict.is_sound(sent) and row.holds(sent) }
}

// A session alone never changes who is in the lab. The library asks for a permission to invite
// anyone, or to change their role, password or access, and a request only gets one once its
// caller's password has been confirmed. package.stet rules out the library's other ways.
claim before Admin.permission_to_invite inside http.run_route {
  members.confirm_password returned _
}

claim before Admin.permission_over inside http.run_route { members.confirm_password returned _ }

claim never uses members.allowed_by_app except [
  Admin.permission_to_invite,
  Admin.permission_over,
  access.sign_out_everywhere,
]

// That last one needs no session, and is only used in a sign-in whose password has been accepted.
claim before access.sign_out_everywhere inside members.log_in { account.authenticate returned _ }

// It may only end sessions, though its permission would allow more. So every other change that
// takes a permission needs the confirmed password itself. These are all that package.stet allows.
claim before password_reset.invite_by_hand inside http.run_route {
  members.confirm_password returned _
}

claim before members.set_password inside http.run_route { members.confirm_password returned _ }
claim before members.set_role inside http.run_route { members.confirm_password returned _ }
claim before members.disable inside http.run_route { members.confirm_password returned _ }
claim before members.enable inside http.run_route { members.confirm_password returned _ }

// Without the caller's password, a withdrawal never reaches past their own runs.
claim before access.insert_withdrawal(_, _, password, _, _) inside http.run_route {
  password is none or members.confirm_password returned _
}

// Nothing else writes to the database, apart from the library, for its members and sessions. The
// functions in `codes` can't write a run, since `access` only lets other modules read them.
claim never uses Db.write except [
  access.insert_run,
  access.insert_withdrawal,
  access.insert_dataset,
  codes.note_invitation,
  codes.note_replacement,
  codes.note_use,
]

fn add_routes(edit router: http.Router<Text>) {
  // Only one route, which records a run, is skipped for a repeated idempotency key. Elsewhere, a
  // stored reply could say that a host or a member had lost their access, and leave them with it.
  claim before Verbs.change_after(key: key) { key is :ignored }
  claim before Verbs.change(key: key) { key is not :required }
  claim Verbs.change(key: :optional).calls.size <= 1

  sessions.add_routes(edit router)
  roster.add_routes(edit router)
  recording.add_routes(edit router)
  results.add_routes(edit router)
  withdrawing.add_routes(edit router)
  review.add_routes(edit router)
  datasets.add_routes(edit router)
  router.health("/healthz", () => true)
}

// HOSTS lists the names that the server answers to, and DATABASE_URL names the database.
fn main() {
  system.private_file_modes()  // so that this machine's other users can't read what it saves
  host = settings.host("HOST") else "127.0.0.1"
  port = settings.port("PORT") else 8080
  http_config = http.Config { max_body: 65_536, staff_role: Int(Role.reviewer) }
  session.bearer_only()
  account.reserve_hash_memory()

  // Check the settings first, since a migration can't be undone.
  http_config.validate(host)

  // Transactions behave as if they ran one at a time, across all copies of the server.
  var opened = db.open_from_settings(db.all_serializable())
  opened.migrate<database.Migrations>()

  with Db = opened {
    members.add_admin_from_env("ADMIN_NAME", "ADMIN_PASSWORD", accounts, Int(Role.admin))
  }

  cores.each(config.core_count(port), _ => {
    with Db = opened, Sessions = session_sql.in_db() {
      http.serve(
        host,
        port,
        http_config,
        request => members_sql.identify_caller(request, accounts),
        http.json_errors,
        add_routes,
      )
    }
  })
}
