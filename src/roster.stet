// Who is in the lab. Nobody joins by themselves. An admin invites someone and hands them a code,
// with which they choose their own password.
import error
import json { Json }
import server/account
import server/auth
import server/db { Tx }
import server/http { Anyone, NoLimit, Request, Response }
import server/members
import server/members_sql
import server/password_reset
import server/verbs { Verbs }
import ./access { Admin, Role }
import ./codes
import ./database { accounts }
import ./passwords

pub fn add_routes(edit router: http.Router<Text>) {
  router.read("GET /members", list_members)
  router.with(members.slow, group => {
    group.write("PATCH /members/:id", change_member)
    group.write("POST /members", invite)
    group.write("POST /members/:id/code", invite_again)
    group.write("POST /join", join)
  })
}

data Member is Json { id: Text, name: Text, role: Role, disabled: Bool, invited: Bool }
data Roster is Json { items: List<Member> }

fn list_members(_: Admin) -> Roster {
  Roster {
    items: members_sql.list().items.map(member => Member {
      id: member.id,
      name: member.name,
      role: Role.all[member.role],
      disabled: member.disabled,
      invited: member.invited,
    }),
  }
}

data Changes is Json {
  admin_password: account.Password,
  role: Role? = none,
  disabled: Bool? = none,
}

// Someone who leaves is disabled and not removed, so that their runs keep their name.
fn change_member(admin: Admin, request: Request, id: Str, changes: Changes) {
  password = passwords.confirm(request, admin.caller(), changes.admin_password)
  error.check(changes.role is not none or changes.disabled is not none, "give a role or disabled")
  permission = admin.permission_over(id, password)
  db.transaction(tx => {
    if changes.disabled == true { members.disable(edit tx, id, permission, accounts) }
    if changes.disabled == false { members.enable(edit tx, id, permission, accounts) }
    if changes.role is some(role) {
      members.set_role(edit tx, id, Int(role), permission, accounts)
    }

    // An admin could come back with a code that they kept. Signing its member out ends the code.
    if changes.disabled == true or changes.role is some(:member | :reviewer) {
      for waiting in codes.unused_from(edit tx, id) {
        members.end_sessions(edit tx, waiting, permission, accounts)
      }
    }
  })
}

data Invitee is Json { admin_password: account.Password, name: Text, role: Role = :member }

fn invite(admin: Admin, request: Request, invitee: Invitee) -> Response {
  password = passwords.confirm(request, admin.caller(), invitee.admin_password)
  permission = admin.permission_to_invite(password)
  db.transaction(tx => {
    code = auth.new_token()
    member = password_reset.invite_by_hand(edit tx, invitee.name, code, permission, accounts)
    codes.note_invitation(edit tx, member.id, admin)
    members.set_role(edit tx, member.id, Int(invitee.role), permission, accounts)
    http.json(201, json.object().put("id", member.id).finish()).with_token("code", code)
  })
}

data Confirmation is Json { admin_password: account.Password }

// For a lost code or a forgotten password. The member's old password and sessions end.
fn invite_again(admin: Admin, request: Request, id: Str, given: Confirmation) -> Response {
  password = passwords.confirm(request, admin.caller(), given.admin_password)
  permission = admin.permission_over(id, password)
  db.transaction(tx => {
    member = error.found(tx.find<members_sql.MemberName>(members_sql.member_names(), id))
    members.set_password(edit tx, id, members.no_password(), permission, accounts)
    code = auth.new_token()
    _ = password_reset.invite_by_hand(edit tx, member.name, code, permission, accounts)
    codes.note_replacement(edit tx, id, admin)
    http.json_with_token(201, "code", code)
  })
}

data Joining is Json { code: Text, password: account.Password }

fn join(_: Anyone<NoLimit>, request: Request, joining: Joining) -> Response {
  password_reset.finish(request, joining.code, joining.password, accounts, (tx, member) => {
    codes.note_use(edit tx, member.id)
    http.empty(204)
  })
}
