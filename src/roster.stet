// Who is in the lab. Nobody joins by themselves. An admin invites someone and hands them a code,
// with which they choose their own password.
import error
import json { Json }
import server/account
import server/auth
import server/db { Tx }
import server/http { Anyone, NoLimit, Request, Response }
import server/members
import server/members_sql
import server/password_reset
import server/verbs { Verbs }
import ./access { Admin, Role }
import ./codes
import ./database { accounts }

pub fn add_routes(edit router: http.Router<Text>) {
  router.read("GET /members", list_members)
  router.change("PATCH /members/:id", change_member, key: :ignored)
  router.change("POST /members", invite, key: :ignored)
  router.change("POST /members/:id/code", invite_again, key: :ignored)
  router.with(members.slow, group => group.write("POST /join", join))
}

data Member is Json { id: Text, name: Text, role: Role, disabled: Bool, invited: Bool }
data Roster is Json { items: List<Member> }

fn list_members(_: Admin) -> Roster {
  Roster {
    items: members_sql.list().items.map(member => Member {
      id: member.id,
      name: member.name,
      role: Role.all[member.role],
      disabled: member.disabled,
      invited: member.invited,
    }),
  }
}

data Changes is Json { role: Role? = none, disabled: Bool? = none }

// Someone who leaves is disabled and not removed, so that their runs keep their name.
fn change_member(admin: Admin, edit tx: Tx, id: Str, changes: Changes) {
  error.check(changes != Changes {}, "give a role or disabled")
  permission = admin.permission_over(id)
  if changes.disabled == true { members.disable(edit tx, id, permission, accounts) }
  if changes.disabled == false { members.enable(edit tx, id, permission, accounts) }
  if changes.role is some(role) {
    members.set_role(edit tx, id, Int(role), permission, accounts)
  }

  // An admin could come back with a code that they kept. Signing its member out ends the code.
  if changes.disabled == true or changes.role is some(:member | :reviewer) {
    for waiting in codes.unused_from(edit tx, id) {
      members.end_sessions(edit tx, waiting, permission, accounts)
    }
  }
}

data Invitee is Json { name: Text, role: Role = :member }

fn invite(admin: Admin, edit tx: Tx, invitee: Invitee) -> Response {
  permission = admin.permission_to_invite()
  code = auth.new_token()
  member = password_reset.invite_by_hand(edit tx, invitee.name, code, permission, accounts)
  codes.note_invitation(edit tx, member.id, admin)
  members.set_role(edit tx, member.id, Int(invitee.role), permission, accounts)
  http.json(201, json.object().put("id", member.id).finish()).with_token("code", code)
}

// For a lost code or a forgotten password. The member's old password and sessions end.
fn invite_again(admin: Admin, edit tx: Tx, id: Str) -> Response {
  permission = admin.permission_over(id)
  member = error.found(tx.find<members_sql.MemberName>(members_sql.member_names(), id))
  members.set_password(edit tx, id, members.no_password(), permission, accounts)
  code = auth.new_token()
  _ = password_reset.invite_by_hand(edit tx, member.name, code, permission, accounts)
  codes.note_replacement(edit tx, id, admin)
  http.json_with_token(201, "code", code)
}

data Joining is Json { code: Text, password: account.Password }

fn join(_: Anyone<NoLimit>, request: Request, joining: Joining) -> Response {
  password_reset.finish(request, joining.code, joining.password, accounts, (tx, member) => {
    codes.note_use(edit tx, member.id)
    http.empty(204)
  })
}
