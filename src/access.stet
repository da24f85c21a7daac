// Who is calling, and which rows they may reach. A statement takes each table from one of these
// functions, and the library adds the owner's condition, so a handler can't forget it.

import error
import json { Json }
import sql
import server/db { Tx }
import server/http { MaybeStaff, SignedIn, Staff }
import server/members
import server/row
import server/tables
import server/verbs
import ./verdict { AcceptedRun }

// ## Callers

// In order of rank, since the library knows a role by its number. Each includes those before it.
pub type Role = member | reviewer | admin
pub Role is Json

// main sets the library's staff role to `reviewer`.
pub type Reviewer = Staff<Text>

pub check Admin { staff: Staff<Text> }

pub Admin is verbs.Caller<Text> {
  checks = ["admin"]
  role = Int(Role.admin)
  fn admit(take by: Staff<Text>, _given: (), edit _tx: verbs.NoDatabase) -> Admin {
    Admin { staff: by }
  }
}

pub fn Admin.permission_to_invite(self) -> members.Permission { members.as_staff(@staff) }

// It covers other admins, since they can leave the lab too. It doesn't cover the caller, whose role
// the library checks again in the transaction, so the lab can't lose its last admin.
pub fn Admin.permission_over(self, member_id: Str) -> members.Permission {
  if member_id == @staff.id {
    fail error.forbidden("only another admin can change your account")
  }

  members.allowed_by_app()
}

// ## Runs

pub type Runs {}

Runs is tables.OfMember {
  name = "run"
  member_column = "member_id"
}

pub fn all_runs(reviewer: Reviewer) -> sql.Rows<Runs> {
  Runs.whole().for_staff(reviewer).read_only()
}

// Reviewers see everyone's runs, and a member only their own.
pub fn visible_runs(user: MaybeStaff<Text>) -> sql.Rows<Runs> {
  if user.staff is some(reviewer) { return all_runs(reviewer) }
  Runs.readable(user.caller.owner())
}

// Returns the new run's id. This is the only write to the table, and no other module can get
// writable rows. So a run that wasn't accepted can't be saved, and no read has to filter it out.
pub fn save_run(edit tx: Tx, member: SignedIn<Text>, accepted: AcceptedRun) -> Int {
  run = accepted.run
  row.required(tx.execute_one<Int>("""
    insert into {Runs.writable(member.owner())} (
      device, block_size, alignment, bytes_per_second,
      list_count, segment_count, total_bytes, lists)
    values (
      {run.device}, {run.block_size}, {run.alignment}, {run.bytes_per_second},
      {run.lists.size}, {run.lists.sum(list => list.size)}, {accepted.total_bytes()},
      {json.encode(run.lists)})
    returning id
    """))
}
