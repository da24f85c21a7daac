// Who is calling, and which rows they may reach. A statement takes each table from one of these
// functions, and the library adds the owner's condition, so a handler can't forget it.

import error
import json { Json }
import sql
import server/db { Tx }
import server/http { MaybeStaff, SignedIn, Staff }
import server/members
import server/row
import server/tables
import server/verbs
import ./database { accounts }
import ./names { DatasetName, Reason }
import ./passwords { ConfirmedPassword }
import ./run_row { RunRow }

// ## Callers

// In order of rank, since the library knows a role by its number. Each includes those before it.
pub type Role = member | reviewer | admin
pub Role is Json

// main sets the library's staff role to `reviewer`.
pub type Reviewer = Staff<Text>

pub check Admin { staff: Staff<Text> }

pub Admin is verbs.Caller<Text> {
  checks = ["admin"]
  role = Int(Role.admin)
  fn admit(take by: Staff<Text>, _given: (), edit _tx: verbs.NoDatabase) -> Admin {
    Admin { staff: by }
  }
}

pub fn Admin.id(self) -> Str { @staff.id }
pub fn Admin.caller(self) -> SignedIn<Text> { http.caller_of_staff(@staff) }

// It covers someone who was invited as an admin. An invitation can't touch the caller's own
// account, or any other that has a password.
pub fn Admin.permission_to_invite(self, _: ConfirmedPassword) -> members.Permission {
  members.allowed_by_app()
}

// It covers other admins, since they can leave the lab too. It doesn't cover the caller, whose role
// the library checks again in the transaction, so the lab can't lose its last admin.
pub fn Admin.permission_over(self, member_id: Str, _: ConfirmedPassword) -> members.Permission {
  if member_id == @staff.id {
    fail error.forbidden("only another admin can change your account")
  }

  members.allowed_by_app()
}

// It's for a sign-in, which has no session yet, so the library won't take `as_self`. main.stet
// claims that the password has been accepted by then.
pub fn sign_out_everywhere(edit tx: Tx, member: members.Member) {
  members.end_sessions(edit tx, member.id, members.allowed_by_app(), accounts)
}

// ## Codes

pub type MemberCodes {}
MemberCodes is tables.Shared { name = "member_code" }

// These belong to the whole lab, and no route shows them.
pub fn member_codes() -> sql.Writable<MemberCodes, sql.Everyone> { MemberCodes.rows() }

// ## Runs

pub type Runs {}

Runs is tables.OfMember {
  name = "run"
  member_column = "member_id"
}

// These include the runs that have been withdrawn.
fn all_runs(reviewer: Reviewer) -> sql.Rows<Runs> { Runs.whole().for_staff(reviewer).read_only() }

// The runs that count in a comparison, an export or a new dataset. With `not exists`, Postgres
// would sort every run for each page of a comparison, and not follow the index.
pub fn unwithdrawn_runs(reviewer: Reviewer) -> sql.Rows<Runs> {
  all_runs(reviewer).where("""
    not id <@ (
      select coalesce(range_agg(int8range(withdrawal.run_id, withdrawal.run_id + 1)), int8multirange())
      from {withdrawals()})
    """)
}

// Reviewers see everyone's runs, and a member only their own.
pub fn visible_runs(user: MaybeStaff<Text>) -> sql.Rows<Runs> {
  if user.staff is some(reviewer) { return all_runs(reviewer) }
  Runs.readable(user.caller.owner())
}

// Returns the new run's id. This is the only write to the table, and main.stet claims that it's
// only given a sound run, so no read has to filter out the others. A proof can't see into SQL, so
// keep any logic out of this.
pub fn insert_run(edit tx: Tx, member: SignedIn<Text>, run: RunRow) -> Int {
  row.required(tx.execute_one<Int>("""
    insert into {Runs.writable(member.owner())} (
      device, block_size, alignment, bytes_per_second,
      list_count, segment_count, total_bytes, lists)
    values (
      {run.device}, {run.block_size}, {run.alignment}, {run.bytes_per_second},
      {run.list_count}, {run.segment_count}, {run.total_bytes}, {run.lists})
    returning id
    """))
}

// ## Withdrawals

pub type Withdrawals {}
Withdrawals is tables.Shared { name = "withdrawal" }

// Whoever may see a run may see its withdrawal, so join these to runs that the caller may see.
pub fn withdrawals() -> sql.Rows<Withdrawals> { Withdrawals.rows().read_only() }

// A session may have been left on a shared host, so by itself it only reaches its member's runs.
pub fn withdrawable_runs(user: MaybeStaff<Text>, password: ConfirmedPassword?) -> sql.Rows<Runs> {
  if password is none { Runs.readable(user.caller.owner()) } else { visible_runs(user) }
}

// This is the only write to the table. Returns false if there's no such run that they may withdraw,
// or it has been withdrawn before.
pub fn insert_withdrawal(
  edit tx: Tx,
  user: MaybeStaff<Text>,
  password: ConfirmedPassword?,
  run_id: Int,
  reason: Reason,
) -> Bool {
  claim if password is none { all_runs never called }

  added = tx.execute_and_count("""
    insert into {Withdrawals.rows()} (run_id, withdrawn_by, reason)
    select id, {user.caller.id}, {reason} from {withdrawable_runs(user, password)} where id = {run_id}
    on conflict (run_id) do nothing
    """)
  added == 1
}

// ## Datasets

pub type Datasets {}
Datasets is tables.Shared { name = "dataset" }

pub fn all_datasets(_: Reviewer) -> sql.Rows<Datasets> { Datasets.rows().read_only() }

// Fails with 404 if there's no such dataset. It never changes, so it keeps a run that has been
// withdrawn since. The union gives Postgres an unpacked copy of the ids, which it would otherwise
// read from storage again for each run.
pub fn dataset_runs(reviewer: Reviewer, name: DatasetName) -> sql.Rows<Runs> {
  datasets = all_datasets(reviewer)
  id = error.found(db.one<Int>("select id from {datasets} where name = {name}"))
  all_runs(reviewer).where("""
    id <@ (select dataset.run_ids + int8multirange() from {datasets} where dataset.id = {id})
    """)
}

pub data DatasetRow {
  name: DatasetName,
  made_at: Moment,
  run_count: Int,
  run_ids: Text,
  description: Text,
}

// This is the only write to the table. Returns false if the name is in use.
pub fn insert_dataset(edit tx: Tx, maker: Reviewer, dataset: DatasetRow) -> Bool {
  added = tx.execute_and_count("""
    insert into {Datasets.rows()} (name, made_by, made_at, run_count, run_ids, description)
    values (
      {dataset.name}, {maker.id}, {dataset.made_at}, {dataset.run_count},
      {dataset.run_ids}::text::int8multirange, {dataset.description})
    on conflict (name) do nothing
    """)
  added == 1
}
