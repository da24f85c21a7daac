// Reading saved runs, including those that have been withdrawn.
import csv { Csv }
import error
import format { Flat }
import json { Json }
import sql { Row }
import u128 { U128 }
import server/db { Page }
import server/http { MaybeStaff, Request, Response }
import server/members_sql
import server/verbs { Verbs }
import ./access { Runs }
import ./queries { SentFilter, SentPaging }

pub fn add_routes(edit router: http.Router<Text>) {
  router.read("GET /runs", list_runs)
  router.read("GET /runs/:id", show_run)
  router.read("GET /runs/:id/lists", show_lists)
}

// A run as it was recorded, and as an export has it. That's without its lists, which can be large.
// `member` is the name of whoever recorded it.
pub data RecordedRun is Json, Csv, Row {
  id: Int,
  member: Text,
  recorded_at: Moment,
  device: Text,
  block_size: Int,
  alignment: Int,
  bytes_per_second: Int,
  list_count: Int,
  segment_count: Int,
  total_bytes: U128,
}

pub fn as_recorded(runs: sql.Rows<Runs>) -> sql.Rows<RecordedRun> {
  """
    select run.id, author.name as member, recorded_at, device, block_size, alignment,
      bytes_per_second, list_count, segment_count, total_bytes
    from {runs} join {members_sql.member_names()} author on author.id = run.member_id
    """
}

// A row can't have an optional record, so these columns are all null if the run isn't withdrawn.
pub data RunWithWithdrawalRow is Row {
  recorded: RecordedRun,
  withdrawn_by: Text?,
  withdrawn_at: Moment?,
  reason: Text?,
}

pub fn with_withdrawals(runs: sql.Rows<Runs>) -> sql.Rows<RunWithWithdrawalRow> {
  """
    select run.*, withdrawer.name as withdrawn_by, withdrawn_at, reason
    from {as_recorded(runs)} run
      left join {access.withdrawals()} on withdrawal.run_id = run.id
      left join {members_sql.member_names()} withdrawer on withdrawer.id = withdrawal.withdrawn_by
    """
}

// `by` is a member's name.
pub data Withdrawal is Json { by: Text, at: Moment, reason: Text }

// A run as /runs shows it.
pub data RunWithWithdrawalJson is Json { recorded: Flat<RecordedRun>, withdrawal: Withdrawal? }

pub fn RunWithWithdrawalRow.for_json(self) -> RunWithWithdrawalJson {
  RunWithWithdrawalJson { recorded: Flat(@recorded), withdrawal: @withdrawal() }
}

fn RunWithWithdrawalRow.withdrawal(self) -> Withdrawal? {
  Withdrawal { by: try @withdrawn_by, at: try @withdrawn_at, reason: try @reason }
}

fn list_runs(
  user: MaybeStaff<Text>,
  request: Request,
  sent_filter: SentFilter,
  sent_paging: SentPaging,
) -> Page<RunWithWithdrawalJson> {
  (filter, wanted) = queries.read_filter_and_page(request, sent_filter, sent_paging)
  runs = filter.applied_to(access.visible_runs(user))
  page = db.page<RunWithWithdrawalRow>(with_withdrawals(runs), "id desc", wanted)
  Page { items: page.items.map(run => run.for_json()), next: page.next }
}

// A run that the caller may not see gets 404, as if it didn't exist.
fn show_run(user: MaybeStaff<Text>, id: Int) -> RunWithWithdrawalJson {
  error.found(db.find<RunWithWithdrawalRow>(with_withdrawals(access.visible_runs(user)), id))
    .for_json()
}

fn show_lists(user: MaybeStaff<Text>, id: Int) -> Response {
  lists = db.one<Text>("select lists from {access.visible_runs(user)} where id = {id}")
  http.json(200, error.found(lists))
}
