// Reading saved runs, including those that have been withdrawn.
import csv { Csv }
import error
import format { Flat }
import json { Json }
import sql { Row }
import u128 { U128 }
import server/db { Page }
import server/http { MaybeStaff, Request, Response }
import server/members_sql
import server/verbs { Verbs }
import ./access { Runs }
import ./queries { SentFilter, SentPaging }

pub fn add_routes(edit router: http.Router<Text>) {
  router.read("GET /runs", list_runs)
  router.read("GET /runs/:id", show_run)
  router.read("GET /runs/:id/lists", show_lists)
}

// A run without its lists, which can be large. `member` is the name of whoever recorded it.
pub data Summary is Json, Csv, Row {
  id: Int,
  member: Text,
  recorded_at: Moment,
  device: Text,
  block_size: Int,
  alignment: Int,
  bytes_per_second: Int,
  list_count: Int,
  segment_count: Int,
  total_bytes: U128,
}

pub fn summaries(runs: sql.Rows<Runs>) -> sql.Rows<Summary> {
  """
    select run.id, author.name as member, recorded_at, device, block_size, alignment,
      bytes_per_second, list_count, segment_count, total_bytes
    from {runs} join {members_sql.member_names()} author on author.id = run.member_id
    """
}

// A run and its withdrawal, whose columns are all null if it has none.
pub data Entry is Row {
  summary: Summary,
  withdrawn_by: Text?,
  withdrawn_at: Moment?,
  reason: Text?,
}

pub fn entries(runs: sql.Rows<Runs>) -> sql.Rows<Entry> {
  """
    select run.*, withdrawer.name as withdrawn_by, withdrawn_at, reason
    from {summaries(runs)} run
      left join {access.withdrawals()} on withdrawal.run_id = run.id
      left join {members_sql.member_names()} withdrawer on withdrawer.id = withdrawal.withdrawn_by
    """
}

// `by` is a member's name.
pub data Withdrawal is Json { by: Text, at: Moment, reason: Text }
pub data ShownRun is Json { summary: Flat<Summary>, withdrawal: Withdrawal? }

pub fn Entry.shown(self) -> ShownRun {
  ShownRun { summary: Flat(@summary), withdrawal: @withdrawal() }
}

fn Entry.withdrawal(self) -> Withdrawal? {
  Withdrawal { by: try @withdrawn_by, at: try @withdrawn_at, reason: try @reason }
}

fn list_runs(
  user: MaybeStaff<Text>,
  request: Request,
  sent_filter: SentFilter,
  sent_paging: SentPaging,
) -> Page<ShownRun> {
  (filter, wanted) = queries.read_filter_and_page(request, sent_filter, sent_paging)
  runs = filter.applied_to(access.visible_runs(user))
  page = db.page<Entry>(entries(runs), "id desc", wanted)
  Page { items: page.items.map(entry => entry.shown()), next: page.next }
}

// A run that the caller may not see gets 404, as if it didn't exist.
fn show_run(user: MaybeStaff<Text>, id: Int) -> ShownRun {
  error.found(db.find<Entry>(entries(access.visible_runs(user)), id)).shown()
}

fn show_lists(user: MaybeStaff<Text>, id: Int) -> Response {
  lists = db.one<Text>("select lists from {access.visible_runs(user)} where id = {id}")
  http.json(200, error.found(lists))
}
