// Reading accepted runs.
import csv { Csv }
import error
import json { Json }
import sql { Row }
import u128 { U128 }
import server/db { Page }
import server/http { MaybeStaff, Response }
import server/members_sql
import server/owned
import server/verbs { Verbs }
import ./access { Runs }
import ./verdict { BlockSize, Device }

pub fn add_routes(edit router: http.Router<Text>) {
  router.read("GET /runs", list_runs)
  router.read("GET /runs/:id", show_run)
  router.read("GET /runs/:id/lists", show_lists)
}

// Reads a list's `after` and `limit` from the query string.
pub type Paging = owned.Wanted<100>

// As in ?device=sda&device=sdb&block_size=4096. With no device, it picks them all.
pub data Filter is http.Query { device: List<Device> = [], block_size: BlockSize? = none }

pub fn Filter.applied_to(self, take runs: sql.Rows<Runs>) -> sql.Rows<Runs> {
  var picked = runs
  if not @device.is_empty() { picked = picked.where("device = any({@device})") }
  if @block_size is some(block_size) { picked = picked.where("block_size = {block_size}") }
  picked
}

// A run without its lists, which can be large. `member` is the name of whoever recorded it.
pub data Summary is Json, Csv, Row {
  id: Int,
  member: Text,
  recorded_at: Moment,
  device: Text,
  block_size: Int,
  alignment: Int,
  bytes_per_second: Int,
  list_count: Int,
  segment_count: Int,
  total_bytes: U128,
}

pub fn summaries(runs: sql.Rows<Runs>) -> sql.Rows<Summary> {
  """
    select run.id, author.name as member, recorded_at, device, block_size, alignment,
      bytes_per_second, list_count, segment_count, total_bytes
    from {runs} join {members_sql.member_names()} author on author.id = run.member_id
    """
}

fn list_runs(user: MaybeStaff<Text>, filter: Filter, paging: Paging) -> Page<Summary> {
  runs = filter.applied_to(access.visible_runs(user))
  db.page<Summary>(summaries(runs), "id desc", paging.page())
}

// A run that the caller may not see gets 404, as if it didn't exist.
fn show_run(user: MaybeStaff<Text>, id: Int) -> Summary {
  error.found(db.find<Summary>(summaries(access.visible_runs(user)), id))
}

fn show_lists(user: MaybeStaff<Text>, id: Int) -> Response {
  lists = db.one<Text>("select lists from {access.visible_runs(user)} where id = {id}")
  http.json(200, error.found(lists))
}
