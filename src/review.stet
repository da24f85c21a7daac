// Comparing and exporting the lab's runs that haven't been withdrawn, or a dataset's.
import csv { Csv }
import error
import json { Json }
import sql { Row }
import server/db { Page, PageRequest }
import server/http { Request }
import server/sheets
import server/slots
import server/verbs { Verbs }
import ./access { Reviewer, Runs }
import ./names { DatasetName }
import ./queries { SentFilter, SentPaging }
import ./results { RecordedRun }

pub fn add_routes(edit router: http.Router<Text>) {
  router.read("GET /comparison", compare)
  router.read("GET /datasets/:name/comparison", compare_dataset)

  // At a low priority, a burst of one reviewer's requests would get another's refused.
  whole_table = http.Options { time_limit: 30m }
  router.with(whole_table, group => {
    group.stream("GET /runs.csv", export_runs)
    group.stream("GET /datasets/:name/runs.csv", export_dataset)
    group.stream("GET /datasets/:name/comparison.csv", export_comparison)
  })
}

// One device's throughput, in bytes per second. Block sizes are kept apart, since throughput
// depends on them as much as on the device.
data Figures is Csv, Row {
  device: Text,
  block_size: Int,
  runs: Int,
  min: Int,
  median: Int,
  mean: Int,
  max: Int,
  stddev: Int?,  // A single run has none.
}

Figures is Json { writes_null = true }

// The median averages the two middle runs as numerics, since percentile_cont would use floats.
//
// stddev_samp keeps too few digits to be rounded exactly. So the variance is worked out from whole
// numbers, and cut to a multiple of 0.25. That doesn't change how its root rounds, since the square
// of each k + 0.5 is such a multiple. A root that's below k + 0.5 is then below it by over 1e-20,
// which the 25 places keep.
fn figures(runs: sql.Rows<Runs>) -> sql.Rows<Figures> {
  """
    select device, block_size, count(*) as runs,
      min(bytes_per_second) as min,
      round((percentile_disc(0.5) within group (order by bytes_per_second)::numeric
        + percentile_disc(0.5) within group (order by bytes_per_second desc)) / 2)::bigint as median,
      round(avg(bytes_per_second))::bigint as mean,
      max(bytes_per_second) as max,
      round(sqrt((0.25 * div(
        4 * (count(*) * sum(bytes_per_second::numeric * bytes_per_second)
          - sum(bytes_per_second) * sum(bytes_per_second)),
        nullif(count(*)::numeric * (count(*) - 1), 0)))::numeric(65, 25)))::bigint as stddev
    from {runs}
    group by device, block_size
    """
}

fn compare(
  reviewer: Reviewer,
  request: Request,
  sent_filter: SentFilter,
  sent_paging: SentPaging,
) -> Page<Figures> {
  (filter, wanted) = queries.read_filter_and_page(request, sent_filter, sent_paging)
  compare_runs(filter.applied_to(access.unwithdrawn_runs(reviewer)), wanted)
}

fn compare_dataset(
  reviewer: Reviewer,
  name: DatasetName,
  request: Request,
  sent_filter: SentFilter,
  sent_paging: SentPaging,
) -> Page<Figures> {
  (filter, wanted) = queries.read_filter_and_page(request, sent_filter, sent_paging)
  compare_runs(filter.applied_to(access.dataset_runs(reviewer, name)), wanted)
}

fn compare_runs(runs: sql.Rows<Runs>, wanted: PageRequest) -> Page<Figures> {
  db.page<Figures>(figures(runs), "device, block_size", wanted)
}

fn export_runs(
  reviewer: Reviewer,
  edit out: http.Stream,
  request: Request,
  sent_filter: SentFilter,
) {
  filter = queries.read_filter(request, sent_filter)
  runs = filter.applied_to(access.unwithdrawn_runs(reviewer))
  export(reviewer, edit out, "runs.csv", in_export_order(runs))
}

fn export_dataset(
  reviewer: Reviewer,
  edit out: http.Stream,
  name: DatasetName,
  request: Request,
  sent_filter: SentFilter,
) {
  filter = queries.read_filter(request, sent_filter)
  runs = filter.applied_to(access.dataset_runs(reviewer, name))
  export(reviewer, edit out, "runs.csv", in_export_order(runs))
}

fn in_export_order(runs: sql.Rows<Runs>) -> sql.Statement<RecordedRun> {
  "select * from {results.as_recorded(runs)} run order by device, block_size, id"
}

fn export_comparison(
  reviewer: Reviewer,
  edit out: http.Stream,
  name: DatasetName,
  request: Request,
  sent_filter: SentFilter,
) {
  filter = queries.read_filter(request, sent_filter)
  runs = filter.applied_to(access.dataset_runs(reviewer, name))
  rows: sql.Statement<Figures> = "select * from {figures(runs)} figures order by device, block_size"
  export(reviewer, edit out, "comparison.csv", rows)
}

// A download keeps a database connection for as long as its client takes. Exports only get a
// quarter of those, which is usually four, so one reviewer gets two.
const max_exports_per_reviewer = 2

// One more waits a moment, in case its client has just hung up on another.
fn export<R: Csv + Row>(
  reviewer: Reviewer,
  edit out: http.Stream,
  file_name: Str,
  rows: sql.Statement<R>,
) {
  slots.run_when_free("exports of {reviewer.id}", () => max_exports_per_reviewer, 1s, () => {
    send_sheet(edit out, file_name, rows)
  }) else fail error.new(429, "you have too many exports under way", code: "too_many_exports")
}

// The sheet is one for people, so that no device's or member's name can run as a formula. It's sent
// as it's read, so it can be any size, and if the read fails the response breaks off before its
// end. Reading by pages would free the connection, but Postgres takes quadratic time over them if
// several devices are picked.
fn send_sheet<R: Csv + Row>(edit out: http.Stream, file_name: Str, rows: sql.Statement<R>) {
  var sheet = csv.Writer.for_people(',')
  sheet.write_header<R>()

  out.send_with(http.bytes(200, sheets.content_type, []).as_attachment(file_name), to => {
    to.add("\u{feff}{sheet.take_text()}")  // Excel needs this mark to show letters outside ASCII.
    db.each_batch(rows, (batch: List<R>) => {
      for row in batch {
        sheet.write_record(row) catch e { panic("every field of an export fits a cell: {e}") }
      }

      to.add(sheet.take_text())
    })
  })
}
