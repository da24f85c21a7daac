// What reviewers do with everyone's accepted runs.
import json { Json }
import sql { Row }
import server/db { Page }
import server/http
import server/verbs { Verbs }
import ./access { Reviewer }
import ./results { Filter, Paging }

pub fn add_routes(edit router: http.Router<Text>) { router.read("GET /comparison", compare) }

// One device's throughput, in bytes per second. Block sizes are kept apart, since throughput
// depends on them as much as on the device.
data Figures is Json, Row {
  device: Text,
  block_size: Int,
  runs: Int,
  min: Int,
  median: Int,
  mean: Int,
  max: Int,
}

// The median averages the two middle runs as numerics, since percentile_cont would use floats.
fn compare(reviewer: Reviewer, filter: Filter, paging: Paging) -> Page<Figures> {
  figures: sql.Rows<Figures> = """
    select device, block_size, count(*) as runs,
      min(bytes_per_second) as min,
      round((percentile_disc(0.5) within group (order by bytes_per_second)::numeric
        + percentile_disc(0.5) within group (order by bytes_per_second desc)) / 2)::bigint as median,
      round(avg(bytes_per_second))::bigint as mean,
      max(bytes_per_second) as max
    from {filter.applied_to(access.all_runs(reviewer))}
    group by device, block_size
    """
  db.page<Figures>(figures, "device, block_size", paging.page())
}
