// Which runs a new dataset holds.
import error
import sql { Row }
import server/db { Tx }
import server/row
import ./access { Runs }

// `run_ids` is the text of an int8multirange. The highest id wouldn't do in its place, since a run
// that's being recorded may be committed after one with a higher id.
pub data Picked is Row { run_count: Int, run_ids: Text }

pub fn pick(edit tx: Tx, runs: sql.Rows<Runs>) -> Picked {
  picked = row.required(tx.one<Picked>("""
    select count(*) as run_count,
      coalesce(range_agg(int8range(id, id + 1)), int8multirange())::text as run_ids
    from {runs}
    """))
  if picked.run_count == 0 { fail error.new(422, "no run is left", code: "no_runs") }
  picked
}
