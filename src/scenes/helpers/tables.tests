// Reading and writing the scene's database behind the server's back.
import json
import sql
import server/db { Db }
import server/test_db

// Sends a statement straight to the scene's database, as another program could.
pub fn execute(statement: Sql) {
  with db.Pool = db.new_pool(), Db = test_db.of_scene() {
    _ = db.execute(db.unchecked<sql.Statement>(statement))
  }
}

pub fn count_saved_runs() -> Int { test_db.rows("select id from run").size }

// A run of root's that skips the server's checks. By default it has the next id, and the time now.
pub data RawRun is json.Json {
  id: Int? = none,
  recorded_at: Text? = none,
  device: Text = "sda",
  block_size: Int = 512,
  total_bytes: Int = 0,
}

pub fn insert_runs(runs: List<RawRun>) {
  execute("""
    insert into run (
      id, member_id, recorded_at, device, block_size, alignment, bytes_per_second,
      list_count, segment_count, total_bytes, lists)
    select coalesce(id, nextval('run_id_seq')), (select id from st_member where name = 'root'),
      coalesce(recorded_at, now()), device, block_size, 1, 1, 1, 1, total_bytes, '[]'
    from json_to_recordset({json.encode(runs)}::text::json)
      as raw (id bigint, recorded_at timestamptz, device text, block_size bigint, total_bytes bigint)
    """)
}

// An export sends these in several batches.
pub fn insert_many_runs() { insert_runs(List.filled(4000, RawRun {})) }

// A scene's connection holds 64 KB, so a download of 300 rows with this name stalls if it's unread.
pub const widest_device: Text = "𐐀".repeat(200)

pub fn insert_wide_runs() {
  insert_runs(List.filled(300, RawRun { device: widest_device }))
}
