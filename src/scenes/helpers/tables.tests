// Reading and writing the scene's database behind the server's back.
import sql
import server/db { Db }
import server/test_db

// Sends a statement straight to the scene's database, as another program could.
pub fn execute(statement: Sql) {
  with db.Pool = db.new_pool(), Db = test_db.of_scene() {
    _ = db.execute(db.unchecked<sql.Statement>(statement))
  }
}

pub fn count_saved_runs() -> Int { test_db.rows("select id from run").size }

pub const many_runs: Sql = """
  insert into run (
    member_id, device, block_size, alignment, bytes_per_second,
    list_count, segment_count, total_bytes, lists)
  select (select id from st_member), 'sda', 512, 1, 1, 1, 1, 0, '[]' from generate_series(1, 4000)
  """

// A scene's connection holds 64 KB, so an export of these stalls if it's left unread.
pub const wide_runs: Sql = """
  insert into run (
    member_id, device, block_size, alignment, bytes_per_second,
    list_count, segment_count, total_bytes, lists)
  select (select id from st_member), repeat(chr(66560), 200), 512, 1, 1, 1, 1, 0, '[]'
  from generate_series(1, 300)
  """
