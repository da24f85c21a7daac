// The tables, and the settings for the members and sessions that the library keeps in them.
import server/db
import server/idempotency_sql
import server/members
import server/members_sql
import server/session_sql

// Hosts are shared, so a session that's left behind on one ends soon by itself.
pub const accounts = members_sql.Accounts {
  options: members.Options { idle_timeout: 12h, lifetime: 168h, max_sessions_per_member: 200 },
}

pub type Migrations {}

// At startup the server runs any of these that it hasn't run before. To change a table, add a step
// at the end, and never edit one that has run.
pub Migrations is db.Schema {
  steps = [
    // Another app has another id, so neither starts on the other's database.
    db.app_id("4b054028d70b49a8"),
    idempotency_sql.create_table,
    members_sql.create_table,
    session_sql.create_table,
  ]
}
