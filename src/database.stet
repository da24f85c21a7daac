// The tables, and the settings for the members and sessions that the library keeps in them.
import server/db
import server/db_rules
import server/idempotency_sql
import server/jobs_sql
import server/members
import server/members_sql
import server/session_sql

// Hosts are shared, so a session that's left behind on one ends soon by itself.
pub const accounts = members_sql.Accounts {
  options: members.Options { idle_timeout: 12h, lifetime: 168h, max_sessions_per_member: 200 },
}

pub type Migrations {}

// At startup the server runs any of these that it hasn't run before. To change a table, add a step
// at the end, and never edit one that has run.
pub Migrations is db.Schema {
  steps = [
    // Another app has another id, so neither starts on the other's database.
    db.app_id("4b054028d70b49a8"),
    idempotency_sql.create_table,
    members_sql.create_table,
    session_sql.create_table,
    // It holds only accepted runs. `lists` is their JSON, which is only ever read whole.
    db.step(
      "create_run",
      """
        create table run (
          id bigserial primary key,
          member_id text not null references st_member,
          recorded_at timestamptz not null default now(),
          device text not null,
          block_size bigint not null check (block_size >= 1),
          alignment bigint not null check (alignment >= 1),
          bytes_per_second bigint not null check (bytes_per_second >= 0),
          list_count bigint not null,
          segment_count bigint not null,
          total_bytes numeric(39) not null,
          lists text not null);
        create index run_by_member on run (member_id, id);
        create index run_by_device on run (device, block_size, bytes_per_second)
        """,
    ),
    members_sql.create_reset_table,
    jobs_sql.create_calls_table,  // Invitations need this, though no job runs.

    // A row that was sound when it was saved stays so, whichever program is writing. No rule checks
    // a new row's lists again, since the largest run would then take ten seconds and not one.
    db_rules.on_update("run_is_never_changed", "run", "false").ignorable(),
    db_rules.on_delete("run_is_never_deleted", "run", "false").ignorable(),

    // A row for each member who has been given a code. Anyone who has a run must have joined.
    db.step(
      "create_member_code",
      """
        create table member_code (
          member_id text primary key references st_member,
          has_joined boolean not null);
        insert into member_code select distinct member_id, true from run
        """,
    ),
    db.step(
      "add_code_maker",
      """
        alter table member_code add column made_by text references st_member;
        create index member_code_by_maker on member_code (made_by)
        """,
    ),

    // A dataset is one row, so nothing can be added to it. `description` is the JSON that's sent.
    db.step(
      "create_dataset",
      """
        create table dataset (
          id bigserial primary key,
          name text not null unique,
          made_by text not null references st_member,
          made_at timestamptz not null,
          run_count bigint not null check (run_count >= 1),
          run_ids int8multirange not null,
          description text not null);
        create index dataset_by_time on dataset (made_at, id)
        """,
    ).ignorable(),
    db_rules.on_update("dataset_is_never_changed", "dataset", "false").ignorable(),
    db_rules.on_delete("dataset_is_never_deleted", "dataset", "false").ignorable(),

    // It's kept apart from its run, which never changes. An older build would count withdrawn runs,
    // and could fix them in a dataset for good, so it mustn't start.
    db.step(
      "create_withdrawal",
      """
        create table withdrawal (
          run_id bigint primary key references run,
          withdrawn_by text not null references st_member,
          withdrawn_at timestamptz not null default now(),
          reason text not null)
        """,
    ).block_rollback(),
    db_rules.on_update("withdrawal_is_never_changed", "withdrawal", "false").ignorable(),
    db_rules.on_delete("withdrawal_is_never_deleted", "withdrawal", "false").ignorable(),

    // A comparison needs ids to leave out withdrawn runs, and is far quicker from an index alone.
    db.step(
      "index_run_by_device_with_id",
      """
        create index concurrently if not exists run_by_device_with_id
          on run (device, block_size, bytes_per_second) include (id)
        """,
    ),
    db.step("drop_run_by_device", "drop index concurrently if exists run_by_device").ignorable(),
  ]
}
