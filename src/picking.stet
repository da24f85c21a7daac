// Which runs a new dataset holds.
import json { Json }
import sql { Row }
import time
import server/db { Tx }
import server/members_sql
import server/row
import ./access { Runs }
import ./names { Device, MemberName, Reason }
import ./verdict { BlockSize }

type Devices = List<Device> where not it.is_empty(), "needs at least one device"
type Members = List<MemberName> where not it.is_empty(), "needs at least one member"

// It's kept as text, so that a description has it as it was sent.
type Time = Text where time.parse(it) is not none, "needs a time such as 2027-03-01T09:00:00Z"

pub data Exclusion is Json { id: Int, reason: Reason }

type Exclusions = List<Exclusion>
  where Set.of(it.map(exclusion => exclusion.id)).size == it.size, "has an id more than once"

// A run is picked if it meets all of those that are given, apart from `exclude`.
pub data Choice {
  devices: Devices? = none,
  members: Members? = none,
  block_size: BlockSize? = none,
  from: Time? = none,
  until: Time? = none,
  exclude: Exclusions = [],
}

// A dataset can't be deleted, so a null that was sent by mistake mustn't pick everything.
pub Choice is Json { null_is_none = false }

fn Choice.applied_to(self, edit tx: Tx, take runs: sql.Rows<Runs>) -> sql.Rows<Runs> {
  var picked = runs
  if @devices is some(devices) { picked = picked.where(is_one_of(devices)) }
  if @members is some(names) {
    ids = tx.all<Text>(
      "select id from {members_sql.member_names()} author where name = any({names})"
    )
    picked = picked.where("member_id = any({ids})")
  }

  if @block_size is some(block_size) { picked = picked.where("block_size = {block_size}") }
  if @from is some(from) { picked = picked.where("recorded_at >= {rounded_up(from)}") }
  if @until is some(until) { picked = picked.where("recorded_at < {rounded_up(until)}") }
  picked
}

// Only `any` can use the index, but Postgres weighs each name in it as it plans, which is slow for
// a long list. So those are looked up as an object's keys.
fn is_one_of(devices: [Device]) -> sql.Where<Runs> {
  if devices.size <= 1000 { return "device = any({devices})" }
  "(select jsonb_object({devices}::text[], {devices}::text[])) ? device"
}

// Runs are timed in whole microseconds, so the same ones come before this as before `written`.
fn rounded_up(written: Time) -> Moment {
  exact = time.Timestamp.parse(written) catch e { panic("a Time can be parsed: {e}") }
  if time.Timestamp.of(exact.moment()) < exact { exact.moment() + 1us } else { exact.moment() }
}

// `run_ids` is the text of an int8multirange. The highest id wouldn't do in its place, since a run
// that's being recorded may be committed after one with a higher id.
pub data Picked is Row { run_count: Int, run_ids: Text }

// `names` are the listed devices and members that have no run left, as in "device sdc".
pub type Refusal = bad_exclusion(id: Int) | no_runs(names: List<Text>)

// No statement here joins the runs to anything, even by `in (select …)`. Postgres takes runs that
// are newer than its statistics to be very few, and would go through the other side once for each.
pub fn pick(edit tx: Tx, runs: sql.Rows<Runs>, choice: Choice) -> Picked {
  // Postgres only hashes the list of an `any` in a plan that's made for that list.
  _ = tx.one<Text>("select set_config('plan_cache_mode', 'force_custom_plan', true)")

  chosen = choice.applied_to(edit tx, runs)
  kept = without(edit tx, chosen, choice.exclude.map(exclusion => exclusion.id))
  picked = row.required(tx.one<Picked>("""
    select count(*) as run_count,
      coalesce(range_agg(int8range(id, id + 1)), int8multirange())::text as run_ids
    from {kept}
    """))

  names = names_without_runs(edit tx, kept, choice)
  if picked.run_count == 0 or not names.is_empty() { fail Refusal.no_runs(names) }
  picked
}

// Fails unless each of the ids is one of the runs'.
fn without(edit tx: Tx, take runs: sql.Rows<Runs>, ids: [Int]) -> sql.Rows<Runs> {
  if ids.is_empty() { return runs }
  stray =
    tx.one<Int>("select unnest({ids}::bigint[]) except select id from {runs} order by 1 limit 1")
  if stray is some(id) { fail Refusal.bad_exclusion(id) }

  // With `not in`, Postgres may go through a long list once for each run.
  runs.where("""
    not id <@ (select range_agg(int8range(gone.id, gone.id + 1)) from unnest({ids}::bigint[]) gone (id))
    """)
}

fn names_without_runs(edit tx: Tx, kept: sql.Rows<Runs>, choice: Choice) -> List<Text> {
  var names = List<Text>()
  if choice.devices is some(devices) {
    missing =
      tx.all<Text>("select unnest({devices}::text[]) except select device from {kept} order by 1")
    names += missing.map(device => "device {device}")
  }

  if choice.members is some(members) {
    missing = tx.all<Text>("""
      select unnest({members}::text[])
      except select author.name from {members_sql.member_names()} author
        where author.id = any(array(select distinct member_id from {kept}))
      order by 1
      """)
    names += missing.map(member => "member {member}")
  }

  names
}
