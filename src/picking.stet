// Which runs a new dataset holds.
import json { Json }
import sql { Row }
import time
import server/account
import server/db { Tx }
import server/members_sql
import server/row
import ./access { Runs }
import ./verdict { BlockSize, Device, Reason }

type MemberName = Text where account.is_valid_name(it), "isn't a name that a member could have"
type Devices = List<Device> where not it.is_empty(), "needs at least one device"
type Members = List<MemberName> where not it.is_empty(), "needs at least one member"

// It's kept as text, so that a description has it as it was sent.
type Time = Text where time.parse(it) is not none, "needs a time such as 2027-03-01T09:00:00Z"

pub data Exclusion is Json { id: Int, reason: Reason }

type Exclusions = List<Exclusion>
  where Set.of(it.map(exclusion => exclusion.id)).size == it.size, "has an id more than once"

// A run is picked if it meets all of those that are given, apart from `exclude`.
pub data Choice {
  devices: Devices? = none,
  members: Members? = none,
  block_size: BlockSize? = none,
  from: Time? = none,
  until: Time? = none,
  exclude: Exclusions = [],
}

// A dataset can't be deleted, so a null that was sent by mistake mustn't pick everything.
pub Choice is Json { null_is_none = false }

fn Choice.applied_to(self, take runs: sql.Rows<Runs>) -> sql.Rows<Runs> {
  var picked = runs
  if @devices is some(devices) {
    picked = picked.where("device in (select unnest({devices}::text[]))")
  }

  if @members is some(names) {
    picked = picked.where("""
      member_id in (
        select author.id from {members_sql.member_names()} author where author.name = any({names}))
      """)
  }

  if @block_size is some(block_size) { picked = picked.where("block_size = {block_size}") }
  if @from is some(from) { picked = picked.where("recorded_at >= {rounded_up(from)}") }
  if @until is some(until) { picked = picked.where("recorded_at < {rounded_up(until)}") }
  picked
}

// Runs are timed in whole microseconds, so the same ones come before this as before `written`.
fn rounded_up(written: Time) -> Moment {
  exact = time.Timestamp.parse(written) catch e { panic("a Time can be parsed: {e}") }
  if time.Timestamp.of(exact.moment()) < exact { exact.moment() + 1us } else { exact.moment() }
}

// `run_ids` is the text of an int8multirange. The highest id wouldn't do in its place, since a run
// that's being recorded may be committed after one with a higher id.
pub data Picked is Row { run_count: Int, run_ids: Text }

// `names` are the listed devices and members that have no run left, as in "device sdc".
pub type Refusal = bad_exclusion(id: Int) | no_runs(names: List<Text>)

pub fn pick(edit tx: Tx, runs: sql.Rows<Runs>, choice: Choice) -> Picked {
  kept = without(edit tx, choice.applied_to(runs), choice.exclude.map(exclusion => exclusion.id))
  picked = row.required(tx.one<Picked>("""
    select count(*) as run_count,
      coalesce(range_agg(int8range(id, id + 1)), int8multirange())::text as run_ids
    from {kept}
    """))

  names = names_without_runs(edit tx, kept, choice)
  if picked.run_count == 0 or not names.is_empty() { fail Refusal.no_runs(names) }
  picked
}

// Fails unless each of the ids is one of the runs'.
fn without(edit tx: Tx, take runs: sql.Rows<Runs>, ids: [Int]) -> sql.Rows<Runs> {
  if ids.is_empty() { return runs }
  stray = tx.one<Int>("""
    select unnest({ids}::bigint[])
    except select id from {runs} where id in (select unnest({ids}::bigint[]))
    order by 1 limit 1
    """)
  if stray is some(id) { fail Refusal.bad_exclusion(id) }

  // With `not in`, Postgres may go through a long list once for each run.
  runs.where("""
    not id <@ (select range_agg(int8range(gone.id, gone.id + 1)) from unnest({ids}::bigint[]) gone (id))
    """)
}

fn names_without_runs(edit tx: Tx, kept: sql.Rows<Runs>, choice: Choice) -> List<Text> {
  var names = List<Text>()
  if choice.devices is some(devices) {
    missing =
      tx.all<Text>("select unnest({devices}::text[]) except select device from {kept} order by 1")
    names += missing.map(device => "device {device}")
  }

  if choice.members is some(members) {
    missing = tx.all<Text>("""
      select unnest({members}::text[])
      except select author.name from {members_sql.member_names()} author
        where author.id in (select member_id from {kept})
      order by 1
      """)
    names += missing.map(member => "member {member}")
  }

  names
}
