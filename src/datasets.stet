// Making and describing datasets, each a named and fixed set of runs that a paper can cite.
import error
import format { Flat }
import json { Json }
import sql { Row }
import server/db { Page, Tx }
import server/http { Response }
import server/members_sql
import server/row
import server/slots
import server/verbs { Verbs }
import ./access { DatasetRow, Reviewer }
import ./names { DatasetName }
import ./picking { Choice, Picked, Refusal }
import ./queries { Paging }

const large_datasets = http.Options {
  time_limit: 5m,     // That includes its wait for a turn.
  max_body: 8 << 20,  // A dataset of a million runs may exclude many of them.
  cpu: 5s,
  memory: 768 << 20,  // A list of the shortest names takes about fifty times its size.
}

pub fn add_routes(edit router: http.Router<Text>) {
  router.with(large_datasets, group => group.write("POST /datasets", make_in_turn))
  router.read("GET /datasets", list_datasets)
  router.read("GET /datasets/:name", describe)
}

data NewDataset is Json { name: DatasetName, choice: Flat<Choice> }

// `made_by` is a member's name.
data Description is Json {
  name: Text,
  made_by: Text,
  made_at: Moment,
  run_count: Int,
  choice: Flat<Choice>,
}

// Each keeps a database connection while it's made, so they take turns, to leave some for
// recording.
const max_made_at_once = 2

fn make_in_turn(reviewer: Reviewer, new: NewDataset) -> Response {
  slots.run_when_free("making datasets", () => max_made_at_once, 4m, () => make(reviewer, new))
    else fail error.new(503, "too many datasets are being made", code: "busy")
}

// Picking a million runs takes seconds, so it's done before the transaction, where it can't
// conflict with the runs that are being recorded. A run that's recorded or withdrawn meanwhile
// counts as coming after the dataset.
fn make(reviewer: Reviewer, new: NewDataset) -> Response {
  picked = db.snapshot(tx => {
    taken = tx.one<Int>("select id from {access.all_datasets(reviewer)} where name = {new.name}")
    if taken is not none { fail error.conflict(code: "taken") }
    picking.pick(edit tx, access.unwithdrawn_runs(reviewer), new.choice.value)
  }) catch Refusal(refusal) {
    return http.json(422, json.encode(explain(refusal)))
  }

  http.json(201, db.transaction(tx => save(edit tx, reviewer, new, picked)))
}

// `error` and `code` are as in the server's other errors.
data Explanation is Json { error: Text, code: Text, id: Int? = none }

fn explain(refusal: Refusal) -> Explanation {
  match refusal {
    :bad_exclusion(id) => Explanation {
      error: "{id} is excluded, but isn't the id of a picked run",
      code: "bad_exclusion",
      id,
    }
    :no_runs(names) => Explanation {
      error: if names.is_empty() {
        "no run is left"
      } else {
        "no run is left for {names.join(", ")}"
      },
      code: "no_runs",
    }
  }
}

// Returns the description, which is kept as it's first sent.
fn save(edit tx: Tx, reviewer: Reviewer, new: NewDataset, picked: Picked) -> Text {
  maker = row.required(tx.find<members_sql.MemberName>(members_sql.member_names(), reviewer.id))
  choice = new.choice.value
  description = Description {
    name: new.name,
    made_by: maker.name,
    made_at: row.required(tx.one<Moment>("select now()")),  // Runs are timed by this clock too.
    run_count: picked.run_count,
    // allow(slow-guard): it's one more pass over the exclusions for each dataset.
    choice: Flat(Choice { ..choice, exclude: choice.exclude.sorted_by(exclusion => exclusion.id) }),
  }

  dataset = DatasetRow {
    name: new.name,
    made_at: description.made_at,
    run_count: picked.run_count,
    run_ids: picked.run_ids,
    description: json.encode(description),
  }

  if not access.insert_dataset(edit tx, reviewer, dataset) { fail error.conflict(code: "taken") }
  dataset.description
}

// `id` only puts those that were made at the same time in order.
data Listed is Row { id: Int = 0, name: Text, made_by: Text, made_at: Moment, run_count: Int }
Listed is Json { skip id }

fn list_datasets(reviewer: Reviewer, paging: Paging) -> Page<Listed> {
  datasets: sql.Rows<Listed> = """
    select dataset.id, dataset.name, maker.name as made_by, made_at, run_count
    from {access.all_datasets(reviewer)}
      join {members_sql.member_names()} maker on maker.id = dataset.made_by
    """
  db.page<Listed>(datasets, "made_at desc, id desc", paging.page())
}

fn describe(reviewer: Reviewer, name: DatasetName) -> Response {
  description =
    db.one<Text>("select description from {access.all_datasets(reviewer)} where name = {name}")
  http.json(200, error.found(description))
}
