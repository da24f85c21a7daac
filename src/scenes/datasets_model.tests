// Generated datasets, against a plain model.
import json
import server/scenarios { Reply, TestClient, wait }
import /src/main { with_server }
import ./helpers/dataset_calls { answers_of, excluding, held_ids, make_dataset }
import ./helpers/people { add_member, sign_in }
import ./helpers/replies { is_refused, listed_names }
import ./helpers/runs { record, recorded_at, run_json, withdraw, withdraw_with_own_password }

with main

type Drive = sda | sdb | sdc
type Author = ann | bo
type RunId = Int where 1 <= it <= 9

table Block | size: Int {
  small     | 512
  large     | 4096
}

data ModelRun { id: Int, author: Author, device: Drive, block: Block }

// An empty list isn't sent. `from` and `until` are the runs whose times are sent.
data ModelChoice {
  devices: Few<Drive>,
  members: Few<Author>,
  block: Block?,
  from: RunId?,
  until: RunId?,
  excluded: Few<RunId>,
}

type Few<T> = List<T> where it.size <= 2

fn ModelChoice.fields(self, reviewer: TestClient) -> Text {
  var fields = List<Text>()
  if not @devices.is_empty() {
    fields.push("\"devices\":{json.encode(@devices.map(device => device.name))}")
  }

  if not @members.is_empty() {
    fields.push("\"members\":{json.encode(@members.map(member => member.name))}")
  }

  if @block is some(block) { fields.push("\"block_size\":{block.size}") }
  if @from is some(id) { fields.push("\"from\":\"{recorded_at(reviewer, id)}\"") }
  if @until is some(id) { fields.push("\"until\":\"{recorded_at(reviewer, id)}\"") }
  if not @excluded.is_empty() { fields.push(excluding(@excluded)) }
  fields.join(",")
}

// It works out the right reply from the rules, with none of the server's code. Returns the ids
// that the dataset has to hold, in its export's order, or none if it's refused.
fn ModelChoice.expect_reply(self, reply: Reply, runs: [ModelRun]) -> List<Int>? {
  if @excluded is [one, other] and one == other {
    expect reply.status() == 400
    return none
  }

  picked = runs.filter(run => {
    (@devices.is_empty() or @devices.has(run.device))
      and (@members.is_empty() or @members.has(run.author))
      and (@block is none or @block == run.block)
      and run.id >= (@from else 0)
      and run.id < (@until else Int.max_value())
  })

  if @excluded.filter(id => not picked.any(run => run.id == id)).min() is some(lowest) {
    expect is_refused(reply, 422, "bad_exclusion") and reply.int_at("id") == lowest
    return none
  }

  left = picked.filter(run => not @excluded.any(id => id == run.id))
  missing = @devices.filter(device => not left.any(run => run.device == device)).map(it => it.name)
    + @members.filter(member => not left.any(run => run.author == member)).map(it => it.name)
  if left.is_empty() or not missing.is_empty() {
    expect is_refused(reply, 422, "no_runs")
    for name in ["sda", "sdb", "sdc", "ann", "bo"] {
      expect reply.text_at("error").contains(name) == missing.has(name)
    }

    return none
  }

  expect reply.status() == 201 and reply.int_at("run_count") == left.size
  left.sorted_by(run => (run.device.name, run.block.size, run.id)).map(run => run.id)
}

type DatasetStep =
  | record(Author, Drive, Block, is_sound: Bool)
  | withdraw(RunId)
  | make(ModelChoice)

type DatasetSteps = List<DatasetStep> where it.size <= 16

test "each dataset holds the runs that a plain model picks, and goes on holding just those" (
  steps: DatasetSteps,
) {
  set_time_limit(120s)
  with_server(() => {
    (root, authors) = (sign_in("root"), Author.all.map(author => add_member(author.name)))
    var runs = List<ModelRun>(), made = List<(Text, List<Int>, List<Text>)>()

    // With nine varied runs first, most choices pick some, and each RunId is a run's.
    var first = List<DatasetStep>()
    for n in 0..9 {
      first.push(:record(Author.all[n % 2], Drive.all[n % 3], Block.all[n / 5], true))
    }

    for at, step in first + steps {
      match step {
        :record(author, device, block, is_sound) => {
          body = run_json([if is_sound { "0+512" } else { "1+512" }], device.name, block.size, at)
          reply = authors[Int(author)].post("/runs", body)
          if is_sound {
            runs.push(ModelRun { id: reply.int_at("id"), author, device, block })
          }

          wait(1ms)
        }
        :withdraw(id) => {
          expect withdraw_with_own_password(root, id).status()
            == if runs.any(run => run.id == id) { 200 } else { 409 }
          runs.retain(run => run.id != id)
        }
        :make(choice) => {
          reply = make_dataset(root, "{at}", choice.fields(root))
          ids = choice.expect_reply(reply, runs) else continue
          made.push(("{at}", ids, answers_of(root, "{at}")))
        }
      }
    }

    expect listed_names(root.get("/datasets")) == made.reversed().map(dataset => dataset.0)
    for (name, ids, answers) in made {
      expect held_ids(root, name) == ids and answers_of(root, name) == answers
    }
  })
}
