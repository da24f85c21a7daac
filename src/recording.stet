// Recording a run, and saying which segment is at fault when it's rejected.
import json { Json }
import u128 { U128 }
import server/db { Tx }
import server/http { Response, SignedIn }
import server/verbs { Verbs }
import ./access
import ./run_row { RunRow }
import ./verdict { Rejection, Run }

const large_runs = http.Options {
  // A run lists every I/O, so it's far larger than any other request.
  max_body: 32 << 20,
  cpu: 5s,
  memory: 768 << 20,             // A body of the shortest lists takes about ten times its size.
  accepts_quoted_numbers: true,  // Some clients would round a bare number past 2^53.
}

pub fn add_routes(edit router: http.Router<Text>) {
  router.with(large_runs, group => group.change("POST /runs", record))
}

data Recorded is Json { id: Int }
type Outcome = recorded(Recorded) | rejected(Rejection)

Outcome is http.Reply {
  fn respond(take self) -> Response {
    claim result.status == if old self is :recorded(_) { 201 } else { 422 }
    claim if old self is :rejected(rejection) {
      result.bytes() is some(body)
        and json.try_decode<Explanation>(body) is some(explanation)
        and explanation.gives(rejection)
    }

    match self {
      :recorded(recorded) => http.json(201, json.encode(recorded))
      :rejected(rejection) => http.json(422, json.encode(explain(rejection)))
    }
  }
}

fn record(member: SignedIn<Text>, edit tx: Tx, take run: Run) -> Outcome {
  // A sound run is recorded unless its insert fails, and any other is always told its fault.
  claim if verdict.is_sound(old run) {
    if succeeds {
      result is :recorded(recorded) and access.insert_run returned recorded.id
    } else {
      access.insert_run failed _
    }
  } else {
    succeeds and result is :rejected(rejection) and verdict.is_first_fault(rejection, old run)
  }

  claim access.insert_run.calls.size <= if verdict.is_sound(old run) { 1 } else { 0 }

  match verdict.judge(run) {
    :accepted(accepted) =>
      :recorded(Recorded { id: access.insert_run(edit tx, member, RunRow(accepted)) })
    :rejected(rejection) => :rejected(rejection)
  }
}

type Code = total_overflow | misaligned | overlap

// `error` and `code` are as in the server's other errors. Positions count from 0.
data Explanation is Json {
  error: Text,
  code: Code,
  list: Int,
  segment: Int,
  overlaps_segment: Int? = none,
  total: U128? = none,
}

spec fn Explanation.gives(self, rejection: Rejection) -> Bool {
  named = (@code, @segment, @overlaps_segment, @total)
  @list == rejection.list and match rejection.fault {
    :total_overflow(crossing) => named == (:total_overflow, crossing.segment, none, crossing.total)
    :misaligned(segment) => named == (:misaligned, segment, none, none)
    :overlap(pair) => named == (:overlap, pair.later, pair.earlier, none)
  }
}

fn explain(rejection: Rejection) -> Explanation {
  Rejection { list, fault } = rejection
  match fault {
    :total_overflow(crossing) => Explanation {
      error: "segment {crossing.segment} takes the total length of list {list} past 2^64 - 1",
      code: :total_overflow,
      list,
      segment: crossing.segment,
      total: crossing.total,
    }
    :misaligned(segment) => Explanation {
      error: "segment {segment} of list {list} has an offset or a length that isn't a multiple of the alignment",
      code: :misaligned,
      list,
      segment,
    }
    :overlap(pair) => Explanation {
      error: "segment {pair.later} of list {list} overlaps segment {pair.earlier}",
      code: :overlap,
      list,
      segment: pair.later,
      overlaps_segment: pair.earlier,
    }
  }
}
