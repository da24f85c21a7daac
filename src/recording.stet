// Recording a run, and saying which segment is at fault when it's rejected.
import json { Json }
import u128 { U128 }
import server/db { Tx }
import server/http { Response, SignedIn }
import server/verbs { Verbs }
import ./access
import ./verdict { Rejection, Run }

const large_runs = http.Options {
  // A run lists every I/O, so it's far larger than any other request.
  max_body: 32 << 20,
  cpu: 5s,
  memory: 768 << 20,             // A body of the shortest lists takes about ten times its size.
  accepts_quoted_numbers: true,  // Some clients would round a bare number past 2^53.
}

pub fn add_routes(edit router: http.Router<Text>) {
  router.with(large_runs, group => group.change("POST /runs", record))
}

data Recorded is Json { id: Int }
type Outcome = recorded(Recorded) | rejected(Rejection)

Outcome is http.Reply {
  fn respond(take self) -> Response {
    match self {
      :recorded(recorded) => http.json(201, json.encode(recorded))
      :rejected(rejection) => http.json(422, json.encode(explain(rejection)))
    }
  }
}

fn record(member: SignedIn<Text>, edit tx: Tx, take run: Run) -> Outcome {
  match verdict.judge(run) {
    :accepted(accepted) => :recorded(Recorded { id: access.save_run(edit tx, member, accepted) })
    :rejected(rejection) => :rejected(rejection)
  }
}

// `error` and `code` are as in the server's other errors. Positions count from 0.
data Explanation is Json {
  error: Text,
  code: Literal,
  list: Int,
  segment: Int,
  overlaps_segment: Int? = none,
  total: U128? = none,
}

fn explain(rejection: Rejection) -> Explanation {
  Rejection { list, fault } = rejection
  match fault {
    :total_overflow(crossing) => Explanation {
      error: "segment {crossing.segment} takes the total length of list {list} past 2^64 - 1",
      code: "total_overflow",
      list,
      segment: crossing.segment,
      total: crossing.total,
    }
    :misaligned(segment) => Explanation {
      error: "segment {segment} of list {list} has an offset or a length that isn't a multiple of the alignment",
      code: "misaligned",
      list,
      segment,
    }
    :overlap(pair) => Explanation {
      error: "segment {pair.later} of list {list} overlaps segment {pair.earlier}",
      code: "overlap",
      list,
      segment: pair.later,
      overlaps_segment: pair.earlier,
    }
  }
}
