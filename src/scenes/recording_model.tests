// Generated runs, against a plain model of which are accepted.
import json
import server/scenarios { Reply }
import /src/iovec { Segment }
import /src/main { with_server }
import ./helpers/people { sign_in }
import ./helpers/reviews { exported }
import ./helpers/runs { run_json }
import ./helpers/tables { count_saved_runs }

with main

// With so few numbers, segments often touch, overlap or reach the limit.
table Number   | value: u64 {
  zero         | 0
  one          | 1
  two          | 2
  four         | 4
  six          | 6
  middle       | 1 << 63
  near_the_top | u64.max_value() - 1
}

type FewSegments = List<(Number, Number)> where 1 <= it.size <= 4
type FewLists = List<FewSegments> where 1 <= it.size <= 3
type SmallAlignment = Int where 1 <= it <= 2

fn fault_in(reply: Reply) -> (Text, Int, Int) {
  expect reply.status() == 422
  (reply.text_at("code"), reply.int_at("list"), reply.int_at("segment"))
}

// It works out the right reply from NOTES.md, with none of the server's code.
fn expect_verdict(reply: Reply, lists: [List<Segment>], alignment: u64) {
  for list_at, list in lists {
    var total: i128 = 0
    for at, segment in list {
      total += segment.length
      if total > u64.max_value() {
        expect fault_in(reply) == ("total_overflow", list_at, at)
        expect reply.text_at("total") == "{total}"
        expect reply.text_at("error")
          .starts_with("segment {at} takes the total length of list {list_at} ")
        return
      }
    }
  }

  for list_at, list in lists {
    for at, segment in list {
      if segment.offset % alignment != 0 or segment.length % alignment != 0 {
        expect fault_in(reply) == ("misaligned", list_at, at)
        expect reply.text_at("error").starts_with("segment {at} of list {list_at} has an offset ")
        return
      }
    }

    // The lowest byte that's used twice is where some segment starts.
    for byte in list.map(segment => segment.offset).sorted() {
      users = List.filled_by(list.size, at => at).filter(at => {
        list[at].offset <= byte and i128(byte) < i128(list[at].offset) + list[at].length
      })

      if users.size > 1 {
        (earlier, later) = (reply.int_at("overlaps_segment"), reply.int_at("segment"))
        expect fault_in(reply) == ("overlap", list_at, later)
        expect earlier < later and users.has(earlier) and users.has(later)
        expect reply.text_at("error")
          == "segment {later} of list {list_at} overlaps segment {earlier}"
        return
      }
    }
  }

  expect reply.status() == 201
}

test "each run gets the model's verdict, and just the accepted are kept, as they were sent" (
  runs: List<(FewLists, SmallAlignment)>,
) {
  with_server(() => {
    root = sign_in("root")
    var accepted = List<Text>()
    for (numbers, alignment) in runs {
      lists = numbers.map(list => list.map(((offset, length)) => {
        Segment { offset: offset.value, length: length.value }
      }))

      written = lists.map(list => list.map(each => "{each.offset}+{each.length}").join(" "))
      reply = root.post("/runs", run_json(written.map(list => list[..]), alignment: alignment))
      expect_verdict(reply, lists, u64(alignment))
      if reply.status() != 201 { continue }

      id = reply.text_at("id")
      accepted.push(id)
      expect root.get("/runs/{id}/lists").body == json.encode(lists)
      expect root.get("/runs/{id}").int_at("alignment") == alignment
    }

    expect count_saved_runs() == accepted.size
    expect exported(root)[1..].map(row => row[0]) == accepted
  })
}
