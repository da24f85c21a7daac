// Recording and withdrawing runs, and a lab that already has some.
import json
import server/scenarios { Reply, TestClient, wait }
import /src/iovec { Segment }
import ./people { add_member, password_of, sign_in }
import ./replies { listed_ids }

pub const half = "9223372036854775808"   // 2^63
pub const most = "18446744073709551615"  // 2^64 - 1

// Each list is given as its offsets and lengths, as in "0+512 1024+512".
pub fn run_json(
  lists: [Str],
  device: Str = "nvme0n1",
  block_size: Int = 4096,
  bytes_per_second: Int = 1000,
  alignment: Int = 512,
) -> Text {
  json.object()
    .put("device", device)
    .put("block_size", block_size)
    .put("alignment", alignment)
    .put("bytes_per_second", bytes_per_second)
    .put("lists", lists.map(list => list.words().map(word => segment_of(word))))
    .finish()
}

fn segment_of(word: Str) -> Segment {
  [some(offset), some(length)] =
    word.split('+').map(part => part.to_u64()) else panic("bad segment")
  Segment { offset, length }
}

// Returns the run's id.
pub fn record(member: TestClient, body: Str) -> Int { member.post("/runs", body).int_at("id") }

pub fn recorded_at(reviewer: TestClient, id: Int) -> Text {
  reviewer.get("/runs/{id}").text_at("recorded_at")
}

pub fn withdraw(
  caller: TestClient,
  id: Int,
  reason: Str = "mistyped",
  password: Str? = none,
) -> Reply {
  body = json.object().put("reason", reason)
  sent = if password is some(text) { body.put("password", text) } else { body }
  caller.post("/runs/{id}/withdrawal", sent.finish())
}

pub fn withdraw_with_own_password(caller: TestClient, id: Int, reason: Str = "mistyped") -> Reply {
  withdraw(caller, id, reason, password_of(caller.name))
}

// Newest first, as /runs shows them.
pub fn withdrawn_ids(caller: TestClient) -> List<Int> {
  listed_ids(caller.get("/runs")).filter(id => caller.get("/runs/{id}").contains(`"withdrawal"`))
}

pub data Lab { root: TestClient, rae: TestClient, sam: TestClient, ann: TestClient, bo: TestClient }

// Its runs have the ids 1 to 6, and a seventh, on sdc, is rejected.
pub fn set_up_lab() -> Lab {
  (rae, sam) = (add_member("rae", :reviewer), add_member("sam", :reviewer))
  (ann, bo) = (add_member("ann"), add_member("bo"))
  for at, (member, device, block_size, speed) in [
    (ann, "sda", 4096, 100),
    (ann, "sda", 4096, 200),
    (bo, "sda", 4096, 600),
    (bo, "sda", 4096, 90_000),
    (ann, "sdb", 4096, 500),
    (bo, "sda", 512, 70),
  ] {
    expect record(member, run_json(["0+512"], device, block_size, speed)) == at + 1
    wait(10ms)
  }

  expect ann.post("/runs", run_json(["0+512 0+512"], "sdc")).status() == 422
  Lab { root: sign_in("root"), rae, sam, ann, bo }
}
