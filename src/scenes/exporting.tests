// What an export holds, and how reviewers' downloads share the server.
import tasks
import server/scenarios { TestClient, anonymous, close, wait }
import /src/main { with_server }
import ./helpers/people { add_member, sign_in }
import ./helpers/reviews { exported, read_to_end, stall }
import ./helpers/runs { most, record, run_json }
import ./helpers/tables { RawRun, insert_many_runs, insert_runs, insert_wide_runs }
import ./helpers/timing { Burst }

with main

test "reviewers export runs in order of device" {
  with_server(() => {
    (ann, rae) = (add_member("ann"), add_member("rae", :reviewer))
    sdb = record(ann, run_json(["0+512 1024+1024", "0+512"], "sdb", 8192, 123_456))
    sda = record(rae, run_json(["0+512"], "sda"))
    expect exported(rae).map(row => row[0]) == ["id", "{sda}", "{sdb}"]

    [header, row] = exported(rae, "?device=sdb") else panic("it should have one run")
    expect header.join(",")
      == "id,member,recorded_at,device,block_size,alignment,bytes_per_second,list_count,segment_count,total_bytes"
    recorded_at = rae.get("/runs/{sdb}").text_at("recorded_at")
    expect row.join(",") == "{sdb},ann,{recorded_at},sdb,8192,512,123456,2,3,2048"

    expect exported(rae, "?block_size=1") == [header]
    expect ann.get("/runs.csv").status() == 403 and anonymous().get("/runs.csv").status() == 401
  })
}

test "an export is in order of device, then block size, then id" {
  with_server(() => {
    root = sign_in("root")

    // As text, 4096 would come before 512, and id 10 before 2. Each run is slower than the last, so
    // the order of the device's index is wrong too.
    runs = [("sdb", 512), ("sda", 4096), ("sda", 512)].repeat(4)
    for at, (device, block_size) in runs {
      expect record(root, run_json(["0+512"], device, block_size, 100 - at)) == at + 1
    }

    for query in ["", "?device=sdb&device=sda"] {
      expect exported(root, query)[1..].map(row => row[0]).join(" ") == "3 6 9 12 2 5 8 11 1 4 7 10"
    }
  })
}

test "an export that's sent in batches has each run once, and is a file that Excel can read" {
  with_server(() => {
    insert_many_runs()
    root = sign_in("root")
    expect exported(root)[1..].map(row => row[0]) == List.filled_by(4000, at => "{at + 1}")

    sheet = root.get("/runs.csv")
    expect sheet.body.starts_with("\u{feff}id,")
    expect sheet.header("content-disposition").contains("runs.csv")
  })
}

test "an export whose read fails partway doesn't look complete" {
  with_server(() => {
    insert_many_runs()

    // This is the last in order, and its total can't be read.
    insert_runs([RawRun { device: "sdz", total_bytes: -1 }])
    root = sign_in("root")

    // A failed one doesn't count toward a reviewer's two.
    for _ in 0..3 { expect root.get("/runs.csv").end is :truncated }
  })
}

test "a spreadsheet neither runs a device's name nor rounds a large total" {
  with_server(() => {
    root = sign_in("root")
    _ = record(root, run_json(["0+{most}"], `=SUM(A1,"x")`, alignment: 1))
    row = exported(root)[1]
    expect row[3] == `'=SUM(A1,"x")` and row[9] == "'{most}"
  })
}

test "an export marks 1/2 and a 16-digit number, but not MAR12 or a 15-digit one" {
  with_server(() => {
    (ann, rae) = (add_member("ann"), add_member("rae", :reviewer))
    _ = record(ann, run_json(["0+512"], "1/2", 4096, 1_000_000_000_000_000))
    _ = record(ann, run_json(["0+512"], "MAR12", 4096, 999_999_999_999_999))
    expect exported(rae)[1..].map(row => "{row[3]} {row[6]}")
      == ["'1/2 '1000000000000000", "MAR12 999999999999999"]
  })
}

// ## Stalled downloads

fn can_export_within(limit: Duration, reviewer: TestClient) -> Bool {
  sheet = reviewer.with_timeout(limit).get("/runs.csv")
  sheet.end is :status(200) and sheet.body.lines().size == 301
}

test "a reviewer's third export gets 429, unless one of her two ends in time" {
  with_server(() => {
    insert_wide_runs()
    rae = add_member("rae", :reviewer)
    for connection in ["one", "two"] { stall(rae, connection) }
    wait(100ms)
    refused = sign_in("rae").get("/runs.csv")
    expect refused.status() == 429 and refused.text_at("code") == "too_many_exports"

    (_, was_sent) = tasks.all(
      () => {
        wait(500ms)
        close("one")
      },
      () => can_export_within(600ms, rae),
    )
    expect was_sent

    // The other carries on, with the runs as they were when it began.
    _ = record(rae, run_json(["0+512"], "𐐁"))
    rest = read_to_end("two").body
    expect rest.count(",root,") == 300 and not rest.contains(",rae,")
  })
}

// `time_out` waits until the server has given up on every download that's stalled.
type DownloadStep =
  | stall(count: Burst, in_new_session: Bool)
  | finish_oldest
  | hang_up_oldest
  | hang_up_all
  | time_out

type DownloadSteps = List<DownloadStep> where it.size <= 6

test "whatever one reviewer does with her downloads, another can export, and she can have two" (
  steps: DownloadSteps,
) {
  set_time_limit(120s)
  with_server(() => {
    insert_wide_runs()
    var rae = add_member("rae", :reviewer), unfinished = List<Text>()
    sam = add_member("sam", :reviewer)

    for at, step in steps {
      match step {
        :stall(count, in_new_session) => {
          if in_new_session { rae = sign_in("rae") }
          for n in 0..count {
            unfinished.push("download {at}.{n}")
            stall(rae, "download {at}.{n}")
          }

          wait(100ms)  // so that they're ahead of Sam's
        }
        :finish_oldest => if not unfinished.is_empty() {
          expect read_to_end(unfinished.remove(0)).is_closed()
        }
        :hang_up_oldest => if not unfinished.is_empty() { close(unfinished.remove(0)) }
        :hang_up_all => while unfinished.pop() is some(connection) { close(connection) }
        :time_out => {
          wait(3m)
          unfinished.clear()
        }
      }

      if unfinished.size < 2 { expect can_export_within(500ms, rae) }

      expect can_export_within(5s, sam)
    }
  })
}
