// Recording a run, and having one rejected or refused.
import tasks
import server/scenarios { anonymous }
import server/test_db
import /src/main { with_server }
import ./helpers/people { add_member, sign_in }
import ./helpers/replies { is_refused, listed_ids }
import ./helpers/reviews { exported }
import ./helpers/runs { half, most, record, run_json }
import ./helpers/tables { count_saved_runs, execute }

with main

test "a sound run is saved, but only for someone who has signed in" {
  with_server(() => {
    body = run_json(["512+512 0+512", "0+4096"])
    expect anonymous().post("/runs", body).status() == 401 and count_saved_runs() == 0
    expect sign_in("root").post("/runs", body).status() == 201 and count_saved_runs() == 1
  })
}

test "a rejection names the segment at fault, and saves nothing" {
  with_server(() => {
    root = sign_in("root")
    for (list, code, segment) in [
      ("0+512 1024+512 513+512", "misaligned", 2),
      ("0+100", "misaligned", 0),
      ("0+512 2048+512 4096+512 1024+1536", "overlap", 3),
      ("0+{half} {half}+{half} 0+512", "total_overflow", 1),
    ] {
      rejected = root.post("/runs", run_json(["0+512", "0+512", list]))
      expect rejected.status() == 422 and rejected.text_at("code") == code
      expect rejected.int_at("list") == 2 and rejected.int_at("segment") == segment
    }

    expect count_saved_runs() == 0
  })
}

test "a rejection gives the other segment of an overlap, and the exact total of an overflow" {
  with_server(() => {
    root = sign_in("root")
    overlap = root.post("/runs", run_json(["0+512 1024+512 512+1024"]))
    expect overlap.int_at("overlaps_segment") == 1
    expect overlap.text_at("error") == "segment 2 of list 0 overlaps segment 1"
    overflow = root.post("/runs", run_json(["0+{most} 0+{most}"]))
    expect overflow.text_at("total") == "36893488147419103230"
  })
}

test "a malformed run gets 400" {
  with_server(() => {
    root = sign_in("root")
    sound = run_json(["0+512"])
    for body in [
      run_json([]),
      run_json([""]),
      run_json(["0+512"], alignment: 0),
      run_json(["0+512"], block_size: 0),
      run_json(["0+512"], device: ""),
      run_json(["0+512"], device: "sda "),
      run_json(["0+512"], device: "s\u{0}da"),
      sound.replace(`"offset":0`, `"offset":-512`),
      sound.replace(`"offset":0`, `"offset":0.5`),
      sound.replace(`"offset":0`, `"offset":18446744073709551616`),
      sound.replace(`"offset":0`, `"offset":1,"offset":0`),
      sound.replace(`"offset":0,`, ""),
    ] {
      expect root.post("/runs", body).status() == 400
    }

    expect count_saved_runs() == 0
  })
}

test "a device's name may have 200 characters, however many bytes they take, but not 201" {
  letter = each("a", "é", "𐐀")
  with_server(() => {
    root = sign_in("root")
    expect root.post("/runs", run_json(["0+512"], letter.repeat(201))).status() == 400
    id = record(root, run_json(["0+512"], letter.repeat(200)))
    expect root.get("/runs/{id}").text_at("device") == letter.repeat(200)
    expect count_saved_runs() == 1
  })
}

test "a throughput, a block size and an alignment go up to 2^63 - 1, with or without quotes" {
  (field, quote) = (each("bytes_per_second", "block_size", "alignment"), each("", `"`))
  with_server(() => {
    root = sign_in("root")
    body = run_json(["0+0"], block_size: 1, bytes_per_second: 1, alignment: 1)
    ones = "\"{field}\":1"
    for number in ["-1", half, most, "18446744073709551617"] {
      changed = body.replace(ones, "\"{field}\":{quote}{number}{quote}")
      expect root.post("/runs", changed).status() == 400
    }

    id = record(root, body.replace(ones, "\"{field}\":{quote}{Int.max_value()}{quote}"))
    expect root.get("/runs/{id}").int_at(field) == Int.max_value()
    expect count_saved_runs() == 1
  })
}

// This runs many times, and loses a different reply inside `simulate` each time.
test "a retry with the same idempotency key doesn't record a run twice" {
  with_server(() => {
    root = sign_in("root").with_header("idempotency-key", "k")
    _ = simulate(only: [:lost_reply], () => root.post("/runs", run_json(["0+512"])))
    expect root.post("/runs", run_json(["0+512"])).status() == 201
    expect count_saved_runs() == 1
  })
}

test "an idempotency key belongs to one member, in any of their sessions, and to one run" {
  with_server(() => {
    (ann, bo, rae) = (add_member("ann"), add_member("bo"), add_member("rae", :reviewer))
    (body, faster) = (run_json(["0+512"], "sda", 4096, 100), run_json(["0+512"], "sda", 4096, 200))
    for host in [ann, sign_in("ann")] {
      recorded = host.with_header("idempotency-key", "k").post("/runs", body)
      expect recorded.status() == 201 and recorded.int_at("id") == 1
    }

    expect is_refused(
      ann.with_header("idempotency-key", "k").post("/runs", faster),
      409,
      "key_reused",
    )
    bos = bo.with_header("idempotency-key", "k").post("/runs", body)
    expect bos.status() == 201 and bos.int_at("id") != 1

    page = rae.get("/runs")
    expect listed_ids(page) == [bos.int_at("id"), 1]
    expect page.text_at("items.0.member") == "bo" and page.text_at("items.1.member") == "ann"
  })
}

test "a rejected run doesn't use up its idempotency key" {
  with_server(() => {
    ann = add_member("ann").with_header("idempotency-key", "j")
    expect is_refused(ann.post("/runs", run_json(["1+512"], "sda", 4096, 100)), 422, "misaligned")

    mended = run_json(["0+512"], "sda", 4096, 100)
    (first, again) = (ann.post("/runs", mended), ann.post("/runs", mended))
    expect first.status() == 201 and again.status() == 201
    expect again.int_at("id") == first.int_at("id")
    expect listed_ids(ann.get("/runs")) == [first.int_at("id")]
  })
}

test "the database refuses to change or delete a run, even for another program" {
  with_server(() => {
    expect sign_in("root").post("/runs", run_json(["0+512"])).status() == 201
    saved = test_db.rows("select * from run")
    expect execute("update run set alignment = 7") fails e
      and "{e}".contains("run_is_never_changed")
    expect execute("delete from run") fails e and "{e}".contains("run_is_never_deleted")
    expect test_db.rows("select * from run") == saved
  })
}

test "of runs that are sent at once, the accepted all appear and the rejected never do" {
  with_server(() => {
    senders = [add_member("ann"), add_member("bo")]
    lists = ["0+512", "0+512 0+512", "0+1024", "1+512", "0+{half} {half}+{half}", "512+512"]
    statuses = tasks.map_index(lists.size, i => {
      senders[i % 2].post("/runs", run_json(["0+512", lists[i]], "disk{i}")).status()
    })

    expect statuses == [201, 422, 201, 422, 422, 201]
    root = sign_in("root")
    expect exported(root).map(row => row[3]) == ["device", "disk0", "disk2", "disk5"]
    for path in ["/runs", "/comparison"] {
      page = root.get(path)
      devices = List.filled_by(page.int_at("items.size"), at => page.text_at("items.{at}.device"))
      expect devices.sorted() == ["disk0", "disk2", "disk5"]
    }
  })
}
