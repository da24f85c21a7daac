// Making and reading a dataset, and that it never changes.
import tasks
import server/scenarios { anonymous, becomes_true, kill, start, wait }
import server/test_db
import /src/main { with_server }
import ./helpers/dataset_calls {
  answers_of, compared, dataset_routes, excluding, held_ids, make_dataset,
}
import ./helpers/people {
  add_member, change_member, invite, join, member_path, new_code, password_of, sign_in,
}
import ./helpers/replies { is_refused, listed_names, rows_of }
import ./helpers/reviews { stall }
import ./helpers/runs { Lab, record, recorded_at, run_json, set_up_lab }
import ./helpers/tables { RawRun, execute, insert_runs, widest_device }
import ./helpers/timing { leads, race }

with main

test "a dataset is described to every reviewer as it was to its maker" {
  with_server(() => {
    Lab { root, rae, sam, .. } = set_up_lab()
    made = make_dataset(rae, "x")
    expect made.status() == 201 and made.text_at("name") == "x"
    expect made.text_at("made_by") == "rae" and made.int_at("run_count") == 6
    expect made.text_at("made_at") > rae.get("/runs/6").text_at("recorded_at")
    for reviewer in [sam, root] { expect reviewer.get("/datasets/x").body == made.body }
  })
}

test "datasets are listed newest first, by page" {
  with_server(() => {
    Lab { root, rae, sam, .. } = set_up_lab()
    oldest = make_dataset(root, "b")
    for name in ["c", "a"] { expect make_dataset(rae, name).status() == 201 }

    first = sam.get("/datasets?limit=2")
    expect listed_names(first) == ["a", "c"]
    expect sam.get("/datasets?after={first.text_at("next")}").json_at("items")
      == "[\{\"name\":\"b\",\"made_by\":\"root\",\"made_at\":{oldest.json_at("made_at")},\"run_count\":6}]"
  })
}

test "a dataset needs a run, and a name that's well formed and free" {
  with_server(() => {
    root = sign_in("root")
    expect is_refused(make_dataset(root, "x"), 422, "no_runs")
    _ = record(root, run_json(["0+512"]))
    for name in ["", "Paper 1", "a_b", "a.csv", "é", "a\n", "a".repeat(65)] {
      expect make_dataset(root, name).status() == 400
    }

    expect root.post("/datasets", `{}`).status() == 400
    longest = "az09-".pad_end(64, 'a')
    for name in ["x", longest] { expect make_dataset(root, name).status() == 201 }
    expect is_refused(make_dataset(root, "x"), 409, "taken")
    expect listed_names(root.get("/datasets")) == [longest, "x"]
  })
}

test "if two reviewers ask for the same name at once, exactly one gets it" {
  with_server(() => {
    reviewers = [sign_in("root"), add_member("rae", :reviewer)]
    _ = record(reviewers[0], run_json(["0+512"]))
    replies = simulate(only: [], () => tasks.map_index(2, i => make_dataset(reviewers[i], "x")))
    expect replies.map(reply => reply.status()).sorted() == [201, 409]
    for reply in replies {
      expect is_refused(reply, 409, "taken") or reply.body == reviewers[0].get("/datasets/x").body
    }
  })
}

test "the database refuses to change or delete a dataset, even for another program" {
  with_server(() => {
    expect make_dataset(set_up_lab().rae, "x").status() == 201
    saved = test_db.rows("select * from dataset")
    expect execute("update dataset set run_ids = int8multirange()") fails e
      and "{e}".contains("dataset_is_never_changed")
    expect execute("delete from dataset") fails e and "{e}".contains("dataset_is_never_deleted")
    expect test_db.rows("select * from dataset") == saved
  })
}

test "a dataset's comparison and export are the lab's as they were when it was made" {
  with_server(() => {
    Lab { rae, sam, ann, .. } = set_up_lab()
    expect make_dataset(rae, "x").status() == 201
    next = sam.get("/comparison?limit=1").text_at("next")
    paths = [
      "/runs.csv",
      "/runs.csv?device=sda&device=sdc&block_size=4096",
      "/runs.csv?device=sdc",
      "/comparison",
      "/comparison?block_size=4096",
      "/comparison?limit=1",
      "/comparison?after={next}",
    ]
    before = paths.map(path => sam.get(path).body)

    for device in ["sda", "sdc"] { _ = record(ann, run_json(["0+512"], device)) }
    expect paths.map(path => sam.get("/datasets/x{path}").body) == before
    expect compared(sam, "x", "?block_size=4096")
      == ["sda,4096,4,100,400,22725,90000,44851", "sdb,4096,1,500,500,500,500,"]
    expect compared(sam, "x", "?device=sdc") == []
  })
}

test "comparison.csv has every page's rows, and is a file that a spreadsheet won't run" {
  with_server(() => {
    insert_runs(List.filled_by(250, at => RawRun { device: "=1+1", block_size: at + 1 }))
    root = sign_in("root")
    expect make_dataset(root, "x").status() == 201
    sheet = root.get("/datasets/x/comparison.csv")
    expect rows_of(sheet)[1..].map(row => row.join(","))
      == List.filled_by(250, at => "'=1+1,{at + 1},1,1,1,1,1,")
    expect sheet.body.starts_with("\u{feff}device,")
    expect sheet.header("content-disposition").contains("comparison.csv")
  })
}

test "only reviewers and admins reach datasets, and nobody changes or deletes one" {
  with_server(() => {
    Lab { root, rae, sam, ann, .. } = set_up_lab()
    expect make_dataset(rae, "paper-1").status() == 201
    for (caller, refusal) in [(ann, 403), (anonymous(), 401)] {
      expect caller.get("/datasets").status() == refusal
      for name in ["paper-1", "nope", "No%20pe"] {
        expect make_dataset(caller, name).status() == refusal
        for route in dataset_routes {
          expect caller.get("/datasets/{name}{route}").status() == refusal
        }
      }
    }

    for route in dataset_routes {
      expect root.get("/datasets/paper-1{route}").status() == 200
      for name in ["nope", "No%20pe"] { expect sam.get("/datasets/{name}{route}").status() == 404 }
    }

    expect root.patch("/datasets/paper-1", `{"name":"y"}`).status() == 405
    expect root.delete("/datasets/paper-1").status() == 405
  })
}

test "a dataset's downloads count towards a reviewer's two exports" {
  downloads = ["/runs.csv", "/datasets/all/runs.csv", "/datasets/all/comparison.csv"]
  stalled = each(downloads)
  with_server(() => {
    Lab { rae, sam, .. } = set_up_lab()

    // Each has its own row in the comparison, so that stalls too.
    insert_runs(List.filled_by(300, at => RawRun { device: widest_device, block_size: at + 1 }))
    expect make_dataset(rae, "all").status() == 201
    for connection in ["one", "two"] { stall(rae, connection, stalled) }
    wait(100ms)

    for path in downloads { expect is_refused(rae.get(path), 429, "too_many_exports") }
    expect rae.get("/datasets/nope/runs.csv").status() == 404
    expect held_ids(sam.with_timeout(5s), "all", "?device=sdb") == [5]
  })
}

// ## A dataset while the lab goes on

test "a dataset's answers outlast new runs, changes to the roster and a restart" {
  with_server(() => {
    Lab { root, rae, sam, ann, .. } = set_up_lab()
    expect make_dataset(rae, "paper-1", excluding([4])).status() == 201
    expect make_dataset(rae, "open-ended", `"until":"2100-01-01T00:00:00Z"`).int_at("run_count")
      == 6
    names = ["paper-1", "open-ended"]
    saved = names.map(name => answers_of(sam, name))

    _ = record(ann, run_json(["0+512"], "sda"))
    expect change_member(root, member_path("bo"), `{"disabled":true}`).status() == 204
    expect change_member(root, member_path("rae"), `{"role":"member"}`).status() == 204

    // Inviting Ann again mustn't respell the name on her runs.
    code = new_code(root, member_path("ann")).text_at("code")
    expect invite(root, "Ann").status() == 409 and join(code, password_of("ann")).status() == 204
    kill()
    start([])
    expect names.map(name => answers_of(sam, name)) == saved
    expect rae.get("/datasets/paper-1").status() == 403

    expect make_dataset(sam, "by-bo", `"members":["bo"]`).status() == 201
    expect held_ids(sam, "by-bo") == [6, 3, 4]
    expect listed_names(sam.get("/datasets")) == ["by-bo", "open-ended", "paper-1"]
  })
}

test "a run that's saved late never joins a dataset, though its id and its time are early" {
  with_server(() => {
    root = sign_in("root")
    _ = record(root, run_json(["0+512"]))
    execute("select nextval('run_id_seq')")
    expect record(root, run_json(["0+512"])) == 3 and make_dataset(root, "x").status() == 201
    saved = answers_of(root, "x")

    insert_runs([
      RawRun { id: 2, recorded_at: recorded_at(root, 1), device: "nvme0n1", block_size: 4096 },
    ])
    expect answers_of(root, "x") == saved and held_ids(root, "x") == [1, 3]
  })
}

test "a run that's being recorded as a dataset is made is in for good or out for good" {
  set_time_limit(120s)
  lead = each(leads)
  with_server(() => {
    (root, ann) = (sign_in("root"), add_member("ann"))
    _ = record(ann, run_json(["0+512"]))
    (made, recorded) = race(
      lead,
      () => make_dataset(root, "x", `"devices":["nvme0n1"],"members":["ann"]`),
      () => ann.post("/runs", run_json(["0+512"])),
    )

    expect made.status() == 201 and recorded.status() == 201
    if made.int_at("run_count") == 1 {
      expect held_ids(root, "x") == [1] and lead != leads.last()
    } else {
      expect made.int_at("run_count") == 2
      expect held_ids(root, "x") == [1, recorded.int_at("id")] and lead != leads.first()
    }
  })
}

test "a reviewer who's made a member can't finish a dataset that they were sending" {
  with_server(() => {
    Lab { root, rae, .. } = set_up_lab()
    (rae_path, slow) = (member_path("rae"), rae.with_slow_body(2s))
    (demoted, late) = race(
      1s,
      () => change_member(root, rae_path, `{"role":"member"}`),
      () => make_dataset(slow, "x"),
    )
    expect demoted.status() == 204 and late.status() == 403
    expect listed_names(root.get("/datasets")) == []
  })
}

test "a dataset is kept whole or not at all, whatever fails" {
  set_time_limit(120s)
  with_server(() => {
    root = sign_in("root")
    for _ in 0..3 { _ = record(root, run_json(["0+512"])) }
    reply = simulate(() => make_dataset(root, "x", excluding([2])))
    expect becomes_true(1m, () => root.get("/datasets").end is :status(200))

    again = make_dataset(root, "x", excluding([2]))
    if reply.end is :status(201) {
      expect is_refused(again, 409, "taken") and root.get("/datasets/x").body == reply.body
    }

    expect root.get("/datasets/x").int_at("run_count") == 2 and held_ids(root, "x") == [1, 3]
  })
}
