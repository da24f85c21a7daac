// These tests run the real server beside an empty database, on a simulated network and clock.
import json
import tasks
import server/access_test { Customer }
import server/db { Schema }
import server/scenarios {
  Reply, TestClient, anonymous, as_user, becomes_true, checkpoint, count_writes_containing, kill,
  start, wait,
}
import server/test_db
import server/two_worlds
import ./scenes/helpers/dataset_calls {
  answers_of, between, compared, dataset_routes, excluding, held_ids, make,
}
import ./scenes/helpers/guessing { PasswordRoute, guess_in_turn }
import ./scenes/helpers/people {
  add_member, change, invite, join, member_path, new_code, password_of, sign_in, try_sign_in, wrong,
}
import ./scenes/helpers/replies {
  is_bad_password, is_refused, listed_ids, listed_names, needs_password, rows_of,
}
import ./scenes/helpers/reviews { comparison, exported, figures_at, read_to_end, stall }
import ./scenes/helpers/runs {
  Lab, most, record, recorded_at, run_json, set_up_lab, withdraw, withdraw_with,
  withdraw_with_password, withdrawn_ids,
}
import ./scenes/helpers/tables { execute, many_runs, wide_runs }
import ./scenes/helpers/timing { leads, race }

with main

const first_admin = ["ADMIN_NAME=root", "ADMIN_PASSWORD=the password of root"]

pub fn with_server(scene: fn()) {
  test_db.run(main, database.Migrations.steps, settings: first_admin, scene)
}

test "a member who had runs before codes were recorded counts as having joined" {
  earlier_steps = database.Migrations.steps[..9]
  test_db.run(
    main,
    earlier_steps,
    settings: first_admin,
    inserts: [
      "insert into st_member (id, name, login_name, stamp, login) values ('m1', 'ann', 'ann', 'unset$', 'invited'), ('m2', 'bo', 'bo', 'unset$', 'invited')",
      "insert into run values (1, 'm1', now(), 'sda', 1, 1, 1, 1, 1, 0, '[]')",
    ],
    () => {
      root = sign_in("root")
      expect invite(root, "ann").status() == 409 and invite(root, "bo").status() == 201
    },
  )
}

// ## Datasets

test "a dataset is described to every reviewer as it was to its maker" {
  with_server(() => {
    Lab { root, rae, sam, .. } = set_up_lab()
    made = make(rae, "x")
    expect made.status() == 201 and made.text_at("name") == "x"
    expect made.text_at("made_by") == "rae" and made.int_at("run_count") == 6
    expect made.text_at("made_at") > rae.get("/runs/6").text_at("recorded_at")
    for reviewer in [sam, root] { expect reviewer.get("/datasets/x").body == made.body }
  })
}

test "datasets are listed newest first, by page" {
  with_server(() => {
    Lab { root, rae, sam, .. } = set_up_lab()
    oldest = make(root, "b")
    for name in ["c", "a"] { expect make(rae, name).status() == 201 }

    first = sam.get("/datasets?limit=2")
    expect listed_names(first) == ["a", "c"]
    expect sam.get("/datasets?after={first.text_at("next")}").json_at("items")
      == "[\{\"name\":\"b\",\"made_by\":\"root\",\"made_at\":{oldest.json_at("made_at")},\"run_count\":6}]"
  })
}

test "a dataset needs a run, and a name that's well formed and free" {
  with_server(() => {
    root = sign_in("root")
    expect is_refused(make(root, "x"), 422, "no_runs")
    _ = record(root, run_json(["0+512"]))
    for name in ["", "Paper 1", "a_b", "a.csv", "é", "a\n", "a".repeat(65)] {
      expect make(root, name).status() == 400
    }

    expect root.post("/datasets", `{}`).status() == 400
    longest = "az09-".pad_end(64, 'a')
    for name in ["x", longest] { expect make(root, name).status() == 201 }
    expect is_refused(make(root, "x"), 409, "taken")
    expect listed_names(root.get("/datasets")) == [longest, "x"]
  })
}

test "if two reviewers ask for the same name at once, exactly one gets it" {
  with_server(() => {
    reviewers = [sign_in("root"), add_member("rae", :reviewer)]
    _ = record(reviewers[0], run_json(["0+512"]))
    replies = simulate(only: [], () => tasks.map_index(2, i => make(reviewers[i], "x")))
    expect replies.map(reply => reply.status()).sorted() == [201, 409]
    for reply in replies {
      expect is_refused(reply, 409, "taken") or reply.body == reviewers[0].get("/datasets/x").body
    }
  })
}

test "the database refuses to change or delete a dataset, even for another program" {
  with_server(() => {
    expect make(set_up_lab().rae, "x").status() == 201
    saved = test_db.rows("select * from dataset")
    expect execute("update dataset set run_ids = int8multirange()") fails e
      and "{e}".contains("dataset_is_never_changed")
    expect execute("delete from dataset") fails e and "{e}".contains("dataset_is_never_deleted")
    expect test_db.rows("select * from dataset") == saved
  })
}

test "a dataset's comparison and export are the lab's as they were when it was made" {
  with_server(() => {
    Lab { rae, sam, ann, .. } = set_up_lab()
    expect make(rae, "x").status() == 201
    next = sam.get("/comparison?limit=1").text_at("next")
    paths = [
      "/runs.csv",
      "/runs.csv?device=sda&device=sdc&block_size=4096",
      "/runs.csv?device=sdc",
      "/comparison",
      "/comparison?block_size=4096",
      "/comparison?limit=1",
      "/comparison?after={next}",
    ]
    before = paths.map(path => sam.get(path).body)

    for device in ["sda", "sdc"] { _ = record(ann, run_json(["0+512"], device)) }
    expect paths.map(path => sam.get("/datasets/x{path}").body) == before
    expect compared(sam, "x", "?block_size=4096")
      == ["sda,4096,4,100,400,22725,90000,44851", "sdb,4096,1,500,500,500,500,"]
    expect compared(sam, "x", "?device=sdc") == []
  })
}

test "comparison.csv has every page's rows, and is a file that a spreadsheet won't run" {
  with_server(() => {
    execute("""
      insert into run
      select n, (select id from st_member), now(), '=1+1', n, 1, 1, 1, 1, 0, '[]'
      from generate_series(1, 250) n
      """)
    root = sign_in("root")
    expect make(root, "x").status() == 201
    sheet = root.get("/datasets/x/comparison.csv")
    expect rows_of(sheet)[1..].map(row => row.join(","))
      == List.filled_by(250, at => "'=1+1,{at + 1},1,1,1,1,1,")
    expect sheet.body.starts_with("\u{feff}device,")
    expect sheet.header("content-disposition").contains("comparison.csv")
  })
}

test "only reviewers and admins reach datasets, and nobody changes or deletes one" {
  with_server(() => {
    Lab { root, rae, sam, ann, .. } = set_up_lab()
    expect make(rae, "paper-1").status() == 201
    for (caller, refusal) in [(ann, 403), (anonymous(), 401)] {
      expect caller.get("/datasets").status() == refusal
      for name in ["paper-1", "nope", "No%20pe"] {
        expect make(caller, name).status() == refusal
        for route in dataset_routes {
          expect caller.get("/datasets/{name}{route}").status() == refusal
        }
      }
    }

    for route in dataset_routes {
      expect root.get("/datasets/paper-1{route}").status() == 200
      for name in ["nope", "No%20pe"] { expect sam.get("/datasets/{name}{route}").status() == 404 }
    }

    expect root.patch("/datasets/paper-1", `{"name":"y"}`).status() == 405
    expect root.delete("/datasets/paper-1").status() == 405
  })
}

test "a dataset's downloads count towards a reviewer's two exports" {
  downloads = ["/runs.csv", "/datasets/all/runs.csv", "/datasets/all/comparison.csv"]
  stalled = each(downloads)
  with_server(() => {
    Lab { rae, sam, .. } = set_up_lab()

    // Each has its own row in the comparison, so that stalls too.
    execute("""
      insert into run
      select n, (select min(id) from st_member), now(), repeat(chr(66560), 200), n, 1, 1, 1, 1, 0, '[]'
      from generate_series(7, 306) n
      """)
    expect make(rae, "all").status() == 201
    for connection in ["one", "two"] { stall(rae, connection, stalled) }
    wait(100ms)

    for path in downloads { expect is_refused(rae.get(path), 429, "too_many_exports") }
    expect rae.get("/datasets/nope/runs.csv").status() == 404
    expect held_ids(sam.with_timeout(5s), "all", "?device=sdb") == [5]
  })
}

// ## Picking a dataset's runs

test "a dataset holds the runs that meet all of its fields, and its description has just those" {
  with_server(() => {
    Lab { rae, .. } = set_up_lab()
    cases: List<(Text, List<Int>)> = [
      (`"devices":["sda"],"members":["ann"]`, [1, 2]),
      (between(recorded_at(rae, 2), recorded_at(rae, 5)), [2, 3, 4]),
      (`"block_size":512`, [6]),
      (
        `"devices":["sdb","sda","sdb"],"members":["bo","ann","bo"],"block_size":4096`,
        [1, 2, 3, 4, 5],
      ),
      (between("0000-01-01T00:00:00Z", "9999-12-31T23:59:59.999999999Z"), [6, 1, 2, 3, 4, 5]),
      (`"until":"2100-01-01T02:00:00+02:00"`, [6, 1, 2, 3, 4, 5]),
    ]
    for at, (fields, ids) in cases {
      made = make(rae, "{at}", fields)
      expect made.body.ends_with("\"run_count\":{ids.size},{fields},\"exclude\":[]}")
      expect held_ids(rae, "{at}") == ids
    }

    expect compared(rae, "0") == ["sda,4096,2,100,150,150,200,71"]
  })
}

test "a list of over a thousand devices picks the same runs as a short one" {
  with_server(() => {
    root = sign_in("root")
    for device in [`"{a,\b}"`, "NULL", "sda", "SDA", "é"] {
      _ = record(root, run_json(["0+512"], device))
    }

    for repeats in [1, 251] {
      devices = [`"{a,\b}"`, "NULL", "sda", "é"].repeat(repeats)
      expect make(root, "{repeats}", "\"devices\":{json.encode(devices)}").status() == 201
      expect held_ids(root, "{repeats}") == [1, 2, 3, 5]
    }
  })
}

test "from and until are exact, however little they differ from a run's time" {
  with_server(() => {
    execute("""
      insert into run
      select n, (select id from st_member), '2027-01-01T00:00:00Z'::timestamptz + n * interval '1 us',
        'sda', 1, 1, 1, 1, 1, 0, '[]'
      from generate_series(1, 5) n
      """)
    root = sign_in("root")
    _ = make(root, "shown", between(recorded_at(root, 2), recorded_at(root, 4)))
    expect held_ids(root, "shown") == [2, 3]
    _ = make(
      root,
      "finer",
      between("2027-01-01T00:00:00.000002001Z", "2027-01-01T00:00:00.000004001Z"),
    )
    expect held_ids(root, "finer") == [3, 4]
  })
}

test "a malformed field gets 400, before a name that's in use gets 409" {
  with_server(() => {
    Lab { rae, .. } = set_up_lab()
    expect make(rae, "paper-1").status() == 201
    for fields in [
      `"devices":[]`,
      `"devices":null`,
      `"devices":"sda"`,
      `"devices":["sda "]`,
      `"device":"sda"`,
      `"members":[]`,
      `"members":[""]`,
      `"members":["a\u0000"]`,
      `"block_size":0`,
      `"block_size":[512]`,
      `"from":"2027-03-01"`,
      `"until":"2027-02-30T00:00:00Z"`,
      `"until":null`,
      `"choice":{}`,
      `"exclude":null`,
      `"exclude":[4]`,
      `"exclude":[{"id":4}]`,
      `"exclude":[{"id":4,"reason":""}]`,
      `"exclude":[{"id":4,"reason":"slow "}]`,
      `"exclude":[{"id":4,"reason":"slow","by":"rae"}]`,
      `"exclude":[{"id":4,"reason":"slow"},{"id":1,"reason":"slow"},{"id":4,"reason":"hot"}]`,
      excluding([4], "é".repeat(201)),
    ] {
      for name in ["paper-1", "x"] { expect make(rae, name, fields).status() == 400 }
    }

    expect is_refused(make(rae, "paper-1", `"devices":["sdc"]`), 409, "taken")
    expect listed_names(rae.get("/datasets")) == ["paper-1"]
  })
}

test "each listed device and member that has no run left is named, and nothing is kept" {
  with_server(() => {
    Lab { rae, .. } = set_up_lab()
    cases: List<(Text, Text)> = [
      (`"devices":["sda","sdc"]`, " for device sdc"),
      (`"members":["ann","anne"]`, " for member anne"),
      (`"members":["ann","Bo","rae"]`, " for member Bo, member rae"),
      (`"devices":["sda","sdb"],"members":["bo"]`, " for device sdb"),
      (`"members":["ann","bo"],"block_size":512`, " for member ann"),
      (`"devices":["sda"],"members":["anne"]`, " for device sda, member anne"),
      ("\"devices\":[\"sdb\"],{excluding([5])}", " for device sdb"),
      ("\"members\":[\"ann\",\"bo\"],{excluding([3, 4, 6])}", " for member bo"),
      (excluding([1, 2, 3, 4, 5, 6]), ""),
      (`"block_size":1`, ""),
      (between(recorded_at(rae, 2), recorded_at(rae, 2)), ""),
    ]
    for (fields, named) in cases {
      refused = make(rae, "x", fields)
      expect is_refused(refused, 422, "no_runs")
      expect refused.text_at("error") == "no run is left{named}"
    }

    made = make(rae, "x")
    expect made.int_at("run_count") == 6 and made.json_at("exclude") == "[]"
  })
}

fn by_members(names: [Str]) -> Text { "\"members\":{json.encode(names)}" }

test "a member can be picked though their name begins as one of the library's own ids does" {
  with_server(() => {
    rae = set_up_lab().rae
    for name in ["visitor:kim", "key:lab", "Ext:Kim"] {
      _ = record(add_member(name), run_json(["0+512"]))
    }

    expect make(rae, "kims", by_members(["visitor:kim", "Ext:Kim"])).status() == 201
    expect make(rae, "lab", by_members(["key:lab"])).status() == 201
    expect held_ids(rae, "kims") == [7, 9] and held_ids(rae, "lab") == [8]

    expect is_refused(make(rae, "x", by_members(["visitor:lee"])), 422, "no_runs")
    expect make(rae, "x", by_members([""])).status() == 400
  })
}

// Random text seldom begins with something that's special to the library or to Postgres.
const name_beginnings: List<Text> = ["", "Ext:", "key:", "TENANT:", "visitor:", "NULL", `{"a,`]

type NameEnd = Text where it.size <= 64

test "whatever member and device /runs shows, a dataset can pick by those names" (ending: NameEnd) {
  set_time_limit(120s)
  name = "{each(name_beginnings)}{ending}"
  with_server(() => {
    root = sign_in("root")
    _ = record(root, run_json(["0+512"], "a disk that only root has used"))
    invited = invite(root, name)
    if invited.status() is 400 | 409 { return }  // Nobody can join under that name.

    expect join(invited.text_at("code"), "any password").status() == 204
    member = as_user("newcomer").with_login(try_sign_in(name, "any password"))
    shown = root.get("/runs/{record(member, run_json(["0+512"], name))}")
    for field in ["member", "device"] {
      expect make(root, field, "\"{field}s\":[{shown.json_at(field)}]").status() == 201
      expect held_ids(root, field) == [2]
    }
  })
}

test "an excluded run is left out of that dataset, and of nothing else" {
  with_server(() => {
    Lab { rae, sam, .. } = set_up_lab()
    made = make(rae, "paper-1", excluding([4]))
    expect made.status() == 201 and made.text_at("made_by") == "rae"
    expect made.body.ends_with(`"run_count":5,"exclude":[{"id":4,"reason":"mistyped throughput"}]}`)
    expect sam.get("/datasets/paper-1").body == made.body

    expect held_ids(sam, "paper-1") == [6, 1, 2, 3, 5]
    expect rows_of(sam.get("/datasets/paper-1/runs.csv"))
      == exported(sam).filter(row => row[0] != "4")
    expect compared(sam, "paper-1") == [
      "sda,512,1,70,70,70,70,",
      "sda,4096,3,100,200,300,600,265",
      "sdb,4096,1,500,500,500,500,",
    ]
    expect held_ids(sam, "paper-1", "?device=sdb") == [5]
    expect compared(sam, "paper-1", "?device=sdb") == ["sdb,4096,1,500,500,500,500,"]

    whole = sam.get("/comparison")
    expect figures_at(whole, 1) == [4096, 4, 100, 400, 22_725, 90_000]
    expect whole.int_at("items.1.stddev") == 44_851 and whole.json_at("items.2.stddev") == "null"
    expect sam.get("/runs/4").status() == 200 and make(sam, "other").int_at("run_count") == 6
  })
}

test "exclusions are described in order of id, and may fill a body of over 64 KiB" {
  with_server(() => {
    execute(many_runs)
    (root, reason) = (sign_in("root"), "𐐀".repeat(200))
    ids = List.filled_by(100, at => 2 * at + 1)
    made = make(root, "x", excluding(ids.reversed(), reason))
    expect made.body.ends_with("\"run_count\":3900,{excluding(ids, reason)}}")
    expect held_ids(root, "x") == List.filled_by(4000, at => at + 1).filter(id => not ids.has(id))
  })
}

test "the lowest excluded id that isn't a picked run's is named, after 409 and before no_runs" {
  with_server(() => {
    Lab { rae, .. } = set_up_lab()
    expect make(rae, "paper-1").status() == 201
    cases: List<(Text, List<Int>, Int)> = [
      (`"devices":["sdb"],`, [99, 4], 4),
      (`"devices":["sdb"],`, [5, 100, 99], 99),
      (`"devices":["sdc"],`, [7], 7),
      (`"members":["ann"],`, [1, 3], 3),
      ("", [Int.max_value(), 1], Int.max_value()),
      ("", [0, Int.min_value()], Int.min_value()),
    ]
    for (fields, ids, lowest) in cases {
      refused = make(rae, "x", fields + excluding(ids))
      expect is_refused(refused, 422, "bad_exclusion") and refused.int_at("id") == lowest
      expect is_refused(make(rae, "paper-1", fields + excluding(ids)), 409, "taken")
    }

    expect listed_names(rae.get("/datasets")) == ["paper-1"]
  })
}

test "a dataset's standard deviation is exact, and a spreadsheet doesn't round it" {
  with_server(() => {
    Lab { rae, ann, .. } = set_up_lab()
    for (device, highest) in [("tiny", 1), ("huge", Int.max_value())] {
      for speed in [0, 0, 0, highest] { _ = record(ann, run_json(["0+512"], device, 4096, speed)) }
    }

    expect make(rae, "x", `"devices":["tiny","huge"]`).status() == 201
    expect compared(rae, "x").map(row => row.cut_last(',').1) == ["'4611686018427387904", "1"]
    expect rae.get("/comparison?device=tiny&device=huge").body
      == rae.get("/datasets/x/comparison").body
  })
}

// ## A dataset while the lab goes on

test "a dataset's answers outlast new runs, changes to the roster and a restart" {
  with_server(() => {
    Lab { root, rae, sam, ann, .. } = set_up_lab()
    expect make(rae, "paper-1", excluding([4])).status() == 201
    expect make(rae, "open-ended", `"until":"2100-01-01T00:00:00Z"`).int_at("run_count") == 6
    names = ["paper-1", "open-ended"]
    saved = names.map(name => answers_of(sam, name))

    _ = record(ann, run_json(["0+512"], "sda"))
    expect change(root, member_path(4), `{"disabled":true}`).status() == 204
    expect change(root, member_path(1), `{"role":"member"}`).status() == 204

    // Inviting Ann again mustn't respell the name on her runs.
    code = new_code(root, member_path(3)).text_at("code")
    expect invite(root, "Ann").status() == 409 and join(code, password_of("ann")).status() == 204
    kill()
    start([])
    expect names.map(name => answers_of(sam, name)) == saved
    expect rae.get("/datasets/paper-1").status() == 403

    expect make(sam, "by-bo", `"members":["bo"]`).status() == 201
    expect held_ids(sam, "by-bo") == [6, 3, 4]
    expect listed_names(sam.get("/datasets")) == ["by-bo", "open-ended", "paper-1"]
  })
}

test "a run that's saved late never joins a dataset, though its id and its time are early" {
  with_server(() => {
    root = sign_in("root")
    _ = record(root, run_json(["0+512"]))
    execute("select nextval('run_id_seq')")
    expect record(root, run_json(["0+512"])) == 3 and make(root, "x").status() == 201
    saved = answers_of(root, "x")

    execute("""
      insert into run
      select 2, member_id, recorded_at, device, block_size, 1, 1, 1, 1, 0, '[]' from run where id = 1
      """)
    expect answers_of(root, "x") == saved and held_ids(root, "x") == [1, 3]
  })
}

test "a run that's being recorded as a dataset is made is in for good or out for good" {
  set_time_limit(120s)
  lead = each(leads)
  with_server(() => {
    (root, ann) = (sign_in("root"), add_member("ann"))
    _ = record(ann, run_json(["0+512"]))
    (made, recorded) = race(
      lead,
      () => make(root, "x", `"devices":["nvme0n1"],"members":["ann"]`),
      () => ann.post("/runs", run_json(["0+512"])),
    )

    expect made.status() == 201 and recorded.status() == 201
    if made.int_at("run_count") == 1 {
      expect held_ids(root, "x") == [1] and lead != leads.last()
    } else {
      expect made.int_at("run_count") == 2
      expect held_ids(root, "x") == [1, recorded.int_at("id")] and lead != leads.first()
    }
  })
}

test "a host that I left makes no dataset once I've been told that it's signed out" {
  set_time_limit(120s)
  lead = each(leads)
  with_server(() => {
    (here, left) = (sign_in("root"), sign_in("root"))
    _ = record(here, run_json(["0+512"]))
    var made_by_then = 0
    (signed_out, made) = race(
      lead * 2,
      () => {
        reply = here.delete("/sessions/others")
        made_by_then = test_db.read_rows().count(row => row.table == "dataset")
        reply
      },
      () => make(left, "x"),
    )

    expect signed_out.status() == 204 and listed_names(here.get("/datasets")).size == made_by_then
    if made_by_then == 1 {
      expect made.status() == 201 and lead != leads.first()
    } else {
      expect made.status() == 401 and lead != leads.last()
    }
  })
}

test "a reviewer who's made a member can't finish a dataset that they were sending" {
  with_server(() => {
    Lab { root, rae, .. } = set_up_lab()
    (rae_path, slow) = (member_path(1), rae.with_slow_body(2s))
    (demoted, late) =
      race(1s, () => change(root, rae_path, `{"role":"member"}`), () => make(slow, "x"))
    expect demoted.status() == 204 and late.status() == 403
    expect listed_names(root.get("/datasets")) == []
  })
}

test "a dataset is kept whole or not at all, whatever fails" {
  set_time_limit(120s)
  with_server(() => {
    root = sign_in("root")
    for _ in 0..3 { _ = record(root, run_json(["0+512"])) }
    reply = simulate(() => make(root, "x", excluding([2])))
    expect becomes_true(1m, () => root.get("/datasets").end is :status(200))

    again = make(root, "x", excluding([2]))
    if reply.end is :status(201) {
      expect is_refused(again, 409, "taken") and root.get("/datasets/x").body == reply.body
    }

    expect root.get("/datasets/x").int_at("run_count") == 2 and held_ids(root, "x") == [1, 3]
  })
}

// ## Withdrawing a run

test "a withdrawn run is still shown as it was recorded, with who withdrew it, when and why" {
  with_server(() => {
    Lab { rae, ann, bo, .. } = set_up_lab()
    (run, lists, listed) = (bo.get("/runs/4"), bo.get("/runs/4/lists"), rae.get("/runs"))
    withdrawn = withdraw(bo, 4)
    at = withdrawn.text_at("withdrawal.at")
    withdrawal = "\{\"by\":\"bo\",\"at\":\"{at}\",\"reason\":\"mistyped\"}"
    expect withdrawn.status() == 200
    expect withdrawn.body == "{run.body.trim_suffix("}")},\"withdrawal\":{withdrawal}}"

    for caller in [bo, rae] {
      expect caller.get("/runs/4").body == withdrawn.body
      expect caller.get("/runs/4/lists").body == lists.body
    }

    expect rae.get("/runs").body == listed.body.replace(run.body, withdrawn.body)
    expect ann.get("/runs/4").status() == 404 and ann.get("/runs/4/lists").status() == 404

    wait(10ms)
    expect recorded_at(rae, 6) < at < recorded_at(rae, record(bo, run_json(["0+512"])))
  })
}

test "a member sees who withdrew their run, and their other runs have no withdrawal" {
  with_server(() => {
    Lab { rae, ann, .. } = set_up_lab()
    expect withdraw_with_password(rae, 5).status() == 200
    page = ann.get("/runs")
    expect listed_ids(page) == [5, 2, 1] and page.text_at("items.0.withdrawal.by") == "rae"
    expect page.body.count("withdrawal") == 1
  })
}

test "a member can't withdraw another's run, or tell it from one that doesn't exist" {
  with_server(() => {
    Lab { rae, ann, bo, .. } = set_up_lab()
    expect withdraw(bo, 4).status() == 200
    missing = withdraw(ann, 99)
    for id in ["3", "4", "99", "0", "-1", most, "x"] {
      refused = ann.post("/runs/{id}/withdrawal", `{"reason":"mistyped"}`)
      expect refused.status() == 404 and refused.body == missing.body
    }

    expect withdraw(rae, 99).body == missing.body and withdraw(anonymous(), 1).status() == 401
    expect withdrawn_ids(rae) == [4]
  })
}

test "a malformed withdrawal gets 400, before 404 or 409" {
  with_server(() => {
    Lab { rae, ann, .. } = set_up_lab()
    longest = "𐐀".repeat(200)
    expect withdraw(ann, 2, longest).text_at("withdrawal.reason") == longest
    for body in [
      "",
      `{}`,
      `{"reason":""}`,
      `{"reason":"x","id":1}`,
      `{"reason":null}`,
      `{"reason":7}`,
      `{"reason":"x","password":7}`,
      `{"reason":"","password":"a wrong one"}`,
      `{"reason":"slow "}`,
      `{"reason":"a\u0000"}`,
      "\{\"reason\":\"{"é".repeat(201)}\"}",
    ] {
      for id in ["1", "2", "3", "99", most, "x"] {
        expect ann.post("/runs/{id}/withdrawal", body).status() == 400
      }
    }

    expect withdrawn_ids(rae) == [2]
  })
}

test "the first withdrawal stands, even after a restart or a repeat with the same key" {
  with_server(() => {
    Lab { rae, bo, .. } = set_up_lab()
    with_key = bo.with_header("idempotency-key", "k")
    first = withdraw(with_key, 4)
    wait(1s)
    expect is_refused(withdraw_with_password(rae, 4, "again"), 409, "already_withdrawn")
    expect is_refused(withdraw(with_key, 4), 409, "already_withdrawn")

    kill()
    start([])
    expect rae.get("/runs/4").body == first.body and first.text_at("withdrawal.by") == "bo"
  })
}

test "nobody edits or undoes a withdrawal, not even another program" {
  with_server(() => {
    Lab { root, bo, .. } = set_up_lab()
    withdrawn = withdraw(bo, 4)
    expect root.patch("/runs/4/withdrawal", `{"reason":"other"}`).status() == 405
    expect root.delete("/runs/4/withdrawal").status() == 405
    expect execute("update withdrawal set reason = 'other'") fails e
      and "{e}".contains("withdrawal_is_never_changed")
    expect execute("delete from withdrawal") fails e
      and "{e}".contains("withdrawal_is_never_deleted")
    expect root.get("/runs/4").body == withdrawn.body
  })
}

// ## A withdrawal's password

test "withdrawing another's run needs the caller's own password every time, even an admin's" {
  with_server(() => {
    Lab { root, rae, .. } = set_up_lab()
    for caller in [rae, root] { expect needs_password(withdraw(caller, 4)) }
    expect is_bad_password(withdraw_with(password_of("bo"), rae, 4))
    expect figures_at(rae.get("/comparison"), 1) == [4096, 4, 100, 400, 22_725, 90_000]

    withdrawn = withdraw_with(password_of("rae"), rae, 4)
    expect withdrawn.status() == 200 and withdrawn.text_at("withdrawal.by") == "rae"
    expect figures_at(rae.get("/comparison"), 1) == [4096, 3, 100, 200, 300, 600]

    expect needs_password(withdraw(rae, 4))
    expect is_refused(withdraw_with(password_of("rae"), rae, 4), 409, "already_withdrawn")
  })
}

test "withdrawing one's own run needs no password, but a wrong one is refused before 404" {
  with_server(() => {
    Lab { rae, ann, .. } = set_up_lab()
    missing = withdraw(ann, 99)
    for id in [3, 99] {
      for refused in [withdraw(ann, id), withdraw_with(password_of("ann"), ann, id)] {
        expect refused.status() == 404 and refused.body == missing.body
      }
    }

    for id in [1, 3, 99] { expect is_bad_password(withdraw_with(wrong, ann, id)) }
    expect is_bad_password(ann.post("/runs/x/withdrawal", `{"reason":"x","password":""}`))
    expect withdraw(rae, 99).body == missing.body

    expect withdraw(ann, 1).status() == 200
    expect withdraw_with(password_of("ann"), ann, 2).status() == 200
    expect record(rae, run_json(["0+512"])) == 7 and withdraw(rae, 7).status() == 200
    expect withdrawn_ids(rae) == [7, 2, 1]
  })
}

test "a withdrawal's password is never saved, logged or sent back, whatever the answer" {
  with_server(() => {
    rae = set_up_lab().rae.with_header("idempotency-key", "1")
    (since, password) = (checkpoint(), password_of("rae"))
    replies = [
      withdraw_with(password, rae, 1),
      withdraw_with(password, rae, 1),
      withdraw_with(password, rae, 99),
      withdraw_with("{password}?", rae, 2),
      withdraw_with(password, rae, 2, reason: ""),
      rae.post("/runs/2/withdrawal", "\{\"password\":\"{password}\",\"reason\":"),
    ]

    expect replies.map(reply => reply.status()) == [200, 409, 404, 403, 400, 400]
    expect not replies.any(reply => reply.contains(password))
    expect since.places_reached(password) == [] and count_writes_containing(password) == 0
  })
}

test "a reviewer who loses her role or session while her password is held back withdraws nothing" {
  (removal, refusal) = each((`{"role":"member"}`, 403), (`{"disabled":true}`, 401))
  with_server(() => {
    Lab { root, rae, .. } = set_up_lab()
    rae_path = member_path(1)
    _ = guess_in_turn(rae, "", List.filled(5, PasswordRoute.withdraw))
    (removed, late) = race(
      500ms,
      () => change(root, rae_path, removal),
      () => withdraw_with(password_of("rae"), rae, 1),
    )

    expect removed.status() == 204 and late.status() == refusal and withdrawn_ids(root) == []
  })
}

test "a member whose guesses are being held back still withdraws their own run at once" {
  with_server(() => {
    Lab { ann, .. } = set_up_lab()
    _ = guess_in_turn(ann, "", List.filled(6, PasswordRoute.withdraw))
    expect withdraw(ann.with_timeout(500ms), 1).status() == 200
  })
}

// ## What a withdrawn run counts in

test "the comparison and the export leave out a withdrawn run, even after a restart" {
  with_server(() => {
    Lab { rae, bo, .. } = set_up_lab()
    before = exported(rae)
    expect withdraw(bo, 4).status() == 200
    for _ in 0..2 {
      expect comparison(rae) == [
        "sda,512,1,70,70,70,70,null",
        "sda,4096,3,100,200,300,600,265",
        "sdb,4096,1,500,500,500,500,null",
      ]
      expect exported(rae) == before.filter(row => row[0] != "4")
      expect exported(rae).map(row => row[0]) == ["id", "6", "1", "2", "3", "5"]
      kill()
      start([])
    }
  })
}

test "a comparison's row goes once it has no run left" {
  with_server(() => {
    Lab { rae, .. } = set_up_lab()
    (rows, header) = (comparison(rae), exported(rae)[0])
    expect withdraw_with_password(rae, 5).status() == 200
    expect comparison(rae) == rows[..2] and comparison(rae, "?device=sdb") == []
    expect exported(rae, "?device=sdb") == [header]
    expect listed_ids(rae.get("/runs?device=sdb")) == [5]
  })
}

test "an admin can withdraw a disabled member's runs" {
  with_server(() => {
    Lab { root, rae, ann, bo, .. } = set_up_lab()
    expect change(root, member_path(4), `{"disabled":true}`).status() == 204
    expect withdraw(bo, 3).status() == 401
    for (caller, id) in [(root, 3), (root, 4), (root, 6), (ann, 1)] {
      expect withdraw_with_password(caller, id).status() == 200
    }

    expect comparison(rae) == ["sda,4096,1,200,200,200,200,null", "sdb,4096,1,500,500,500,500,null"]
  })
}

test "a retry doesn't bring a withdrawn run back, but it can be recorded again" {
  with_server(() => {
    Lab { rae, ann, .. } = set_up_lab()
    (with_key, body) =
      (ann.with_header("idempotency-key", "k"), run_json(["0+512"], "sda", 4096, 300))
    expect record(with_key, body) == 7 and withdraw(with_key, 7).status() == 200

    repeat = with_key.post("/runs", body)
    expect repeat.status() == 201 and repeat.int_at("id") == 7 and withdrawn_ids(ann) == [7]
    expect figures_at(rae.get("/comparison"), 1) == [4096, 4, 100, 400, 22_725, 90_000]

    again = ann.post("/runs", body)
    expect again.status() == 201 and again.int_at("id") == 8
    expect figures_at(rae.get("/comparison"), 1) == [4096, 5, 100, 300, 18_240, 90_000]
  })
}

test "a dataset keeps its runs, byte for byte, even once they've all been withdrawn" {
  with_server(() => {
    Lab { rae, sam, .. } = set_up_lab()
    expect make(rae, "paper-1", excluding([3])).status() == 201
    (saved, listed) = (answers_of(sam, "paper-1"), sam.get("/datasets").body)
    for id in 1..=6 {
      expect withdraw_with_password(rae, id).status() == 200
      expect answers_of(sam, "paper-1") == saved and sam.get("/datasets").body == listed
    }

    expect comparison(sam) == [] and is_refused(make(rae, "x"), 422, "no_runs")
  })
}

test "a new dataset doesn't pick a withdrawn run" {
  with_server(() => {
    Lab { rae, .. } = set_up_lab()
    for id in [4, 5] { expect withdraw_with_password(rae, id).status() == 200 }
    expect make(rae, "all").int_at("run_count") == 4 and held_ids(rae, "all") == [6, 1, 2, 3]

    stray = make(rae, "x", excluding([1, 4]))
    expect is_refused(stray, 422, "bad_exclusion") and stray.int_at("id") == 4
    emptied = make(rae, "x", `"devices":["sda","sdb"]`)
    expect is_refused(emptied, 422, "no_runs")
    expect emptied.text_at("error") == "no run is left for device sdb"
  })
}

// ## A withdrawal while the lab goes on

test "if two withdraw a run at once, exactly one does, and is named" {
  with_server(() => {
    Lab { rae, bo, .. } = set_up_lab()
    callers = [bo, rae]
    replies =
      simulate(only: [], () => tasks.map_index(2, i => withdraw_with_password(callers[i], 3)))
    expect replies.map(reply => reply.status()).sorted() == [200, 409]

    shown = rae.get("/runs/3")
    for i, reply in replies {
      expect is_refused(reply, 409, "already_withdrawn")
        or reply.body == shown.body and shown.text_at("withdrawal.by") == callers[i].name
    }
  })
}

test "a withdrawal is kept once it's confirmed, and touches no other run, whatever fails" {
  set_time_limit(120s)
  with_server(() => {
    root = sign_in("root")
    for _ in 0..3 { _ = record(root, run_json(["0+512"])) }
    reply = simulate(() => withdraw(root, 2))
    expect becomes_true(1m, () => root.get("/runs").end is :status(200))

    again = withdraw(root, 2)
    if reply.end is :status(200) {
      expect is_refused(again, 409, "already_withdrawn") and root.get("/runs/2").body == reply.body
    }

    expect withdrawn_ids(root) == [2]
  })
}

test "a reviewer who's made a member can't finish withdrawing another's run" {
  with_server(() => {
    Lab { root, rae, .. } = set_up_lab()
    (rae_path, slow) = (member_path(1), rae.with_slow_body(2s))
    (demoted, late) = race(
      1s,
      () => change(root, rae_path, `{"role":"member"}`),
      () => withdraw_with_password(slow, 1),
    )
    expect demoted.status() == 204 and late.status() == 403
    expect withdraw_with_password(rae, 1).status() == 404 and withdrawn_ids(root) == []
  })
}

test "a host that I left withdraws no run once I've been told that it's signed out" {
  set_time_limit(120s)
  lead = each(leads)
  with_server(() => {
    (here, left) = (sign_in("root"), sign_in("root"))
    id = record(here, run_json(["0+512"]))
    var withdrawn_by_then = 0
    (signed_out, withdrawn) = race(
      lead,
      () => {
        reply = here.delete("/sessions/others")
        withdrawn_by_then = test_db.read_rows().count(row => row.table == "withdrawal")
        reply
      },
      () => withdraw(left, id),
    )

    expect signed_out.status() == 204 and withdrawn_ids(here).size == withdrawn_by_then
    if withdrawn_by_then == 1 {
      expect withdrawn.status() == 200 and lead != leads.first()
    } else {
      expect withdrawn.status() == 401 and lead != leads.last()
    }
  })
}

test "a run that's withdrawn as a dataset is made is in for good, or was never picked" {
  set_time_limit(120s)
  lead = each(leads)
  with_server(() => {
    root = sign_in("root")
    for device in ["sda", "sdb"] { _ = record(root, run_json(["0+512"], device)) }
    (made, withdrawn) =
      race(lead, () => make(root, "x", `"devices":["sda","sdb"]`), () => withdraw(root, 2))

    expect withdrawn.status() == 200
    if made.status() == 201 {
      expect made.int_at("run_count") == 2 and held_ids(root, "x") == [1, 2]
      expect lead != leads.last()
    } else {
      expect is_refused(made, 422, "no_runs") and lead != leads.first()
    }
  })
}

test "an export that's under way keeps a run that's withdrawn meanwhile" {
  with_server(() => {
    execute(wide_runs)
    root = sign_in("root")
    stall(root, "one")
    wait(100ms)
    expect withdraw(root, 300).status() == 200
    expect read_to_end("one").body.count(",root,") == 300 and exported(root).size == 1 + 299
  })
}

// ## Datasets against a plain model

type Drive = sda | sdb | sdc
type Author = ann | bo
type RunId = Int where 1 <= it <= 9

table Block | size: Int {
  small     | 512
  large     | 4096
}

data ModelRun { id: Int, author: Author, device: Drive, block: Block }

// An empty list isn't sent. `from` and `until` are the runs whose times are sent.
data ModelChoice {
  devices: Few<Drive>,
  members: Few<Author>,
  block: Block?,
  from: RunId?,
  until: RunId?,
  excluded: Few<RunId>,
}

type Few<T> = List<T> where it.size <= 2

fn ModelChoice.fields(self, reviewer: TestClient) -> Text {
  var fields = List<Text>()
  if not @devices.is_empty() {
    fields.push("\"devices\":{json.encode(@devices.map(device => device.name))}")
  }

  if not @members.is_empty() {
    fields.push("\"members\":{json.encode(@members.map(member => member.name))}")
  }

  if @block is some(block) { fields.push("\"block_size\":{block.size}") }
  if @from is some(id) { fields.push("\"from\":\"{recorded_at(reviewer, id)}\"") }
  if @until is some(id) { fields.push("\"until\":\"{recorded_at(reviewer, id)}\"") }
  if not @excluded.is_empty() { fields.push(excluding(@excluded)) }
  fields.join(",")
}

// It works out the right reply from the rules, with none of the server's code. Returns the ids
// that the dataset has to hold, in its export's order, or none if it's refused.
fn ModelChoice.expect_reply(self, reply: Reply, runs: [ModelRun]) -> List<Int>? {
  if @excluded is [one, other] and one == other {
    expect reply.status() == 400
    return none
  }

  picked = runs.filter(run => {
    (@devices.is_empty() or @devices.has(run.device))
      and (@members.is_empty() or @members.has(run.author))
      and (@block is none or @block == run.block)
      and run.id >= (@from else 0)
      and run.id < (@until else Int.max_value())
  })

  if @excluded.filter(id => not picked.any(run => run.id == id)).min() is some(lowest) {
    expect is_refused(reply, 422, "bad_exclusion") and reply.int_at("id") == lowest
    return none
  }

  left = picked.filter(run => not @excluded.any(id => id == run.id))
  missing = @devices.filter(device => not left.any(run => run.device == device)).map(it => it.name)
    + @members.filter(member => not left.any(run => run.author == member)).map(it => it.name)
  if left.is_empty() or not missing.is_empty() {
    expect is_refused(reply, 422, "no_runs")
    for name in ["sda", "sdb", "sdc", "ann", "bo"] {
      expect reply.text_at("error").contains(name) == missing.has(name)
    }

    return none
  }

  expect reply.status() == 201 and reply.int_at("run_count") == left.size
  left.sorted_by(run => (run.device.name, run.block.size, run.id)).map(run => run.id)
}

type DatasetStep =
  | record(Author, Drive, Block, is_sound: Bool)
  | withdraw(RunId)
  | make(ModelChoice)

type DatasetSteps = List<DatasetStep> where it.size <= 16

test "each dataset holds the runs that a plain model picks, and goes on holding just those" (
  steps: DatasetSteps,
) {
  set_time_limit(120s)
  with_server(() => {
    (root, authors) = (sign_in("root"), Author.all.map(author => add_member(author.name)))
    var runs = List<ModelRun>(), made = List<(Text, List<Int>, List<Text>)>()

    // With nine varied runs first, most choices pick some, and each RunId is a run's.
    var first = List<DatasetStep>()
    for n in 0..9 {
      first.push(:record(Author.all[n % 2], Drive.all[n % 3], Block.all[n / 5], true))
    }

    for at, step in first + steps {
      match step {
        :record(author, device, block, is_sound) => {
          body = run_json([if is_sound { "0+512" } else { "1+512" }], device.name, block.size, at)
          reply = authors[Int(author)].post("/runs", body)
          if is_sound {
            runs.push(ModelRun { id: reply.int_at("id"), author, device, block })
          }

          wait(1ms)
        }
        :withdraw(id) => {
          expect withdraw_with_password(root, id).status()
            == if runs.any(run => run.id == id) { 200 } else { 409 }
          runs.retain(run => run.id != id)
        }
        :make(choice) => {
          reply = make(root, "{at}", choice.fields(root))
          ids = choice.expect_reply(reply, runs) else continue
          made.push(("{at}", ids, answers_of(root, "{at}")))
        }
      }
    }

    expect listed_names(root.get("/datasets")) == made.reversed().map(dataset => dataset.0)
    for (name, ids, answers) in made {
      expect held_ids(root, name) == ids and answers_of(root, name) == answers
    }
  })
}

// ## Withdrawals against a plain model

type Withdrawer = ann | bo | rae | root

// The lab has no runs after 6. Each attempt may send anyone's password, or none.
type Attempts = List<(Withdrawer, RunId, verdict.Reason, Withdrawer?)> where it.size <= 10

test "each withdrawal gets a plain model's answer, and changes only what the model does" (
  attempts: Attempts,
) {
  set_time_limit(120s)
  with_server(() => {
    Lab { root, rae, ann, bo, .. } = set_up_lab()
    owners: List<Withdrawer> = [:ann, :ann, :bo, :bo, :ann, :bo]
    var shown = List.filled_by(6, at => root.get("/runs/{at + 1}").body)
    var counted = exported(root)[1..].map(row => row)
    recorded = test_db.rows("select * from run order by id")

    for (who, id, reason, password_owner) in attempts {
      password = password_owner.map(owner => password_of(owner.name))
      reply = withdraw_with(password, [ann, bo, rae, root][Int(who)], id, reason)
      if password_owner is some(owner) and owner != who {
        expect is_bad_password(reply)
      } else if id > 6 or who is :ann | :bo and who != owners[id - 1] {
        expect reply.status() == 404
      } else if who != owners[id - 1] and password is none {
        expect needs_password(reply)
      } else if not counted.any(row => row[0] == "{id}") {
        expect is_refused(reply, 409, "already_withdrawn")
      } else {
        expect reply.status() == 200 and reply.body.starts_with(shown[id - 1].trim_suffix("}"))
        expect reply.text_at("withdrawal.by") == who.name
        expect reply.text_at("withdrawal.reason") == reason
        shown[id - 1] = reply.body
        counted.retain(row => row[0] != "{id}")
      }
    }

    expect root.get("/runs").body.contains("[{shown.reversed().join(",")}]")
    expect test_db.rows("select * from run order by id") == recorded
    expect exported(root)[1..] == counted

    rows = comparison(root)
    groups = counted.chunks_by(row => "{row[3]},{row[4]}").list()
    expect rows.size == groups.size
    for at, group in groups {
      expect rows[at].starts_with("{group[0][3]},{group[0][4]},{group.size},")
    }
  })
}

// ## Every route

fn set_up_member(name: Str) -> Customer {
  member = add_member(name)
  reviewer = add_member("reviewer of {name}", :reviewer)
  for speed in [100, 200] {
    _ = record(
      member,
      run_json(["0+512 1024+512", "{name.size << 40}+512"], "{name} disk", bytes_per_second: speed),
    )
  }

  _ = member.get("/runs?after={member.get("/runs?limit=1").text_at("next")}")
  new_password =
    json.object().put("old_password", password_of(name)).put("new_password", password_of(name))
  _ = member.post("/password", new_password.finish())

  // The test can't make up an admin's password, so it needs requests to copy.
  root = sign_in("root")
  invited = "/members/{invite(root, "guest of {name}").text_at("id")}"
  _ = change(root, invited, `{"role":"reviewer"}`)
  _ = new_code(root, invited)

  // Nor can it make up a dataset's fields so that they pick a run.
  ids = listed_ids(sign_in(name).get("/runs"))
  fields = [
    "\"devices\":[\"{name} disk\",\"{name} disk\"],\"members\":[\"{name}\",\"{name}\"]",
    between("2027-01-01T00:00:00Z", "2100-01-01T00:00:00Z"),
    `"block_size":4096`,
    excluding(ids[..1]),
  ]
  expect make(reviewer, "paper-of-{name.lower_ascii()}", fields.join(",")).status() == 201
  Customer {
    people: [sign_in(name), sign_in(name)],
    staff: [root, reviewer],
    staff_only: ["/members/*", "/comparison", "/runs.csv", "/datasets/*"],
    refused: [(reviewer, "/members/*")],
  }
}

// This finds each route by itself, including any that's added later, and fails if one member can
// see or change another's data.
test "each route keeps members apart" {
  set_time_limit(5m)
  access_test.run(with_server, set_up_member, [
    :shared_input("POST /join", "code"),  // A code works for whoever it was handed to.
  ])
}

// Ann's run is saved in one world and not in the other, and Bo must be sent the same bytes by every
// route. Ids count everyone's runs (see NOTES.md), so the other world uses up an id too.
test "a member's replies don't depend on another's run, apart from the id that it took" {
  set_time_limit(5m)
  two_worlds.run(with_server, worlds => {
    (ann, bo) = (add_member("ann"), add_member("bo"))
    _ = record(bo, run_json(["0+512"], "sda"))
    _ = worlds.secretly_either(
      owner: ann,
      outsiders: [bo, anonymous()],
      () => ann.post("/runs", run_json(["0+512"], "sda")),
      () => {
        execute("select nextval('run_id_seq')") catch e { panic("no id was taken: {e}") }
        ann.post("/runs", run_json(["1+512"], "sda"))
      },
    )

    // This is the same run as Ann's, in case a duplicate is treated differently.
    _ = record(bo, run_json(["0+512"], "sda"))
    _ = bo.get("/runs?after={bo.get("/runs?limit=1").text_at("next")}")
    worlds.also_get(["/runs/2", "/runs/2/lists", "/runs?device=sda&block_size=4096&limit=2"])
  })
}

test "a member's replies don't depend on whether another's run has been withdrawn" {
  set_time_limit(5m)
  two_worlds.run(with_server, worlds => {
    (ann, bo) = (add_member("ann"), add_member("bo"))
    for member in [ann, bo, bo] { _ = record(member, run_json(["0+512"], "sda")) }
    _ = worlds.secretly_either(
      owner: ann,
      outsiders: [bo, anonymous()],
      () => withdraw(ann, 1),
      () => withdraw(ann, 99),
    )

    for id in [1, 2] { _ = withdraw(bo, id) }
    worlds.also_get(["/runs/1", "/runs/1/lists", "/runs/2", "/runs?device=sda"])
  })
}
