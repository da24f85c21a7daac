// Which runs a new dataset holds, and why one is refused.
import json
import server/scenarios { as_user }
import /src/main { with_server }
import ./helpers/dataset_calls { between, compared, excluding, held_ids, make_dataset }
import ./helpers/people { add_member, invite, join, sign_in, try_sign_in }
import ./helpers/replies { is_refused, listed_names, rows_of }
import ./helpers/reviews { exported, figures_at }
import ./helpers/runs { Lab, record, recorded_at, run_json, set_up_lab }
import ./helpers/tables { RawRun, insert_many_runs, insert_runs }

with main

test "a dataset holds the runs that meet all of its fields, and its description has just those" {
  with_server(() => {
    Lab { rae, .. } = set_up_lab()
    cases: List<(Text, List<Int>)> = [
      (`"devices":["sda"],"members":["ann"]`, [1, 2]),
      (between(recorded_at(rae, 2), recorded_at(rae, 5)), [2, 3, 4]),
      (`"block_size":512`, [6]),
      (
        `"devices":["sdb","sda","sdb"],"members":["bo","ann","bo"],"block_size":4096`,
        [1, 2, 3, 4, 5],
      ),
      (between("0000-01-01T00:00:00Z", "9999-12-31T23:59:59.999999999Z"), [6, 1, 2, 3, 4, 5]),
      (`"until":"2100-01-01T02:00:00+02:00"`, [6, 1, 2, 3, 4, 5]),
    ]
    for at, (fields, ids) in cases {
      made = make_dataset(rae, "{at}", fields)
      expect made.body.ends_with("\"run_count\":{ids.size},{fields},\"exclude\":[]}")
      expect held_ids(rae, "{at}") == ids
    }

    expect compared(rae, "0") == ["sda,4096,2,100,150,150,200,71"]
  })
}

test "a list of over a thousand devices picks the same runs as a short one" {
  with_server(() => {
    root = sign_in("root")
    for device in [`"{a,\b}"`, "NULL", "sda", "SDA", "é"] {
      _ = record(root, run_json(["0+512"], device))
    }

    for repeats in [1, 251] {
      devices = [`"{a,\b}"`, "NULL", "sda", "é"].repeat(repeats)
      expect make_dataset(root, "{repeats}", "\"devices\":{json.encode(devices)}").status() == 201
      expect held_ids(root, "{repeats}") == [1, 2, 3, 5]
    }
  })
}

test "from and until are exact, however little they differ from a run's time" {
  with_server(() => {
    insert_runs(List.filled_by(5, at => RawRun {
      recorded_at: "2027-01-01T00:00:00.00000{at + 1}Z",
    }))

    root = sign_in("root")
    _ = make_dataset(root, "shown", between(recorded_at(root, 2), recorded_at(root, 4)))
    expect held_ids(root, "shown") == [2, 3]
    _ = make_dataset(
      root,
      "finer",
      between("2027-01-01T00:00:00.000002001Z", "2027-01-01T00:00:00.000004001Z"),
    )
    expect held_ids(root, "finer") == [3, 4]
  })
}

test "a malformed field gets 400, before a name that's in use gets 409" {
  with_server(() => {
    Lab { rae, .. } = set_up_lab()
    expect make_dataset(rae, "paper-1").status() == 201
    for fields in [
      `"devices":[]`,
      `"devices":null`,
      `"devices":"sda"`,
      `"devices":["sda "]`,
      `"device":"sda"`,
      `"members":[]`,
      `"members":[""]`,
      `"members":["a\u0000"]`,
      `"block_size":0`,
      `"block_size":[512]`,
      `"from":"2027-03-01"`,
      `"until":"2027-02-30T00:00:00Z"`,
      `"until":null`,
      `"choice":{}`,
      `"exclude":null`,
      `"exclude":[4]`,
      `"exclude":[{"id":4}]`,
      `"exclude":[{"id":4,"reason":""}]`,
      `"exclude":[{"id":4,"reason":"slow "}]`,
      `"exclude":[{"id":4,"reason":"slow","by":"rae"}]`,
      `"exclude":[{"id":4,"reason":"slow"},{"id":1,"reason":"slow"},{"id":4,"reason":"hot"}]`,
      excluding([4], "é".repeat(201)),
    ] {
      for name in ["paper-1", "x"] { expect make_dataset(rae, name, fields).status() == 400 }
    }

    expect is_refused(make_dataset(rae, "paper-1", `"devices":["sdc"]`), 409, "taken")
    expect listed_names(rae.get("/datasets")) == ["paper-1"]
  })
}

test "each listed device and member that has no run left is named, and nothing is kept" {
  with_server(() => {
    Lab { rae, .. } = set_up_lab()
    cases: List<(Text, Text)> = [
      (`"devices":["sda","sdc"]`, " for device sdc"),
      (`"members":["ann","anne"]`, " for member anne"),
      (`"members":["ann","Bo","rae"]`, " for member Bo, member rae"),
      (`"devices":["sda","sdb"],"members":["bo"]`, " for device sdb"),
      (`"members":["ann","bo"],"block_size":512`, " for member ann"),
      (`"devices":["sda"],"members":["anne"]`, " for device sda, member anne"),
      ("\"devices\":[\"sdb\"],{excluding([5])}", " for device sdb"),
      ("\"members\":[\"ann\",\"bo\"],{excluding([3, 4, 6])}", " for member bo"),
      (excluding([1, 2, 3, 4, 5, 6]), ""),
      (`"block_size":1`, ""),
      (between(recorded_at(rae, 2), recorded_at(rae, 2)), ""),
    ]
    for (fields, named) in cases {
      refused = make_dataset(rae, "x", fields)
      expect is_refused(refused, 422, "no_runs")
      expect refused.text_at("error") == "no run is left{named}"
    }

    made = make_dataset(rae, "x")
    expect made.int_at("run_count") == 6 and made.json_at("exclude") == "[]"
  })
}

fn by_members(names: [Str]) -> Text { "\"members\":{json.encode(names)}" }

test "a member can be picked though their name begins as one of the library's own ids does" {
  with_server(() => {
    rae = set_up_lab().rae
    for name in ["visitor:kim", "key:lab", "Ext:Kim"] {
      _ = record(add_member(name), run_json(["0+512"]))
    }

    expect make_dataset(rae, "kims", by_members(["visitor:kim", "Ext:Kim"])).status() == 201
    expect make_dataset(rae, "lab", by_members(["key:lab"])).status() == 201
    expect held_ids(rae, "kims") == [7, 9] and held_ids(rae, "lab") == [8]

    expect is_refused(make_dataset(rae, "x", by_members(["visitor:lee"])), 422, "no_runs")
    expect make_dataset(rae, "x", by_members([""])).status() == 400
  })
}

// Random text seldom begins with something that's special to the library or to Postgres.
const name_beginnings: List<Text> = ["", "Ext:", "key:", "TENANT:", "visitor:", "NULL", `{"a,`]

type NameEnd = Text where it.size <= 64

test "whatever member and device /runs shows, a dataset can pick by those names" (ending: NameEnd) {
  set_time_limit(120s)
  name = "{each(name_beginnings)}{ending}"
  with_server(() => {
    root = sign_in("root")
    _ = record(root, run_json(["0+512"], "a disk that only root has used"))
    invited = invite(root, name)
    if invited.status() is 400 | 409 { return }  // Nobody can join under that name.

    expect join(invited.text_at("code"), "any password").status() == 204
    member = as_user("newcomer").with_login(try_sign_in(name, "any password"))
    shown = root.get("/runs/{record(member, run_json(["0+512"], name))}")
    for field in ["member", "device"] {
      expect make_dataset(root, field, "\"{field}s\":[{shown.json_at(field)}]").status() == 201
      expect held_ids(root, field) == [2]
    }
  })
}

test "an excluded run is left out of that dataset, and of nothing else" {
  with_server(() => {
    Lab { rae, sam, .. } = set_up_lab()
    made = make_dataset(rae, "paper-1", excluding([4]))
    expect made.status() == 201 and made.text_at("made_by") == "rae"
    expect made.body.ends_with(`"run_count":5,"exclude":[{"id":4,"reason":"mistyped throughput"}]}`)
    expect sam.get("/datasets/paper-1").body == made.body

    expect held_ids(sam, "paper-1") == [6, 1, 2, 3, 5]
    expect rows_of(sam.get("/datasets/paper-1/runs.csv"))
      == exported(sam).filter(row => row[0] != "4")
    expect compared(sam, "paper-1") == [
      "sda,512,1,70,70,70,70,",
      "sda,4096,3,100,200,300,600,265",
      "sdb,4096,1,500,500,500,500,",
    ]
    expect held_ids(sam, "paper-1", "?device=sdb") == [5]
    expect compared(sam, "paper-1", "?device=sdb") == ["sdb,4096,1,500,500,500,500,"]

    whole = sam.get("/comparison")
    expect figures_at(whole, 1) == [4096, 4, 100, 400, 22_725, 90_000]
    expect whole.int_at("items.1.stddev") == 44_851 and whole.json_at("items.2.stddev") == "null"
    expect sam.get("/runs/4").status() == 200
      and make_dataset(sam, "other").int_at("run_count") == 6
  })
}

test "exclusions are described in order of id, and may fill a body of over 64 KiB" {
  with_server(() => {
    insert_many_runs()
    (root, reason) = (sign_in("root"), "𐐀".repeat(200))
    ids = List.filled_by(100, at => 2 * at + 1)
    made = make_dataset(root, "x", excluding(ids.reversed(), reason))
    expect made.body.ends_with("\"run_count\":3900,{excluding(ids, reason)}}")
    expect held_ids(root, "x") == List.filled_by(4000, at => at + 1).filter(id => not ids.has(id))
  })
}

test "the lowest excluded id that isn't a picked run's is named, after 409 and before no_runs" {
  with_server(() => {
    Lab { rae, .. } = set_up_lab()
    expect make_dataset(rae, "paper-1").status() == 201
    cases: List<(Text, List<Int>, Int)> = [
      (`"devices":["sdb"],`, [99, 4], 4),
      (`"devices":["sdb"],`, [5, 100, 99], 99),
      (`"devices":["sdc"],`, [7], 7),
      (`"members":["ann"],`, [1, 3], 3),
      ("", [Int.max_value(), 1], Int.max_value()),
      ("", [0, Int.min_value()], Int.min_value()),
    ]
    for (fields, ids, lowest) in cases {
      refused = make_dataset(rae, "x", fields + excluding(ids))
      expect is_refused(refused, 422, "bad_exclusion") and refused.int_at("id") == lowest
      expect is_refused(make_dataset(rae, "paper-1", fields + excluding(ids)), 409, "taken")
    }

    expect listed_names(rae.get("/datasets")) == ["paper-1"]
  })
}

test "a dataset's standard deviation is exact, and a spreadsheet doesn't round it" {
  with_server(() => {
    Lab { rae, ann, .. } = set_up_lab()
    for (device, highest) in [("tiny", 1), ("huge", Int.max_value())] {
      for speed in [0, 0, 0, highest] { _ = record(ann, run_json(["0+512"], device, 4096, speed)) }
    }

    expect make_dataset(rae, "x", `"devices":["tiny","huge"]`).status() == 201
    expect compared(rae, "x").map(row => row.cut_last(',').1) == ["'4611686018427387904", "1"]
    expect rae.get("/comparison?device=tiny&device=huge").body
      == rae.get("/datasets/x/comparison").body
  })
}
