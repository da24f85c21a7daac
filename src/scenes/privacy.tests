// No route shows a member another's runs.
import json
import server/access_test { Customer }
import server/scenarios { anonymous }
import server/two_worlds
import /src/main { with_server }
import ./helpers/dataset_calls { between, excluding, make_dataset }
import ./helpers/people { add_member, change_member, invite, new_code, password_of, sign_in }
import ./helpers/replies { listed_ids }
import ./helpers/runs { record, run_json, withdraw }
import ./helpers/tables { execute }

with main

fn set_up_member(name: Str) -> Customer {
  member = add_member(name)
  reviewer = add_member("reviewer of {name}", :reviewer)
  for speed in [100, 200] {
    _ = record(
      member,
      run_json(["0+512 1024+512", "{name.size << 40}+512"], "{name} disk", bytes_per_second: speed),
    )
  }

  _ = member.get("/runs?after={member.get("/runs?limit=1").text_at("next")}")
  new_password =
    json.object().put("old_password", password_of(name)).put("new_password", password_of(name))
  _ = member.post("/password", new_password.finish())

  // The test can't make up an admin's password, so it needs requests to copy.
  root = sign_in("root")
  invited = "/members/{invite(root, "guest of {name}").text_at("id")}"
  _ = change_member(root, invited, `{"role":"reviewer"}`)
  _ = new_code(root, invited)

  // Nor can it make up a dataset's fields so that they pick a run.
  ids = listed_ids(sign_in(name).get("/runs"))
  fields = [
    "\"devices\":[\"{name} disk\",\"{name} disk\"],\"members\":[\"{name}\",\"{name}\"]",
    between("2027-01-01T00:00:00Z", "2100-01-01T00:00:00Z"),
    `"block_size":4096`,
    excluding(ids[..1]),
  ]
  expect make_dataset(reviewer, "paper-of-{name.lower_ascii()}", fields.join(",")).status() == 201
  Customer {
    people: [sign_in(name), sign_in(name)],
    staff: [root, reviewer],
    staff_only: ["/members/*", "/comparison", "/runs.csv", "/datasets/*"],
    refused: [(reviewer, "/members/*")],
  }
}

// This finds each route by itself, including any that's added later, and fails if one member can
// see or change another's data.
test "each route keeps members apart" {
  set_time_limit(5m)
  access_test.run(with_server, set_up_member, [
    :shared_input("POST /join", "code"),  // A code works for whoever it was handed to.
  ])
}

// Ann's run is saved in one world and not in the other, and Bo must be sent the same bytes by every
// route. Ids count everyone's runs (see NOTES.md), so the other world uses up an id too.
test "a member's replies don't depend on another's run, apart from the id that it took" {
  set_time_limit(5m)
  two_worlds.run(with_server, worlds => {
    (ann, bo) = (add_member("ann"), add_member("bo"))
    _ = record(bo, run_json(["0+512"], "sda"))
    _ = worlds.secretly_either(
      owner: ann,
      outsiders: [bo, anonymous()],
      () => ann.post("/runs", run_json(["0+512"], "sda")),
      () => {
        execute("select nextval('run_id_seq')") catch e { panic("no id was taken: {e}") }
        ann.post("/runs", run_json(["1+512"], "sda"))
      },
    )

    // This is the same run as Ann's, in case a duplicate is treated differently.
    _ = record(bo, run_json(["0+512"], "sda"))
    _ = bo.get("/runs?after={bo.get("/runs?limit=1").text_at("next")}")
    worlds.also_get(["/runs/2", "/runs/2/lists", "/runs?device=sda&block_size=4096&limit=2"])
  })
}

test "a member's replies don't depend on whether another's run has been withdrawn" {
  set_time_limit(5m)
  two_worlds.run(with_server, worlds => {
    (ann, bo) = (add_member("ann"), add_member("bo"))
    for member in [ann, bo, bo] { _ = record(member, run_json(["0+512"], "sda")) }
    _ = worlds.secretly_either(
      owner: ann,
      outsiders: [bo, anonymous()],
      () => withdraw(ann, 1),
      () => withdraw(ann, 99),
    )

    for id in [1, 2] { _ = withdraw(bo, id) }
    worlds.also_get(["/runs/1", "/runs/1/lists", "/runs/2", "/runs?device=sda"])
  })
}
