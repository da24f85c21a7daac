// Who may withdraw a run, and what then happens to it.
import tasks
import server/scenarios {
  anonymous, becomes_true, checkpoint, count_writes_containing, kill, start, wait,
}
import /src/main { with_server }
import ./helpers/dataset_calls { answers_of, excluding, held_ids, make_dataset }
import ./helpers/guessing { PasswordRoute, guess_in_turn }
import ./helpers/people {
  add_member, change_member, member_path, password_of, sign_in, wrong_password,
}
import ./helpers/replies { is_bad_password, is_refused, listed_ids, needs_password }
import ./helpers/reviews { comparison, exported, figures_at, read_to_end, stall }
import ./helpers/runs {
  Lab, most, record, recorded_at, run_json, set_up_lab, withdraw, withdraw_with_own_password,
  withdrawn_ids,
}
import ./helpers/tables { execute, insert_wide_runs }
import ./helpers/timing { leads, race }

with main

test "a withdrawn run is still shown as it was recorded, with who withdrew it, when and why" {
  with_server(() => {
    Lab { rae, ann, bo, .. } = set_up_lab()
    (run, lists, listed) = (bo.get("/runs/4"), bo.get("/runs/4/lists"), rae.get("/runs"))
    withdrawn = withdraw(bo, 4)
    at = withdrawn.text_at("withdrawal.at")
    withdrawal = "\{\"by\":\"bo\",\"at\":\"{at}\",\"reason\":\"mistyped\"}"
    expect withdrawn.status() == 200
    expect withdrawn.body == "{run.body.trim_suffix("}")},\"withdrawal\":{withdrawal}}"

    for caller in [bo, rae] {
      expect caller.get("/runs/4").body == withdrawn.body
      expect caller.get("/runs/4/lists").body == lists.body
    }

    expect rae.get("/runs").body == listed.body.replace(run.body, withdrawn.body)
    expect ann.get("/runs/4").status() == 404 and ann.get("/runs/4/lists").status() == 404

    wait(10ms)
    expect recorded_at(rae, 6) < at < recorded_at(rae, record(bo, run_json(["0+512"])))
  })
}

test "a member sees who withdrew their run, and their other runs have no withdrawal" {
  with_server(() => {
    Lab { rae, ann, .. } = set_up_lab()
    expect withdraw_with_own_password(rae, 5).status() == 200
    page = ann.get("/runs")
    expect listed_ids(page) == [5, 2, 1] and page.text_at("items.0.withdrawal.by") == "rae"
    expect page.body.count("withdrawal") == 1
  })
}

test "a member can't withdraw another's run, or tell it from one that doesn't exist" {
  with_server(() => {
    Lab { rae, ann, bo, .. } = set_up_lab()
    expect withdraw(bo, 4).status() == 200
    missing = withdraw(ann, 99)
    for id in ["3", "4", "99", "0", "-1", most, "x"] {
      refused = ann.post("/runs/{id}/withdrawal", `{"reason":"mistyped"}`)
      expect refused.status() == 404 and refused.body == missing.body
    }

    expect withdraw(rae, 99).body == missing.body and withdraw(anonymous(), 1).status() == 401
    expect withdrawn_ids(rae) == [4]
  })
}

test "a malformed withdrawal gets 400, before 404 or 409" {
  with_server(() => {
    Lab { rae, ann, .. } = set_up_lab()
    longest = "𐐀".repeat(200)
    expect withdraw(ann, 2, longest).text_at("withdrawal.reason") == longest
    for body in [
      "",
      `{}`,
      `{"reason":""}`,
      `{"reason":"x","id":1}`,
      `{"reason":null}`,
      `{"reason":7}`,
      `{"reason":"x","password":7}`,
      `{"reason":"","password":"a wrong one"}`,
      `{"reason":"slow "}`,
      `{"reason":"a\u0000"}`,
      "\{\"reason\":\"{"é".repeat(201)}\"}",
    ] {
      for id in ["1", "2", "3", "99", most, "x"] {
        expect ann.post("/runs/{id}/withdrawal", body).status() == 400
      }
    }

    expect withdrawn_ids(rae) == [2]
  })
}

test "the first withdrawal stands, even after a restart or a repeat with the same key" {
  with_server(() => {
    Lab { rae, bo, .. } = set_up_lab()
    with_key = bo.with_header("idempotency-key", "k")
    first = withdraw(with_key, 4)
    wait(1s)
    expect is_refused(withdraw_with_own_password(rae, 4, "again"), 409, "already_withdrawn")
    expect is_refused(withdraw(with_key, 4), 409, "already_withdrawn")

    kill()
    start([])
    expect rae.get("/runs/4").body == first.body and first.text_at("withdrawal.by") == "bo"
  })
}

test "nobody edits or undoes a withdrawal, not even another program" {
  with_server(() => {
    Lab { root, bo, .. } = set_up_lab()
    withdrawn = withdraw(bo, 4)
    expect root.patch("/runs/4/withdrawal", `{"reason":"other"}`).status() == 405
    expect root.delete("/runs/4/withdrawal").status() == 405
    expect execute("update withdrawal set reason = 'other'") fails e
      and "{e}".contains("withdrawal_is_never_changed")
    expect execute("delete from withdrawal") fails e
      and "{e}".contains("withdrawal_is_never_deleted")
    expect root.get("/runs/4").body == withdrawn.body
  })
}

// ## A withdrawal's password

test "withdrawing another's run needs the caller's own password every time, even an admin's" {
  with_server(() => {
    Lab { root, rae, .. } = set_up_lab()
    for caller in [rae, root] { expect needs_password(withdraw(caller, 4)) }
    expect is_bad_password(withdraw(rae, 4, password: password_of("bo")))
    expect figures_at(rae.get("/comparison"), 1) == [4096, 4, 100, 400, 22_725, 90_000]

    withdrawn = withdraw_with_own_password(rae, 4)
    expect withdrawn.status() == 200 and withdrawn.text_at("withdrawal.by") == "rae"
    expect figures_at(rae.get("/comparison"), 1) == [4096, 3, 100, 200, 300, 600]

    expect needs_password(withdraw(rae, 4))
    expect is_refused(withdraw_with_own_password(rae, 4), 409, "already_withdrawn")
  })
}

test "withdrawing one's own run needs no password, but a wrong one is refused before 404" {
  with_server(() => {
    Lab { rae, ann, .. } = set_up_lab()
    missing = withdraw(ann, 99)
    for id in [3, 99] {
      for refused in [withdraw(ann, id), withdraw_with_own_password(ann, id)] {
        expect refused.status() == 404 and refused.body == missing.body
      }
    }

    for id in [1, 3, 99] {
      expect is_bad_password(withdraw(ann, id, password: wrong_password))
    }

    expect is_bad_password(ann.post("/runs/x/withdrawal", `{"reason":"x","password":""}`))
    expect withdraw(rae, 99).body == missing.body

    expect withdraw(ann, 1).status() == 200
    expect withdraw_with_own_password(ann, 2).status() == 200
    expect record(rae, run_json(["0+512"])) == 7 and withdraw(rae, 7).status() == 200
    expect withdrawn_ids(rae) == [7, 2, 1]
  })
}

test "a password that's null counts as not sent" {
  with_server(() => {
    (ann, rae) = (add_member("ann"), add_member("rae", :reviewer))
    expect record(ann, run_json(["0+512"], "sda", 4096, 100)) == 1
    body = `{"reason": "mistyped", "password": null}`
    expect needs_password(rae.post("/runs/1/withdrawal", body))
    expect ann.post("/runs/1/withdrawal", body).status() == 200
  })
}

test "a withdrawal's password is never saved, logged or sent back, whatever the answer" {
  with_server(() => {
    rae = set_up_lab().rae.with_header("idempotency-key", "1")
    (since, password) = (checkpoint(), password_of("rae"))
    replies = [
      withdraw(rae, 1, password: password),
      withdraw(rae, 1, password: password),
      withdraw(rae, 99, password: password),
      withdraw(rae, 2, password: "{password}?"),
      withdraw(rae, 2, reason: "", password: password),
      rae.post("/runs/2/withdrawal", "\{\"password\":\"{password}\",\"reason\":"),
    ]

    expect replies.map(reply => reply.status()) == [200, 409, 404, 403, 400, 400]
    expect not replies.any(reply => reply.contains(password))
    expect since.places_reached(password) == [] and count_writes_containing(password) == 0
  })
}

test "a reviewer who loses her role or session while her password is held back withdraws nothing" {
  (removal, refusal) = each((`{"role":"member"}`, 403), (`{"disabled":true}`, 401))
  with_server(() => {
    Lab { root, rae, .. } = set_up_lab()
    rae_path = member_path("rae")
    _ = guess_in_turn(rae, "", List.filled(5, PasswordRoute.withdraw))
    (removed, late) = race(
      500ms,
      () => change_member(root, rae_path, removal),
      () => withdraw_with_own_password(rae, 1),
    )

    expect removed.status() == 204 and late.status() == refusal and withdrawn_ids(root) == []
  })
}

test "a member whose guesses are being held back still withdraws their own run at once" {
  with_server(() => {
    Lab { ann, .. } = set_up_lab()
    _ = guess_in_turn(ann, "", List.filled(6, PasswordRoute.withdraw))
    expect withdraw(ann.with_timeout(500ms), 1).status() == 200
  })
}

// ## What a withdrawn run counts in

test "the comparison and the export leave out a withdrawn run, even after a restart" {
  with_server(() => {
    Lab { rae, bo, .. } = set_up_lab()
    before = exported(rae)
    expect withdraw(bo, 4).status() == 200
    for _ in 0..2 {
      expect comparison(rae) == [
        "sda,512,1,70,70,70,70,null",
        "sda,4096,3,100,200,300,600,265",
        "sdb,4096,1,500,500,500,500,null",
      ]
      expect exported(rae) == before.filter(row => row[0] != "4")
      expect exported(rae).map(row => row[0]) == ["id", "6", "1", "2", "3", "5"]
      kill()
      start([])
    }
  })
}

test "a comparison's row goes once it has no run left" {
  with_server(() => {
    Lab { rae, .. } = set_up_lab()
    (rows, header) = (comparison(rae), exported(rae)[0])
    expect withdraw_with_own_password(rae, 5).status() == 200
    expect comparison(rae) == rows[..2] and comparison(rae, "?device=sdb") == []
    expect exported(rae, "?device=sdb") == [header]
    expect listed_ids(rae.get("/runs?device=sdb")) == [5]
  })
}

test "an admin can withdraw a disabled member's runs" {
  with_server(() => {
    Lab { root, rae, ann, bo, .. } = set_up_lab()
    expect change_member(root, member_path("bo"), `{"disabled":true}`).status() == 204
    expect withdraw(bo, 3).status() == 401
    for (caller, id) in [(root, 3), (root, 4), (root, 6), (ann, 1)] {
      expect withdraw_with_own_password(caller, id).status() == 200
    }

    expect comparison(rae) == ["sda,4096,1,200,200,200,200,null", "sdb,4096,1,500,500,500,500,null"]
  })
}

test "a retry doesn't bring a withdrawn run back, but it can be recorded again" {
  with_server(() => {
    Lab { rae, ann, .. } = set_up_lab()
    (with_key, body) =
      (ann.with_header("idempotency-key", "k"), run_json(["0+512"], "sda", 4096, 300))
    expect record(with_key, body) == 7 and withdraw(with_key, 7).status() == 200

    repeat = with_key.post("/runs", body)
    expect repeat.status() == 201 and repeat.int_at("id") == 7 and withdrawn_ids(ann) == [7]
    expect figures_at(rae.get("/comparison"), 1) == [4096, 4, 100, 400, 22_725, 90_000]

    again = ann.post("/runs", body)
    expect again.status() == 201 and again.int_at("id") == 8
    expect figures_at(rae.get("/comparison"), 1) == [4096, 5, 100, 300, 18_240, 90_000]
  })
}

test "a dataset keeps its runs, byte for byte, even once they've all been withdrawn" {
  with_server(() => {
    Lab { rae, sam, .. } = set_up_lab()
    expect make_dataset(rae, "paper-1", excluding([3])).status() == 201
    (saved, listed) = (answers_of(sam, "paper-1"), sam.get("/datasets").body)
    for id in 1..=6 {
      expect withdraw_with_own_password(rae, id).status() == 200
      expect answers_of(sam, "paper-1") == saved and sam.get("/datasets").body == listed
    }

    expect comparison(sam) == [] and is_refused(make_dataset(rae, "x"), 422, "no_runs")
  })
}

test "a new dataset doesn't pick a withdrawn run" {
  with_server(() => {
    Lab { rae, .. } = set_up_lab()
    for id in [4, 5] { expect withdraw_with_own_password(rae, id).status() == 200 }
    expect make_dataset(rae, "all").int_at("run_count") == 4
      and held_ids(rae, "all") == [6, 1, 2, 3]

    stray = make_dataset(rae, "x", excluding([1, 4]))
    expect is_refused(stray, 422, "bad_exclusion") and stray.int_at("id") == 4
    emptied = make_dataset(rae, "x", `"devices":["sda","sdb"]`)
    expect is_refused(emptied, 422, "no_runs")
    expect emptied.text_at("error") == "no run is left for device sdb"
  })
}

// ## A withdrawal while the lab goes on

test "if two withdraw a run at once, exactly one does, and is named" {
  with_server(() => {
    Lab { rae, bo, .. } = set_up_lab()
    callers = [bo, rae]
    replies =
      simulate(only: [], () => tasks.map_index(2, i => withdraw_with_own_password(callers[i], 3)))
    expect replies.map(reply => reply.status()).sorted() == [200, 409]

    shown = rae.get("/runs/3")
    for i, reply in replies {
      expect is_refused(reply, 409, "already_withdrawn")
        or reply.body == shown.body and shown.text_at("withdrawal.by") == callers[i].name
    }
  })
}

test "a withdrawal is kept once it's confirmed, and touches no other run, whatever fails" {
  set_time_limit(120s)
  with_server(() => {
    root = sign_in("root")
    for _ in 0..3 { _ = record(root, run_json(["0+512"])) }
    reply = simulate(() => withdraw(root, 2))
    expect becomes_true(1m, () => root.get("/runs").end is :status(200))

    again = withdraw(root, 2)
    if reply.end is :status(200) {
      expect is_refused(again, 409, "already_withdrawn") and root.get("/runs/2").body == reply.body
    }

    expect withdrawn_ids(root) == [2]
  })
}

test "a reviewer who's made a member can't finish withdrawing another's run" {
  with_server(() => {
    Lab { root, rae, .. } = set_up_lab()
    (rae_path, slow) = (member_path("rae"), rae.with_slow_body(2s))
    (demoted, late) = race(
      1s,
      () => change_member(root, rae_path, `{"role":"member"}`),
      () => withdraw_with_own_password(slow, 1),
    )
    expect demoted.status() == 204 and late.status() == 403
    expect withdraw_with_own_password(rae, 1).status() == 404 and withdrawn_ids(root) == []
  })
}

test "a run that's withdrawn as a dataset is made is in for good, or was never picked" {
  set_time_limit(120s)
  lead = each(leads)
  with_server(() => {
    root = sign_in("root")
    for device in ["sda", "sdb"] { _ = record(root, run_json(["0+512"], device)) }
    (made, withdrawn) =
      race(lead, () => make_dataset(root, "x", `"devices":["sda","sdb"]`), () => withdraw(root, 2))

    expect withdrawn.status() == 200
    if made.status() == 201 {
      expect made.int_at("run_count") == 2 and held_ids(root, "x") == [1, 2]
      expect lead != leads.last()
    } else {
      expect is_refused(made, 422, "no_runs") and lead != leads.first()
    }
  })
}

test "an export that's under way keeps a run that's withdrawn meanwhile" {
  with_server(() => {
    insert_wide_runs()
    root = sign_in("root")
    stall(root, "one")
    wait(100ms)
    expect withdraw(root, 300).status() == 200
    expect read_to_end("one").body.count(",root,") == 300 and exported(root).size == 1 + 299
  })
}
