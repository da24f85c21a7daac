#!/usr/bin/env python3
# Has the built server withdraw runs on all of its cores, and then read a table full of withdrawals.
import json
from concurrent.futures import ThreadPoolExecutor

from lab import Server, add_reviewer, add_runs, call, execute, get, ids_in, make_dataset, sign_in

RUNS = 200_000
LONGEST_REASON = chr(66560) * 200

# No two are neighbors.
WITHDRAW_ODD_RUNS = """
    insert into withdrawal select id, member_id, now(), 'mistyped' from run where id % 2 = 1
    on conflict do nothing
    """


def withdraw(token, name, id):
    body = {"reason": LONGEST_REASON, "password": f"the password of {name}"}
    return call("POST", f"/runs/{id}/withdrawal", token, json.dumps(body))[0]


with Server():
    root = sign_in()
    add_runs(range(1, RUNS + 1))
    rae = sign_in(add_reviewer(root, "rae"))
    assert make_dataset(rae, "before")[0] == 201
    cited = get(rae, "/datasets/before/comparison.csv")

    # Both try to withdraw each odd run of the newest page.
    with ThreadPoolExecutor(32) as pool:
        tries = {
            id: {name: pool.submit(withdraw, token, name, id) for name, token in [("root", root), ("rae", rae)]}
            for id in range(RUNS - 99, RUNS, 2)
        }
    for run in json.loads(get(rae, "/runs"))["items"]:
        assert ("withdrawal" in run) == (run["id"] in tries)
        if "withdrawal" in run:
            statuses = {name: each.result() for name, each in tries[run["id"]].items()}
            assert sorted(statuses.values()) == [200, 409] and statuses[run["withdrawal"]["by"]] == 200
            assert run["withdrawal"]["reason"] == LONGEST_REASON

    execute(WITHDRAW_ODD_RUNS)
    left = list(range(2, RUNS + 1, 2))
    assert ids_in(get(rae, "/runs.csv")) == left
    [row] = json.loads(get(rae, "/comparison"))["items"]
    assert (row["runs"], row["min"], row["mean"]) == (RUNS // 2, 2, RUNS // 2 + 1)
    assert make_dataset(rae, "after", devices=["sda"], members=["root"])[0] == 201
    assert ids_in(get(rae, "/datasets/after/runs.csv")) == left
    assert get(rae, "/datasets/before/comparison.csv") == cited
