#!/usr/bin/env python3
# Has the built server make and send a dataset of a million runs, and take the largest bodies.
import json

from lab import Server, add_runs, call, get, ids_in, make_dataset, sign_in

RUNS = 1_000_000
MAX_BODY = 8 << 20


def send_padded(token, size, **dataset):
    body = json.dumps(dataset, separators=(",", ":"))
    assert 0.95 * MAX_BODY < len(body) <= MAX_BODY, len(body)
    return call("POST", "/datasets", token, body.ljust(size))


with Server() as server:
    token = sign_in()

    # The densest lists of names are refused like any other. With no runs yet, that's quick.
    for names in [["a"] * 2_000_000, [f"{n:x}" for n in range(1_050_000)]]:
        for field in ["devices", "members"]:
            assert send_padded(token, MAX_BODY, name="x", **{field: names})[0] == 422

    # A new server has a new peak of memory.
    server.restart()

    # Each two runs have a row of the comparison to themselves, so its download is large too.
    add_runs(range(1, RUNS + 1), block_size="(n + 1) / 2")
    before = server.peak_megabytes()
    assert make_dataset(token, "all", devices=["sda"], members=["root"])[1]["run_count"] == RUNS
    assert ids_in(get(token, "/datasets/all/runs.csv")) == list(range(1, RUNS + 1))
    rows = get(token, "/datasets/all/comparison.csv").splitlines()[1:]
    assert rows == [f"sda,{n // 2},2,{n - 1},{n},{n},{n},1" for n in range(2, RUNS + 1, 2)]
    assert len(json.loads(get(token, "/datasets/all/comparison"))["items"]) == 100
    grown = server.peak_megabytes() - before
    assert grown < 25, f"the server's memory grew by {grown} MB"

    # The most exclusions, of which no two are neighbors.
    exclude = [{"id": n, "reason": "x"} for n in range(1, 620_000, 2)]
    assert send_padded(token, MAX_BODY + 1, name="rest", exclude=exclude)[0] == 413
    status, description = send_padded(token, MAX_BODY, name="rest", exclude=exclude[::-1])
    assert status == 201 and get(token, "/datasets/rest") == description
    assert json.loads(description)["exclude"] == exclude
    assert ids_in(get(token, "/datasets/rest/runs.csv")) == [*range(2, 620_000, 2), *range(620_000, RUNS + 1)]
