#!/usr/bin/env python3
# Has the built server make and send a dataset of a million runs, and take the largest bodies.
import json
import subprocess

from lab import PSQL, Server, call, ids_in, make_dataset, sign_in

RUNS = 1_000_000
MAX_BODY = 8 << 20

# Each two have a row of the comparison to themselves, so its download is large too.
ADD_RUNS = f"""
    insert into run
    select n, (select id from st_member), now(), 'sda', (n + 1) / 2, 1, n, 1, 1, 1, '[[{{"offset":0,"length":1}}]]'
    from generate_series(1, {RUNS}) n
    """


def get(token, path):
    status, text = call("GET", f"/datasets/{path}", token)
    assert status == 200, text
    return text


def send_padded(token, size, **dataset):
    body = json.dumps(dataset, separators=(",", ":"))
    assert 0.95 * MAX_BODY < len(body) <= MAX_BODY, len(body)
    return call("POST", "/datasets", token, body.ljust(size))


with Server() as server:
    token = sign_in()

    # The densest lists of names are refused like any other. With no runs yet, that's quick.
    for names in [["a"] * 2_000_000, [f"{n:x}" for n in range(1_050_000)]]:
        for field in ["devices", "members"]:
            assert send_padded(token, MAX_BODY, name="x", **{field: names})[0] == 422

    # A new server has a new peak of memory.
    server.restart()
    subprocess.run([*PSQL, "-qc", ADD_RUNS], check=True)
    before = server.peak_megabytes()
    assert make_dataset(token, "all", devices=["sda"], members=["root"])[1]["run_count"] == RUNS
    assert ids_in(get(token, "all/runs.csv")) == list(range(1, RUNS + 1))
    rows = get(token, "all/comparison.csv").splitlines()[1:]
    assert rows == [f"sda,{n // 2},2,{n - 1},{n},{n},{n},1" for n in range(2, RUNS + 1, 2)]
    assert len(json.loads(get(token, "all/comparison"))["items"]) == 100
    grown = server.peak_megabytes() - before
    assert grown < 25, f"the server's memory grew by {grown} MB"

    # The most exclusions, of which no two are neighbors.
    exclude = [{"id": n, "reason": "x"} for n in range(1, 620_000, 2)]
    assert send_padded(token, MAX_BODY + 1, name="rest", exclude=exclude)[0] == 413
    status, description = send_padded(token, MAX_BODY, name="rest", exclude=exclude[::-1])
    assert status == 201 and get(token, "rest") == description
    assert json.loads(description)["exclude"] == exclude
    assert ids_in(get(token, "rest/runs.csv")) == [*range(2, 620_000, 2), *range(620_000, RUNS + 1)]
