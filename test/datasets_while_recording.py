#!/usr/bin/env python3
# Has the built server make datasets, on all of its cores, while runs are being recorded.
import subprocess
import threading
import time
from concurrent.futures import ThreadPoolExecutor

from lab import PSQL, Server, add_reviewer, get, ids_in, make_dataset, record, sign_in


def download(token, name):
    return get(token, f"/datasets/{name}/runs.csv")


def check_fixed(root, rae):
    """Each dataset has the runs that were answered before it, and none joins it afterwards."""
    answered, stop, sheets = [record(root)], threading.Event(), {}

    def keep_recording():
        while not stop.is_set():
            answered.append(record(root))

    with ThreadPoolExecutor(8) as pool:
        clients = [pool.submit(keep_recording) for _ in range(8)]
        try:
            for name in [f"sda-{n}" for n in range(20)]:
                earlier = set(answered)
                status, made = make_dataset(rae, name, devices=["sda"])
                assert status == 201, made
                sheets[name] = download(rae, name)
                ids = ids_in(sheets[name])
                assert len(ids) == made["run_count"] and earlier <= set(ids)
        finally:
            stop.set()

    for client in clients:
        client.result()
    assert len(set(sheets.values())) > 1, "no run was recorded meanwhile"
    assert {name: download(rae, name) for name in sheets} == sheets


def check_room_to_record(root, rae):
    """A lock holds up more datasets than the server has connections, as if each were very large."""
    psql = subprocess.Popen([*PSQL, "-qtA"], stdin=subprocess.PIPE, stdout=subprocess.PIPE, text=True)
    with ThreadPoolExecutor(30) as pool, psql:
        print("begin; lock table dataset; select 'locked';", file=psql.stdin, flush=True)
        assert psql.stdout.readline() == "locked\n"
        waiting = [pool.submit(make_dataset, rae, f"slow-{n}") for n in range(30)]
        time.sleep(1)  # so that they're ahead of the run
        record(root)
        assert not any(each.done() for each in waiting)

    assert [each.result()[0] for each in waiting] == [201] * 30


with Server():
    root = sign_in()
    rae, sam = [sign_in(add_reviewer(root, name)) for name in ["rae", "sam"]]
    check_fixed(root, rae)
    check_room_to_record(root, rae)

    with ThreadPoolExecutor() as pool:
        for name in [f"same-{n}" for n in range(10)]:
            assert sorted(pool.map(lambda token: make_dataset(token, name)[0], [rae, sam])) == [201, 409]
