#!/usr/bin/env python3
# Sends the built server the largest runs that it takes, over a real socket.
import csv
import json
import random

from lab import Server, call, get, sign_in

MAX_BODY = 32 << 20


def run_json(lists):
    run = {"device": "nvme0n1", "block_size": 8, "alignment": 8, "bytes_per_second": 1, "lists": lists}
    return json.dumps(run, separators=(",", ":"))


def record(token, lists):
    """Sends a run that's padded to the largest body, and returns the status and the reply."""
    body = run_json(lists)
    assert 0.95 * MAX_BODY < len(body) <= MAX_BODY, len(body)
    status, text = call("POST", "/runs", token, body.ljust(MAX_BODY))
    return status, json.loads(text)


with Server() as server:
    token = sign_in()

    # The longest list, in an order that has to be sorted.
    longest = [{"offset": 8 * i, "length": 8} for i in range(1_120_000)]
    random.Random(1).shuffle(longest)
    last = len(longest)
    status, one_list = record(token, [longest])
    assert status == 201, one_list

    for extra, code in [
        (longest[7], "overlap"),
        ({"offset": 1 << 40, "length": 4}, "misaligned"),
        ({"offset": 1 << 40, "length": 2**64 - 8 * last}, "total_overflow"),
    ]:
        status, reply = record(token, [longest + [extra]])
        assert (status, reply["code"], reply["segment"]) == (422, code, last), reply

    # The most lists.
    status, many_lists = record(token, [[{"offset": 0, "length": 8}]] * 1_290_000)
    assert status == 201, many_lists

    # One more byte is too many, even for a sound run. The export below shows that it isn't saved.
    assert call("POST", "/runs", token, run_json([longest]).ljust(MAX_BODY + 1))[0] == 413

    # The densest malformed bodies are refused like any other.
    for item in ["[]", "[{}]"]:
        items = ",".join([item] * (MAX_BODY // (len(item) + 1) - 10))
        assert call("POST", "/runs", token, f'{{"lists":[{items}]}}')[0] == 400

    # What was accepted, and the session, are still there after a kill.
    server.restart()
    assert json.loads(get(token, f"/runs/{one_list['id']}/lists")) == [longest]
    sheet = csv.DictReader(get(token, "/runs.csv").splitlines())
    sizes = [(row["list_count"], row["segment_count"], row["total_bytes"]) for row in sheet]
    assert sizes == [("1", "1120000", "8960000"), ("1290000", "1290000", "10320000")], sizes
