#!/usr/bin/env python3
# Has one reviewer stall downloads from the built server, on all of its cores, while another exports.
import json
import socket
import time
from concurrent.futures import ThreadPoolExecutor

from lab import PORT, Server, add_reviewer, add_widest_runs, call, get, ids_in, make_dataset, record, sign_in

RUNS = 20_000


def stall(token, path="/runs.csv"):
    """Begins a full export, and returns its socket with nothing read."""
    download = socket.socket()
    download.setsockopt(socket.SOL_SOCKET, socket.SO_RCVBUF, 4096)
    download.connect(("127.0.0.1", PORT))
    download.sendall(f"GET {path} HTTP/1.1\r\nHost: 127.0.0.1\r\nAuthorization: Bearer {token}\r\n\r\n".encode())
    return download


def export(token, query=""):
    """Returns the sheet's lines, with its header first."""
    return get(token, f"/runs.csv{query}").splitlines()


def check_stalling(count, raes, sam):
    """Returns the export that Rae gets once she has hung up on them all."""
    stalled = [stall(raes[at % 2]) for at in range(count)]
    time.sleep(0.5)  # so that they're ahead of Sam's
    began = time.monotonic()
    header, row = export(sam, "?device=sda")
    assert time.monotonic() - began < 5, f"{count} stalled downloads held up another reviewer"
    assert header.startswith("id,") and row.split(",")[3] == "sda"

    for download in stalled:
        download.close()
    whole = export(raes[0])
    assert len(whole) == 1 + RUNS + 1
    return whole


def check_stalling_a_dataset(rae, sam):
    assert make_dataset(rae, "all")[1]["run_count"] == RUNS + 1
    stalled = [stall(rae, "/datasets/all/runs.csv") for _ in range(2)]
    time.sleep(0.5)  # so that they're ahead of the others
    for path in ["/runs.csv", "/datasets/all/comparison.csv"]:
        status, text = call("GET", path, rae)
        assert (status, json.loads(text)["code"]) == (429, "too_many_exports")

    began = time.monotonic()
    sheet = get(sam, "/datasets/all/runs.csv?device=sda")
    assert ids_in(sheet) == [1] and time.monotonic() - began < 5
    for download in stalled:
        download.close()


with Server() as server:
    root = sign_in()
    add_widest_runs(range(2, RUNS + 2))
    record(root)
    rae, sam = add_reviewer(root, "rae"), sign_in(add_reviewer(root, "sam"))
    raes = [sign_in(rae), sign_in(rae)]

    whole = check_stalling(20, raes, sam)
    with ThreadPoolExecutor() as pool:
        assert list(pool.map(export, raes)) == [whole, whole]
    check_stalling_a_dataset(raes[0], sam)

    # With so little memory, these are more downloads than the server has room for at once.
    server.restart(STET_MEMORY="128M")
    assert check_stalling(500, raes, sam) == whole
