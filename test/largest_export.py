#!/usr/bin/env python3
# Has the built server export a table of runs whose devices have the longest names.
from lab import Server, add_widest_runs, get, ids_in, sign_in

RUNS = 350_000


def check_export(token, runs):
    ids = ids_in(get(token, "/runs.csv"))
    assert ids == sorted(range(1, runs + 1), key=lambda n: (n % 3, n % 2, n))


with Server() as server:
    token = sign_in()
    before = server.peak_megabytes()

    # No reply holds the whole table, so a higher limit isn't what lets the last one through.
    for first, last in [(1, RUNS // 5), (RUNS // 5 + 1, RUNS)]:
        add_widest_runs(range(first, last + 1))
        check_export(token, last)
        for path in ["/runs", "/comparison"]:
            get(token, path)
        grown = server.peak_megabytes() - before
        assert grown < 50, f"the server's memory grew by {grown} MB for {last} runs"
