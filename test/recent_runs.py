#!/usr/bin/env python3
# Has the built server make datasets of runs that are newer than the database's statistics.
import itertools
import json
import time

from lab import Server, add_runs, execute, get, make_dataset, sign_in

OLD, NEW = 1_000_000, 90_000


def recorded_at(token, id):
    return json.loads(get(token, f"/runs/{id}"))["recorded_at"]


def excluding(ids):
    return [{"id": id, "reason": "mistyped"} for id in ids]


def check_quick(token, name, run_count, fields):
    began = time.monotonic()
    status, made = make_dataset(token, name, **fields)
    took = time.monotonic() - began
    assert status == 201 and made["run_count"] == run_count, (name, status)
    assert took < 10, f"{name} took {took:.0f} s"


def check_one_member(token):
    ids = range(OLD + 1, OLD + NEW + 1)
    add_runs(ids, device="'sdb'", block_size=520)
    fields = {"devices": ["sdb"], "members": ["root"], "block_size": 520, "from": recorded_at(token, ids[0])}
    fields["exclude"] = excluding(ids[::10])
    check_quick(token, "one-member", 81_000, fields)

    # The plan also depends on what's known of the other tables.
    execute("vacuum analyze st_member, withdrawal")
    check_quick(token, "one-member-analyzed", 81_000, fields)


def check_every_way_to_pick(token):
    """Each field picks the same runs, which 300 new members recorded on 30,000 new devices."""
    execute("""
        insert into st_member (id, name, login_name, stamp, login)
        select 'm' || n, 'u' || n, 'u' || n, 'unset$', 'invited' from generate_series(0, 299) n
        """)
    ids = range(OLD + NEW + 1, OLD + 2 * NEW + 1)
    add_runs(ids, member="'m' || n % 300", device="'d' || n % 30000", block_size=528)
    fields = {
        "devices": [f"d{n}" for n in range(30_000)],
        "members": [f"u{n}" for n in range(300)],
        "block_size": 528,
        "from": recorded_at(token, ids[0]),
    }

    for count in range(1, len(fields) + 1):
        for names in itertools.combinations(fields, count):
            for gone in [[], ids[:45_000]]:
                name = "-".join([*names, str(len(gone))]).replace("_", "-")
                chosen = {field: fields[field] for field in names}
                check_quick(token, name, NEW - len(gone), {**chosen, "exclude": excluding(gone)})


with Server():
    token = sign_in()
    execute("alter table run set (autovacuum_enabled = false)")
    add_runs(range(1, OLD + 1), block_size=4096)
    execute("vacuum analyze run")
    check_one_member(token)
    check_every_way_to_pick(token)
