# Benchmark Iovec Validator

An HTTP service on Postgres where a storage lab records benchmark runs. A run is accepted only if none of its scatter-gather lists has overlapping ranges, a misaligned offset or length, or a total length past 2^64 − 1. A run that was mistyped can be withdrawn. Reviewers compare accepted runs by device, export them, and fix a set of them as a dataset that a paper can cite. NOTES.md has the finer rules.

## Running it
Build it with `stet release`, and give it a database on Postgres 14 or later. It creates its tables and the first admin, and listens on `HOST` and `PORT`, or else 127.0.0.1:8080. To serve other hosts, put it behind TLS, and list its names in `HOSTS`.

**Behind a proxy, set `STET_BEHIND_PROXY=https`,** and have the proxy add each client's address to `X-Forwarded-For`. Otherwise the server takes everyone for one client, and another host's wrong sign-ins under a member's name can get their right one refused with 429. Even with it, guesses from the member's own address can still hold them up, and so can guesses from twenty or more addresses at once.

    export DATABASE_URL=postgres://lab:secret@localhost/lab
    ADMIN_NAME=root ADMIN_PASSWORD='choose a long one' out/main

**After you restore a backup, mark it as a copy** before the server starts, as `stet doc SQL-OPERATIONS.backups` says. Otherwise hosts that were signed out since the backup can come back.

Sign in, record a run, have one rejected, and review:

    TOKEN=$(curl -s 127.0.0.1:8080/sessions --json '{"name": "root", "password": "choose a long one"}' | cut -d'"' -f4)
    lab() { curl -s -H "Authorization: Bearer $TOKEN" "127.0.0.1:8080$@"; echo; }

    lab /runs --json '{"device": "nvme0n1", "block_size": 4096, "alignment": 512, "bytes_per_second": 2100000000,
      "lists": [[{"offset": 0, "length": 4096}, {"offset": 8192, "length": 4096}]]}'
    # {"id":1}

    lab /runs --json '{"device": "nvme0n1", "block_size": 4096, "alignment": 512, "bytes_per_second": 2100000000,
      "lists": [[{"offset": 0, "length": 4096}, {"offset": 3584, "length": 4096}]]}'
    # {"error":"segment 1 of list 0 overlaps segment 0","code":"overlap","list":0,"segment":1,"overlaps_segment":0}

    lab '/comparison?device=nvme0n1'
    lab /runs.csv
    lab /datasets --json '{"name": "paper-1", "devices": ["nvme0n1"]}'
    lab /datasets/paper-1/comparison.csv
    lab /sessions/others -X DELETE

## Routes
A role is `member`, `reviewer` or `admin`, and each includes those before it.

| Route | Who | What it does |
|-|-|-|
| `POST /join` | anyone | Sets a `password`, given an admin's `code` |
| `POST /sessions` | anyone | Signs in with a `name` and a `password`, and returns a bearer `token`. With `"sign_out_others": true`, it ends your other sessions first |
| `GET /sessions` | member | Lists your sessions |
| `DELETE /sessions/current` | member | Signs you out here |
| `DELETE /sessions/others` | member | Signs you out everywhere else |
| `POST /password` | member | Takes `old_password` and `new_password`, ends all your sessions, and returns a new `token` |
| `POST /runs` | member | Records a run. Send an `Idempotency-Key` header to make a retry safe |
| `GET /runs` | member | Lists your runs, newest first. A reviewer sees everyone's |
| `GET /runs/:id`, `GET /runs/:id/lists` | member | Shows one of those runs, or its lists |
| `POST /runs/:id/withdrawal` | member | Withdraws one of those runs, given a `reason`, and returns it. Another's run also needs your `password` |
| `GET /comparison` | reviewer | Gives the `min`, `median`, `mean`, `max` and `stddev` of bytes per second for each device and block size |
| `GET /runs.csv` | reviewer | Exports a row for each run that hasn't been withdrawn |
| `POST /datasets` | reviewer | Makes a dataset, and returns its description |
| `GET /datasets` | reviewer | Lists each dataset's `name`, `made_by`, `made_at` and `run_count`, newest first |
| `GET /datasets/:name` | reviewer | Gives its description, which also has the fields that picked its runs |
| `GET /datasets/:name/comparison`, `GET /datasets/:name/runs.csv` | reviewer | Work as `/comparison` and `/runs.csv` do, over just its runs |
| `GET /datasets/:name/comparison.csv` | reviewer | Exports all of that comparison's rows |
| `GET /members` | admin | Lists the members |
| `POST /members` | admin, with password | Invites a `name`, with an optional `role`, and returns the `code` to hand over |
| `PATCH /members/:id` | admin, with password | Sets `role` or `disabled` |
| `POST /members/:id/code` | admin, with password | Replaces a forgotten password with a new `code` |
| `GET /healthz` | anyone | Says whether the server is up, without asking the database |

A route that's "with password" needs the caller's own password every time, as `admin_password` in its JSON body. Without it the answer is 400, and a wrong one gets 403 `bad_password`.

    lab /members --json '{"name": "ann", "role": "reviewer", "admin_password": "choose a long one"}'

A rejected run gets 422, with its `list` and `segment` counted from 0. Its `code` is `misaligned`, `overlap` (with `overlaps_segment`) or `total_overflow` (with the exact `total` up to and including that segment).

`/runs`, every comparison and every export can be filtered, as in `?device=sda&device=sdb&block_size=4096`. `/runs`, `/datasets` and a comparison return up to 100 `items`, or `limit`, and a `next` to pass as `after`. `/runs`, a comparison or an export answers 400 to any parameter that it doesn't take, or a filter with no value, and names it in `field`.

`stddev` is the sample standard deviation, which divides by n − 1. It's `null` for a single run.

A run's body can be up to 32 MiB, which is about a million segments. One that size takes about a second and a few hundred MB. Exporting a million runs takes about three seconds, and the server's memory doesn't grow with their number.

A reviewer can have two exports under way on each copy of the server, counting all of their sessions, and a dataset's downloads too. A third waits up to a second for one to end, and then gets 429 `too_many_exports`. Each copy of the server sends four exports at once and has the others wait, so two reviewers who each stall two downloads can hold up the rest. A download is broken off once its client has read nothing for 60 seconds (behind a proxy, when the proxy gives up), or after 30 minutes in all. Those four are a quarter of the 16 database connections, which `SQL_POOL` sets. Keep it at 12 or more, or one reviewer could hold up the rest.

## Signing out a host that you left
`DELETE /sessions/others` needs only a session, so a host that you left can use it against you too. If it does, sign in with `"sign_out_others": true`. That ends all your other sessions before it answers, and nothing that the host sends with its session can stop it, not even wrong passwords. A refused sign-in ends nothing.

    curl -s 127.0.0.1:8080/sessions --json '{"name": "root", "password": "choose a long one", "sign_out_others": true}'

## Withdrawing a run
A member can withdraw their own runs, and a reviewer or an admin anyone's. Withdrawing another's run needs the caller's own `password` every time, even an admin's. A reason follows the rules for a device's name. A withdrawal can't be undone or edited, so record the run again with the right values.

    lab /runs/1/withdrawal --json '{"reason": "mistyped throughput"}'
    lab /runs/2/withdrawal --json '{"reason": "wrong device", "password": "choose a long one"}'

The run is then left out of `/comparison`, `/runs.csv` and new datasets. **A dataset that already holds it keeps it,** in its figures and downloads too. `/runs` and `/runs/:id` still show it, with a `withdrawal` that has `by`, `at` and `reason`, and its lists can still be read.

It's refused for the first of these that applies, and nothing changes:
1. 400 for a malformed body or an unknown field.
2. 403 `bad_password` if a password is sent and is wrong, even for your own run.
3. 404 if there's no such run, or you may not see it.
4. 403 `password_needed` if it's another's run and no password is sent.
5. 409 `already_withdrawn` if it has been withdrawn before.

A release from before withdrawals would count those runs, so it won't start on a database that this one has opened. Stop any copy of it that's still serving.

## Datasets
A dataset is a named set of runs that can't be changed or deleted. It holds the runs that met all of these fields when it was made and hadn't been withdrawn, less those in `exclude`. Only `name` is needed.

| Field | What it is |
|-|-|
| `name` | 1 to 64 of `a`-`z`, `0`-`9` and `-`, unique in the lab |
| `devices`, `members` | Lists, not empty, of names exactly as `/runs` shows them. A disabled member's runs count |
| `block_size` | One block size |
| `from`, `until` | Times, written as `recorded_at` is. A run recorded at `from` is picked, and one at `until` isn't |
| `exclude` | Picked runs to leave out, each once, as in `[{"id": 4, "reason": "mistyped throughput"}]`. A reason follows the rules for a device's name |

It's refused for the first of these that applies, and nothing is kept:
1. 400 for a malformed body or an unknown field.
2. 409 `taken` if the name is in use.
3. 422 `bad_exclusion`, with the lowest such `id`, if an excluded id isn't a picked run's.
4. 422 `no_runs` if no run is left, or a listed device or member has none left. Its `error` names every such device and member.

The body can be up to 8 MiB, which is about 180,000 exclusions with a reason like that one. Making a dataset of a million runs takes one to seven seconds, however they're picked and however new they are, and runs are recorded as usual meanwhile.

## What's proved, and what's only tested
Proved, for every run that has been read from a request, and trusting the standard and server libraries:
- It's accepted if, and only if, every list has no two segments that share a byte, only aligned offsets and lengths, and a true total of at most 2^64 − 1. The run that's checked is the one that was read, and the check never panics.
- If any list's total is too large, the check names the first such list, and its first segment that crosses the limit, with the exact sum. Otherwise it names the first faulty list, and its first misaligned segment, or else two segments that share its lowest overlapped byte.
- A rejected run isn't saved. It gets 422, with JSON whose `code`, `list`, `segment`, `overlaps_segment` and `total` give that fault. An accepted run is inserted into the database once, and gets 201 unless that insert fails.
- No route inserts a run unless it came in the same request and has none of those faults. Its device, numbers and lists are as they were read, and its `list_count`, `segment_count` and `total_bytes` are exact.

It's proved that no route invites anyone, makes a code, changes a role, or disables or enables a member, until the caller's password has been confirmed in the same request. That the caller has to be an admin is only tested. The proof relies on package.stet, which bars the library's other ways to make those changes. Joining with a code, and adding the first admin at startup, need no admin's password.

It's proved that a sign-in only takes the step that signs a member out everywhere once its password has been accepted. Whose sessions that step ends, and that a sign-in ends them in no other way, is only tested.

It's proved that a withdrawal's insert isn't given everyone's runs to choose from until the caller's password has been confirmed in the same request. That it otherwise reaches just the caller's own is only tested.

Reusing an `Idempotency-Key` mustn't skip anything but recording a run. Only part of that is proved: of the routes that the code adds with `change` or `change_after`, at most one asks for a repeat to get the earlier reply. That this one is `POST /runs` is only tested.

The compiler checks that the inserts of a run, a withdrawal and a dataset are the program's only writes to the database, apart from its migrations, its records of codes in src/codes.stet, and the library's own, such as for members and sessions.

The proofs start once the request's JSON has been read. They stop at the values that are handed to the insert, and at the reply that's handed to the library, which gives an error instead if the commit fails or the session has ended. They don't see what any SQL does, and don't cover a row that another program inserts.

Checked at run time:
- The ranges of a run's numbers, its device's name, a reason, and the caller's session and role, on every request.
- That a saved run stays as it is, and so do a withdrawal, and a dataset's description and its set of runs. Postgres refuses an `update` or a `delete` of any of them, whichever program sends it, and a second withdrawal of a run.

Only tested, mostly against the whole server and a real Postgres:
- Reading a run's JSON, sending the reply, the `error` sentence, and saving a run under its member and reading it back. Generated runs are compared with a plain model, and a script sends the largest body and one byte more.
- That lists show just the saved runs, that comparisons and exports show just those that haven't been withdrawn, and that a retry records a run once.
- That each parameter of `/runs`, a comparison or an export is either applied or refused by name. Queries are generated.
- Who may withdraw a run and with which password, that no other run is withdrawn, and that it's still shown. That includes two callers at once, crashes, and a caller who's signed out or made a member meanwhile. Generated withdrawals are compared with a plain model, and a script reads 200,000 runs of which half are withdrawn.
- The comparison's figures and their rounding, and the CSV and its order. Generated standard deviations are checked in exact arithmetic. A script exports 350,000 runs with the longest names. The scripts on exports and datasets need `psql`.
- Which runs a dataset holds, that any name that `/runs` shows can pick them, why one is refused, and who may make or read one. Generated datasets are compared with a plain model, and a script makes and downloads one of a million runs. Another times each way of picking runs that are newer than the database's statistics.
- That a dataset's figures and downloads stay the same, byte for byte, after new runs, withdrawals, a run that's saved late, changes to the roster and a restart. They're worked out from its runs each time, so a release that changes the export's format changes them too, and so may moving to a database that sorts names differently.
- That runs are recorded while datasets are being made, and that a dataset has every run that was answered before it was asked for.
- That one reviewer's stalled downloads don't hold up another's export, and that their own exports work again once those end. Downloads are generated, and a script stalls up to 500 on the built server.
- Sessions and their limits. That includes signing out elsewhere during crashes, and while the other host changes the password, records a run or signs this one out.
- That a sign-in with `sign_out_others` ends a left host's session and keeps its own. What that host sends meanwhile is generated, and a script has it flood the built server.
- Invitations, codes and roles, including a reviewer who's made a member, and an admin who's removed while they're making a code. Generated changes to the roster are compared with a plain model.
- That an admin's or a withdrawal's password has to be the caller's own, that a wrong one changes nothing and is slowed down, and that it's never saved, logged or sent back.
- That no route shows one member another's runs, and that a member's replies don't depend on whether another has a run or has withdrawn one. The exception is that ids count everyone's runs (see NOTES.md). How long a reply takes isn't tested.
