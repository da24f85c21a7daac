# Benchmark Iovec Validator

This is an HTTP service on Postgres, where the members of a storage lab record benchmark runs. Each run comes with the scatter-gather list behind every I/O. It's accepted only if no list has overlapping ranges, a misaligned offset or length, or a total length past 2^64 − 1. Reviewers compare the accepted runs by device, export them, and fix a set of them as a dataset that a paper can cite. NOTES.md has the finer rules.

## Recording a first run
The examples on this page run in order, in one shell. Build the server with `stet release`, and give it an empty database on Postgres 14 or later. It creates its tables and the first admin, and listens on 127.0.0.1:8080.

    export DATABASE_URL=postgres://lab:secret@localhost/lab
    ADMIN_NAME=root ADMIN_PASSWORD='choose a long one' out/main &

Once it's listening, sign in. `lab` sends the session's token with each request.

    TOKEN=$(curl -s 127.0.0.1:8080/sessions --json '{"name": "root", "password": "choose a long one"}' | cut -d'"' -f4)
    lab() { curl -s -H "Authorization: Bearer $TOKEN" "127.0.0.1:8080$@"; echo; }

Record a run, and then send one whose segments overlap.

    lab /runs --json '{"device": "nvme0n1", "block_size": 4096, "alignment": 512, "bytes_per_second": 2100000000,
      "lists": [[{"offset": 0, "length": 4096}, {"offset": 8192, "length": 4096}]]}'
    # {"id":1}

    lab /runs --json '{"device": "nvme0n1", "block_size": 4096, "alignment": 512, "bytes_per_second": 2100000000,
      "lists": [[{"offset": 0, "length": 4096}, {"offset": 3584, "length": 4096}]]}'
    # {"error":"segment 1 of list 0 overlaps segment 0","code":"overlap","list":0,"segment":1,"overlaps_segment":0}

A rejected run gets 422, and isn't kept. The reply's `list` and `segment` count from 0. Its `code` is `misaligned`, `overlap` (with `overlaps_segment`) or `total_overflow` (with the exact `total` up to and including that segment).

## Adding a member
An admin invites someone and hands them a code, with which they choose their own password. Here Ann joins, signs in and records a run.

    CODE=$(lab /members --json '{"name": "ann", "admin_password": "choose a long one"}' | sed 's/.*"code":"\([^"]*\)".*/\1/')
    curl -s 127.0.0.1:8080/join --json '{"code": "'"$CODE"'", "password": "what only ann knows"}'
    ANN=$(curl -s 127.0.0.1:8080/sessions --json '{"name": "ann", "password": "what only ann knows"}' | cut -d'"' -f4)

    TOKEN=$ANN lab /runs --json '{"device": "nvme0n1", "block_size": 4096, "alignment": 512, "bytes_per_second": 1900000000,
      "lists": [[{"offset": 0, "length": 4096}]]}'
    # {"id":2}

Every change to who is in the lab needs the admin's own password, as `admin_password`. Without it the answer is 400, and a wrong one gets 403 `bad_password`.

## Comparing and exporting
A reviewer or an admin can compare everyone's runs, or export them as CSV.

    lab '/comparison?device=nvme0n1'
    lab /runs.csv

A comparison gives the `min`, `median`, `mean`, `max` and `stddev` of bytes per second for each device and block size. `stddev` is the sample standard deviation, which divides by n − 1, and it's `null` for a single run. An export has a row for each run.

`/runs`, every comparison and every export can be filtered, as in `?device=sda&device=sdb&block_size=4096`. `/runs`, `/datasets` and a comparison return up to 100 `items`, or `limit`, and a `next` to pass as `after`. `/runs`, a comparison or an export answers 400 to any parameter that it doesn't take, or a filter with no value, and names it in `field`.

## Datasets
A dataset is a named set of runs that can't be changed or deleted.

    lab /datasets --json '{"name": "paper-1", "devices": ["nvme0n1"]}'
    lab /datasets/paper-1/comparison.csv

It holds the runs that met all of these fields when it was made and hadn't been withdrawn, less those in `exclude`. Only `name` is needed.

| Field | What it is |
|-|-|
| `name` | 1 to 64 of `a`-`z`, `0`-`9` and `-`, unique in the lab |
| `devices`, `members` | Lists, not empty, of names exactly as `/runs` shows them. A disabled member's runs count |
| `block_size` | One block size |
| `from`, `until` | Times, written as `recorded_at` is. A run recorded at `from` is picked, and one at `until` isn't |
| `exclude` | Picked runs to leave out, each once, as in `[{"id": 4, "reason": "mistyped throughput"}]`. A reason follows the rules for a device's name |

It's refused for the first of these that applies, and nothing is kept:
1. 400 for a malformed body or an unknown field.
2. 409 `taken` if the name is in use.
3. 422 `bad_exclusion`, with the lowest such `id`, if an excluded id isn't a picked run's.
4. 422 `no_runs` if no run is left, or a listed device or member has none left. Its `error` names every such device and member.

## Withdrawing a run
A run that was mistyped can be withdrawn. A member can withdraw their own runs, and a reviewer or an admin anyone's. Withdrawing another's run needs the caller's own `password` every time, even an admin's. A reason follows the rules for a device's name. A withdrawal can't be undone or edited, so record the run again with the right values. Here the admin withdraws their own run, and then Ann's.

    lab /runs/1/withdrawal --json '{"reason": "mistyped throughput"}'
    lab /runs/2/withdrawal --json '{"reason": "wrong device", "password": "choose a long one"}'

The run is then left out of `/comparison`, `/runs.csv` and new datasets. **A dataset that already holds it keeps it,** in its figures and downloads too. `/runs` and `/runs/:id` still show it, with a `withdrawal` that has `by`, `at` and `reason`, and its lists can still be read.

It's refused for the first of these that applies, and nothing changes:
1. 400 for a malformed body or an unknown field.
2. 403 `bad_password` if a password is sent and is wrong, even for your own run.
3. 404 if there's no such run, or you may not see it.
4. 403 `password_needed` if it's another's run and no password is sent.
5. 409 `already_withdrawn` if it has been withdrawn before.

## Signing out a host that you left
This ends all of your sessions but the one that sends it.

    lab /sessions/others -X DELETE

It needs only a session, so a host that you left can use it against you too. If it does, sign in with `"sign_out_others": true`. That ends all your other sessions before it answers, and nothing that the host sends with its session can stop it, not even wrong passwords. A refused sign-in ends nothing.

    TOKEN=$(curl -s 127.0.0.1:8080/sessions --json '{"name": "root", "password": "choose a long one", "sign_out_others": true}' | cut -d'"' -f4)
    lab /sessions

## Routes
A role is `member`, `reviewer` or `admin`, and each includes those before it.

| Route | Who | What it does |
|-|-|-|
| `POST /join` | anyone | Sets a `password`, given an admin's `code` |
| `POST /sessions` | anyone | Signs in with a `name` and a `password`, and returns a bearer `token`. With `"sign_out_others": true`, it ends your other sessions first |
| `GET /sessions` | member | Lists your sessions |
| `DELETE /sessions/current` | member | Signs you out here |
| `DELETE /sessions/others` | member | Signs you out everywhere else |
| `POST /password` | member | Takes `old_password` and `new_password`, ends all your sessions, and returns a new `token` |
| `POST /runs` | member | Records a run. Send an `Idempotency-Key` header to make a retry safe |
| `GET /runs` | member | Lists your runs, newest first. A reviewer sees everyone's |
| `GET /runs/:id`, `GET /runs/:id/lists` | member | Shows one of those runs, or its lists |
| `POST /runs/:id/withdrawal` | member | Withdraws one of those runs, given a `reason`, and returns it. Another's run also needs your `password` |
| `GET /comparison` | reviewer | Compares the runs that haven't been withdrawn |
| `GET /runs.csv` | reviewer | Exports a row for each run that hasn't been withdrawn |
| `POST /datasets` | reviewer | Makes a dataset, and returns its description |
| `GET /datasets` | reviewer | Lists each dataset's `name`, `made_by`, `made_at` and `run_count`, newest first |
| `GET /datasets/:name` | reviewer | Gives its description, which also has the fields that picked its runs |
| `GET /datasets/:name/comparison`, `GET /datasets/:name/runs.csv` | reviewer | Work as `/comparison` and `/runs.csv` do, over just its runs |
| `GET /datasets/:name/comparison.csv` | reviewer | Exports all of that comparison's rows |
| `GET /members` | admin | Lists the members |
| `POST /members` | admin, with password | Invites a `name`, with an optional `role`, and returns the `code` to hand over |
| `PATCH /members/:id` | admin, with password | Sets `role` or `disabled` |
| `POST /members/:id/code` | admin, with password | Replaces a forgotten password with a new `code` |
| `GET /healthz` | anyone | Says whether the server is up, without asking the database |

## Running it for a lab
Set `HOST` and `PORT` to have the server listen elsewhere. To serve other hosts, put it behind TLS, and list its names in `HOSTS`.

**Behind a proxy, set `STET_BEHIND_PROXY=https`,** and have the proxy add each client's address to `X-Forwarded-For`. Otherwise the server takes everyone for one client, and another host's wrong sign-ins under a member's name can get their right one refused with 429. Even with it, guesses from the member's own address can still hold them up, and so can guesses from twenty or more addresses at once.

**After you restore a backup, mark it as a copy** before the server starts, as `stet doc SQL-OPERATIONS.backups` says. Otherwise hosts that were signed out since the backup can come back.

When you upgrade from a release that had no withdrawals, stop any copy of it that's still serving, since it would count withdrawn runs. That release won't start again on a database that this one has opened.

A run's body can be up to 32 MiB, which is about a million segments. One that size takes about a second and a few hundred MB. Exporting a million runs takes about three seconds, and the server's memory doesn't grow with their number.

A new dataset's body can be up to 8 MiB, which is about 180,000 exclusions with short reasons. Making a dataset of a million runs takes one to seven seconds, however they're picked and however new they are, and runs are recorded as usual meanwhile.

A reviewer can have two exports under way on each copy of the server, counting all of their sessions, and a dataset's downloads too. A third waits up to a second for one to end, and then gets 429 `too_many_exports`. Each copy of the server sends four exports at once and has the others wait, so two reviewers who each stall two downloads can hold up the rest. A download is broken off once its client has read nothing for 60 seconds (behind a proxy, when the proxy gives up), or after 30 minutes in all. Those four are a quarter of the 16 database connections, which `SQL_POOL` sets. Keep it at 12 or more, or one reviewer could hold up the rest.

## What's proved, and what's only tested
`stet prove` checks the proofs, and `stet test --scripts` runs the tests.

### Proved
The proofs trust the standard and server libraries. They start once a request's JSON has been read, and stop at the values that are handed to the database and the reply that's handed to the library. That gives an error instead if the commit fails or the session has ended. They don't see what any SQL does, or a row that another program inserts.

- A run is accepted if, and only if, every list has no two segments that share a byte, only aligned offsets and lengths, and a true total of at most 2^64 − 1. The run that's checked is the one that was read, and the check never panics.
- A rejected run isn't saved. It gets 422, with JSON that gives a fault that it really has, and the one that NOTES.md says comes first. If any list's total is too large, that's the first segment to cross the limit, with the exact sum.
- An accepted run is inserted once, and gets 201 unless that insert fails. No route inserts any other run. Its device, numbers and lists are as they were read, and its counts and total are exact.
- No route, not even a sign-in, invites anyone, makes a code, changes a role, or disables or enables a member, until the caller's password has been confirmed in the same request. This relies on package.stet, which bars the library's other ways to do those. Joining with a code, and adding the first admin at startup, need no admin's password. That the caller has to be an admin is only tested.
- A sign-in only takes the step that signs a member out everywhere once its password has been accepted. Whose sessions it ends, and that a sign-in ends them in no other way, is only tested.
- A withdrawal isn't given everyone's runs to choose from until the caller's password has been confirmed in the same request. That it otherwise reaches just the caller's own is only tested.
- Of the routes that the code adds with `change` or `change_after`, at most one answers a repeated `Idempotency-Key` with the earlier reply. That this one is `POST /runs` is only tested.

The compiler also checks that the program writes nothing to the database but runs, withdrawals, datasets and its records of codes, apart from its migrations and the library's own rows, such as members and sessions.

### Checked at run time
On every request, the caller's session and role are checked, and so are the ranges of a run's numbers and the form of names and reasons. Postgres refuses to change or delete a run, a withdrawal or a dataset, whichever program asks, and refuses a second withdrawal of a run.

### Only tested
Everything else is only tested. That includes reading JSON, who may see or do what, sessions, codes, wrong passwords, filters, the comparison's figures, exports, which runs a dataset holds, and that its downloads stay the same. Those are worked out from its runs each time, so a release that changes the export's format changes them too, and so may moving to a database that sorts names differently.

- The tests in src/scenes/ run the whole server against a real Postgres, with a file for each subject. They include requests that race each other, crashes and lost replies.
- Generated runs, datasets, withdrawals and changes to the roster are compared with plain models.
- Every route is tested to show no member another's runs, or whether they've been withdrawn, though ids count everyone's runs. What a reply's timing gives away isn't tested.
- The scripts in test/ give the built server the largest bodies, a million runs, stalled downloads and floods of requests. They need `psql`.
