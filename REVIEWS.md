# Reviews

## 2027-01-07, of 37c1658
Four bugs, none of which loses data, accepts an unsound run or shows anyone what isn't theirs.

### What I tried
All of it was against the running server and Postgres 15. Apart from the bugs below, it held.
- Runs at the edges of the three rules, odd spellings of numbers, repeated fields, and eight of the
  largest bodies at once.
- Odd names for devices and members, through filters, pages, datasets and the CSV, and odd times
  and ids in a dataset.
- A stranger, a member, a disabled reviewer and a signed-out host on the routes for runs,
  comparisons and datasets. A removed admin's code, and signing out across two copies of the server.
- Repeated keys and withdrawals from 64 callers at once. Five kills during 4,000 keyed runs and their
  withdrawals, after which each run was there once and the export had just the right ones.
- A million runs from 70 members on 200 devices, with datasets of many shapes, 100 datasets at once,
  and paused downloads.

### Bugs, worst first
**1. A dataset of recent runs, with many exclusions, takes minutes or fails.**
- Input: in a new lab, with only `root`, load these by `psql`.

      insert into run select n, (select id from st_member), now(), 'sda', 4096, 1, n, 1, 1, 1,
        '[[{"offset":0,"length":1}]]' from generate_series(1, 1000000) n;
      vacuum analyze run;
      insert into run select n, (select id from st_member), now(), 'sdb', 520, 1, n, 1, 1, 1,
        '[[{"offset":0,"length":1}]]' from generate_series(1000001, 1090000) n;

  Then make a dataset with `devices` `["sdb"]`, `members` `["root"]`, `block_size` 520, `from` set to
  run 1000001's `recorded_at`, and 9,000 exclusions: 1000001, 1000011 and so on up to 1089991.
- Right: 201 within seconds. README.md gives one to seven for a million runs, and allows 180,000
  exclusions. Without `members` and `from`, the same 81,000 runs take 0.4 s.
- Seen: 201 after 79 s, and after 78 s and 76 s in two like cases. In the lab of 70 members, such a
  request with 45,000 exclusions ran for 300 s and got 503 `it can't be done now`.
- To see it again, don't analyze after the second insert, which is too small for Postgres to do so by
  itself. After an `analyze`, these were all answered in about a second or less. Nor is every size
  slow: 45,000 exclusions took 1 s in the lab with only `root`.

**2. A mean can be rounded the wrong way.**
- Input: 10,001 runs on one device and block size, of which 5,001 have 2000000000000 bytes per second
  and 5,000 have 2000000000001.
- Right: `mean` 2000000000000. The true mean is 2000000000000.49995…, and NOTES.md says that it's
  rounded exactly.
- Seen: `mean` 2000000000001, in `/comparison` and in a dataset's `comparison.csv`. It's out by only
  one, but a dataset's figures must never change, so a fix has to reckon with those already made.

**3. Some members can't be named in a dataset.**
- Input: invite `visitor:kim`, who joins and records a run. `/runs` shows it under that name. Then
  make a dataset with `"members": ["visitor:kim"]`. `key:lab` and `Ext:Kim` do the same.
- Right: 201 with that run, since README.md takes "names exactly as `/runs` shows them".
- Seen: 400 `members[0]: isn't a name that a member could have`.

**4. Ids aren't always consecutive.** Perhaps only the rule's wording needs to change.
- Input: two members send 4,000 runs over 64 connections, each run with its own `Idempotency-Key`.
- Right: 4,000 consecutive ids, as NOTES.md says.
- Seen: all got 201 and were saved, but one id was skipped. Five kills during another 4,000 skipped
  21. So a gap in the ids doesn't mean that a run is missing.

### For the owner to decide
I saw each of these, and none breaks a rule. I've left out those that you've already settled.
- **Should a dataset say that it holds a withdrawn run?** This is the open question in NOTES.md. With
  runs of 100 and 90000, and the second withdrawn, `/comparison` gave a mean of 100. The dataset
  still gave 45050, and neither its description nor its download had any sign of why.
- **Should withdrawing another's run need a password?** A reviewer's session is enough, and one
  withdrew 3,000 of other members' runs in about two seconds. So whoever finds it on a shared host
  can empty the comparison and the export for good, and signing out elsewhere undoes none of it.
- **Should signing out elsewhere need a password?** A left host that sent `DELETE /sessions/others` in
  a loop ended each new session of its member. They signed in ten times, tried to sign it out 50 ms
  later, and got 401 each time. The left host stayed signed in.
- **Should signing a host out end its downloads at once?** One that was under way sent its last 76 MB
  when it was read a few seconds after the sign-out. Another had been broken off 45 s later.
  Meanwhile the two got the reviewer's own export refused with 429.
- **Should an unknown filter be refused?** `/runs.csv?devices=sda`, spelled as a dataset's field is,
  gets 200 with every device's runs, and so does a comparison. An unknown field in a body gets 400.
- **Should removing an admin flag the accounts that they made?** As NOTES.md says, an admin joined
  under a second name, and that account was still an admin after the first was disabled.
  `GET /members` doesn't say who invited whom.

## 2027-01-07, of 39f0f4c
Three more bugs, all small. None loses data, accepts an unsound run or shows anyone what isn't theirs.
The code is as it was for the review above, whose bugs I didn't try again.

### What I tried
All of it was against the built server and Postgres 15. Apart from what's listed below, it held.
- An `Idempotency-Key` after a rejection, a demotion, a new password, a new code and being disabled,
  and odd keys. Members' names that differ by case or accent, and odd spellings of an admin's own id.
- One code used twice while its member was invited again, and a sign-in or a new password racing a
  new code or being disabled. Signing out against 40 busy connections, and at the idle limit.
- 32 MiB bodies that were malformed in seven ways, and 70 sound ones of about that size at once.
  Datasets that list over a million names, and paging through the longest names.
- Exports over HTTP/1.0 and 1.1 as the server was stopped or killed, or lost its database connections.
  Each was visibly broken off. Readers at 5 KB a second, and a reviewer who kept hanging up.
- Database connections cut at random, often at a commit, under 1,000 keyed runs, 500 withdrawals and
  100 datasets, with retries. Each was saved once.
- 215 random datasets over three skewed labs of a million runs and 300 members, with fresh
  statistics. Each held just the right runs, and no request took over 2.6 s.
- An upgrade from 1578846 that was killed while it built an index, and then run by two copies at once.
  A backup and restore, after which a dataset's download was the same.

### Bugs, worst first
**1. A member's 201st session can end the one that they're using.**
- Input: sign in as `root`, and call that session A. Then, 200 times, sign in again and record a run
  with A. Use none of the other tokens. It takes two seconds, as for a script that signs in each time.
- Right: A goes on working. NOTES.md says that the least recently used ends, and A was used last.
- Seen: after the 200th of those sign-ins, A got 401, and the oldest unused token still worked.
  `GET /sessions` also misses a use that comes within a minute of the `last_used_at` that it shows,
  so the sign-ins have to be that quick.

**2. An export doesn't mark a name that a spreadsheet reads as a date.**
- Input: record runs on the devices `MAR12` and `SEP2`, and get `/runs.csv` or a `comparison.csv`.
- Right: `'MAR12` and `'SEP2`. NOTES.md says that a `'` goes before a cell that a spreadsheet would
  change as it opens it, and `1/2` does get one.
- Seen: `MAR12` and `SEP2`, unmarked. I had no spreadsheet to open them in, but
  `stet doc csv.Writer.for_people` says that `MAR12` is then read as a date. A fix would change the
  downloads of any dataset that has such a name, so perhaps only the rule's wording should change.

**3. A dataset's `from` and `until` are wrong past nine decimal places.** Few callers will send that.
- Input: a lab with one run, recorded at `2027-01-07T17:28:46.348771Z`. Make one dataset with `until`
  `2027-01-07T17:28:46.3487710001Z`, and another with that as its `from`.
- Right: the first holds the run, and the second gets 422 `no_runs`, since the run came before that
  time. NOTES.md allows any of RFC 3339's times.
- Seen: the first got 422 `no_runs`, and the second held the run. With `.348771001Z`, both are right.

### For the owner to decide
- **Should README.md tell the operator to set `STET_BEHIND_PROXY`?** It only says to use TLS and
  `HOSTS`, and the server then takes everyone behind the proxy for one client. With a proxy's headers
  on each request, a stranger who kept guessing at `ann`'s password got her right one refused with 429
  from another host, five times out of five. So she couldn't sign in to sign a left host out. With
  `STET_BEHIND_PROXY=https` she got in each time. The server's log does warn of it.
- **Should README.md say how to restore a backup?** After a plain `pg_dump` and `pg_restore`, a
  reviewer's host that had been signed out since the dump could read `/comparison` again, against
  rule 6. `stet doc SQL-OPERATIONS.backups` has a step to prevent that, which nothing here mentions.
- **Should an older copy stop serving after an upgrade?** README.md says to stop it by hand. One that
  I left running went on counting a withdrawn run in `/comparison`, with no warning.
- **Are two limits meant to be looser than they're written?** NOTES.md says that a try is held back
  after five wrong passwords, but ten `admin_password` guesses from ten addresses were answered at once
  before any 429. README.md gives a reviewer two exports over all of their sessions, but a second
  copy of the server gave her a third.
