# Notes

## Rules that must always hold
1. No accepted run has a list in which two segments share a byte, or an offset or a length that
   isn't a multiple of its declared alignment.
2. A run with a list whose true total passes 2^64 − 1 is rejected, and the first segment that
   crosses the limit is named, whatever else is wrong with the run.
3. A run is rejected only for a fault that it really has, and the segment that's named is at fault.
4. A rejected run never appears among accepted results, in a comparison or in an export.
5. Nobody outside the lab sees or records a run, and only reviewers and admins see another's runs.
6. With my password, I can sign out a host that I left, whatever it does with its session. Once I've
   signed out everywhere else, no such host can act as me, and I'm still signed in here. Only a
   download that's already under way may still finish.
7. Someone who has my session but not my password can't invite anyone, get a code, change a role, or
   disable or enable a member, by any route.
8. An unused code stops working for good once whoever made it is disabled or no longer an admin.
9. Only the member who recorded a run can withdraw it with a session alone. Anyone else has to be a
   reviewer or an admin, and give their own password.
10. A saved run is never changed, deleted or hidden, even if it's withdrawn or its member is
    disabled. Whoever could see a withdrawn run still can, along with who withdrew it, when and why.
11. A withdrawal takes its run, and no other, out of the lab's comparison and export and out of new
    datasets. It can't be undone or edited.
12. A dataset holds just the accepted runs that were picked, less those that it lists as excluded.
13. Once made, a dataset never changes. Its description, figures and downloads stay the same, byte
    for byte, whatever happens in the lab afterwards, even if one of its runs is withdrawn.
14. A list of runs, a comparison or an export never ignores a filter that it was sent.
15. One reviewer's downloads, by themselves, never keep another reviewer from exporting.

## Other rules

### Runs
- A segment covers the bytes from its offset up to, but not including, offset + length. Segments
  may touch and come in any order. An empty one overlaps nothing, but its offset has to be aligned.
- Overlap and the total's limit apply within a list. Two lists may cover the same bytes.
- A range may end past 2^64, since only a list's total is limited. Its end never wraps round to 0.
- A block size and an alignment may each be from 1 to 2^63 − 1. They needn't be powers of two or fit
  each other, since 520-byte sectors exist, and the block size isn't compared with the lists.
- A rejection names one fault. The first list whose total is too large comes first. Otherwise it's
  in the first faulty list: its first misaligned segment, or else the later of two that share its
  lowest overlapped byte.
- A run needs at least one list, and a list at least one segment. A malformed run gets 400, and so
  does a negative number, an offset or a length past 2^64 − 1, or a throughput past 2^63 − 1.
- Throughput is a whole number of bytes per second. A run's numbers may be sent in quotes, and
  `total` and `total_bytes` are always returned in quotes, since they can pass 64 bits.
- A device's name has 1 to 200 visible characters, with no space at either end. It's compared
  exactly, so `sda` and `SDA` are two devices, and two hosts' `sda` are one.
- There's no limit on what a member stores.
- No other program inserts runs. Only this service checks a run's lists.
- Ids rise, but some may be skipped. They count everyone's runs, whose number is no secret in the lab.
- An `Idempotency-Key` stops a run being recorded twice for a day, and belongs to the member, on
  whichever host. A repeat gets the first id, even if that run has been withdrawn, and another run
  under the same key gets 409 `key_reused`. A rejected run doesn't use up its key. Every other route
  ignores the key.

### Comparisons and exports
- Filters are read from the query alone, and never from a GET's body. Of several unknown parameters
  the first is named, before any bad value or a dataset that doesn't exist. An empty `after` asks
  for the first page. Routes that take no filter ignore a parameter that they don't know.
- A comparison's median, mean and standard deviation are rounded to a whole number, with halves
  rounded up. A mean that's just under a half can be rounded up too, as with 10,001 runs at 2 TB/s.
- An export is in order of device, block size and id, and leaves out the lists. It puts a `'`
  before a cell that a spreadsheet would run as a formula, and before most that it would change,
  such as `1/2` or a 16-digit number. It doesn't mark a name such as `MAR12`, which may be read as a
  date, or a number of 12 to 15 digits, which Excel shows and saves rounded.
- An export shows the runs as they were when it began. If it fails partway, the download breaks off,
  which the client sees as an error.

### Datasets
- A dataset's runs are picked at one moment during its request. It reflects every run and withdrawal
  that had been answered before, and none that's sent after its reply. So it may hold a run that was
  withdrawn just before its `made_at`.
- A description gives `devices`, `members`, `from` and `until` as they were sent. A name may be
  listed twice. A time may be any of RFC 3339's, and is read to nine decimal places.
- A `null` in a new dataset is malformed, and so is a listed name that no device could have. A
  listed member's name is only malformed if it's empty, over 1,024 bytes or has a control character.
- Each copy of the server makes two datasets at once. Others wait, and get 503 after 4 minutes.

### Sessions and passwords
- A session ends after 12 idle hours or 7 days. A member's 201st ends their least recently used.
  A session's last use is only known to within a minute, so that can be one that's in use.
- If a host changes my password as I sign it out, only one of us succeeds. If it's that host,
  I get 401. A run that it's sending is either saved before I get my reply, or refused.
- A sign-in with `sign_out_others` that gets a 5xx, or no reply, may still have ended the other
  sessions. It's safe to send again.
- A host that's signed out in mid-request may get 403 or 503 in place of 401. Nothing is changed.
- Wrong passwords count together, whether they're sent as `admin_password`, `old_password` or a
  withdrawal's `password`. After five from one address, or ten from several, a try is held back or
  gets 429, even if it's right. Each copy of the server counts for itself, and counts wrong sign-ins
  apart from these.
- A withdrawal's `password` that's `null` counts as not sent, and an empty one as wrong.
- A withdrawal or an admin's change may be dropped if the client hangs up before the reply.

### Members
- A code works once, within 7 days. Inviting someone who hasn't joined yet replaces their code and
  their role. A new code for a forgotten password ends the old password and its sessions. Inviting
  the name of anyone who has ever joined gets 409, even while they have no password.
- `GET /members` shows someone as `invited` from when they're given a code until they use one.
- Disabling a member ends the code that was made for them, and they can't be given another (409)
  until they're enabled.
- An admin can change, disable or get a code for anyone but themselves, so one admin always remains.
  Whoever gets a code can use it, so an admin can take over any account, and an account that they
  joined under a second name outlasts their removal.
- An admin's change is refused first for the caller's session or role, then for a malformed body,
  then for a wrong `admin_password`, and only then for what it asks.
