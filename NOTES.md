# Notes

## Open questions about the spec
- **May a range end past 2^64?** The spec limits a list's total length, and not offset + length. So
  such a segment is accepted. Its end is worked out exactly, and never wraps round to offset 0.
- **Must a run's block size or alignment be a power of two, or fit each other?** The spec doesn't
  say so. Each may be from 1 to 2^63 − 1, and the block size isn't compared with the lists.
- **Should rejected runs be kept?** The spec only says where they mustn't appear. Nothing of them is
  saved, so the reply is the only record.

## Rules that must always hold
1. No accepted run has a list in which two segments share a byte.
2. No accepted run has an offset or a length that isn't a multiple of its declared alignment.
3. A run with a list whose true total passes 2^64 − 1 is rejected, and the first segment that
   crosses the limit is named, whatever else is wrong with the run.
4. A run is rejected only for a fault that it really has, and the segment that's named is at fault.
5. A rejected run never appears among accepted results, in a comparison or in an export.
6. Once I've signed out everywhere else, no host that I left can act as me, and I'm still signed in
   here.
7. Nobody outside the lab sees or records a run, and only reviewers and admins see another's runs.
