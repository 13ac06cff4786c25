# Reviews

## 2027-01-06, at f6cad7f
**No bug found.**

### What I tried
I called the package from a separate project, which added it with `stet add`.
- 6,000 random jobs against a model in Python of the version_1 files, with its own hashes and its
  own way to find a position. They had up to five sources and seven changes, with pauses, lowered
  and raised limits, new sources, repeated and extreme seeds, odd names, and sizes and weights from
  0 to 2^63 - 1, with many ties. Teams of up to seven restored forward and backward, around each
  change and at the end. All 503,443 draws matched, as did every checkpoint, count and forecast, and
  398 refusals as too long.
- Every change to one byte of a checkpoint, every way to cut it short, and the same one twice over.
  All were refused, and the reader stayed where it was.
- A new seed partway through a pass, going back to the first seed, and one seed given at two nearby
  positions. The next records overlap only as much as chance would have it. The first two records
  after a new seed are evenly spread, for ten sizes from 2 to 121 of what the pass has left.
- A million sources, with four patterns of sizes and weights. The slowest jump took 1.3 s.
- Changes that a caller saved as JSON or as bytes before `Change` had a seed. Both still load.
- README's three programs, which do what it says.

### For the owner to decide
README.md or NOTES.md allows each of these, so I don't count them as bugs, but they could hurt.
1. **A worker that misses a change isn't told.** In README's job, two workers with steps of 64
   resume at 320, and only the second has the change that gives seed 7 there. Both accept the
   checkpoint. Of the 880 draws left, 228 come twice and 228 never come. Their later checkpoints
   differ, but nothing asks a team to compare them.
2. **A swap goes unnoticed on the resume that takes up names.** Two unnamed sources of 1,000 records
   and weight 1, with seed 42, stop at 1,000, and resume named and swapped. The checkpoint is
   accepted, and 498 of the last 1,000 draws repeat a record.
3. **A forecast of 100,000 sources takes 7 minutes,** for equal shards of a million records. It's
   4 s for 10,000. `reader.forecast()` does that work again on every call.
4. **Many new seeds in one pass slow the rest of it.** With three sources of a trillion records,
   1,024 draws take 0.4 ms with no new seed, 0.3 s after 1,000, and 31 s after 100,000. So a job
   that gives a seed at every step gets slower and slower.
5. **A new seed can get a planned change refused.** README's job pauses "books" at 505, so it ends
   at 1,152, where a change brings "books" back. Add a change that gives seed 1 at 320, and the one
   at 1,152 is refused as `wrong_position`, since the stream now ends before it. Four of the seeds
   from 0 to 7 do that. README doesn't say that a seed can alter the length.
6. **One worker's blend can be far from the team's.** With weights of 1 and 9, and ten workers who
   take one draw each, the first and last get 5.6% from the small source, and the rest 11%. With two
   weights of 2^62, each of two such workers sees just one source.

The limits on frequent changes, which the owner has accepted, are as NOTES.md gives them, with or
without a new seed at each change.
