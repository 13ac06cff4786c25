# Reviews

## 2027-01-06, at f6cad7f
**No bug found.**

### What I tried
I called the package from a separate project, which added it with `stet add`.
- 6,000 random jobs against a model in Python of the version_1 files, with its own hashes and its
  own way to find a position. They had up to five sources and seven changes, with pauses, lowered
  and raised limits, new sources, repeated and extreme seeds, odd names, and sizes and weights from
  0 to 2^63 - 1, with many ties. Teams of up to seven restored forward and backward, around each
  change and at the end. All 503,443 draws matched, as did every checkpoint, count and forecast, and
  398 refusals as too long.
- Every change to one byte of a checkpoint, every way to cut it short, and the same one twice over.
  All were refused, and the reader stayed where it was.
- A new seed partway through a pass, going back to the first seed, and one seed given at two nearby
  positions. The next records overlap only as much as chance would have it. The first two records
  after a new seed are evenly spread, for ten sizes from 2 to 121 of what the pass has left.
- A million sources, with four patterns of sizes and weights. The slowest jump took 1.3 s.
- Changes that a caller saved as JSON or as bytes before `Change` had a seed. Both still load.
- README's three programs, which do what it says.

### For the owner to decide
README.md or NOTES.md allows each of these, so I don't count them as bugs, but they could hurt.
1. **A worker that misses a change isn't told.** In README's job, two workers with steps of 64
   resume at 320, and only the second has the change that gives seed 7 there. Both accept the
   checkpoint. Of the 880 draws left, 228 come twice and 228 never come. Their later checkpoints
   differ, but nothing asks a team to compare them.
2. **A swap goes unnoticed on the resume that takes up names.** Two unnamed sources of 1,000 records
   and weight 1, with seed 42, stop at 1,000, and resume named and swapped. The checkpoint is
   accepted, and 498 of the last 1,000 draws repeat a record.
3. **A forecast of 100,000 sources takes 7 minutes,** for equal shards of a million records. It's
   4 s for 10,000. `reader.forecast()` does that work again on every call.
4. **Many new seeds in one pass slow the rest of it.** With three sources of a trillion records,
   1,024 draws take 0.4 ms with no new seed, 0.3 s after 1,000, and 31 s after 100,000. So a job
   that gives a seed at every step gets slower and slower.
5. **A new seed can get a planned change refused.** README's job pauses "books" at 505, so it ends
   at 1,152, where a change brings "books" back. Add a change that gives seed 1 at 320, and the one
   at 1,152 is refused as `wrong_position`, since the stream now ends before it. Four of the seeds
   from 0 to 7 do that. README doesn't say that a seed can alter the length.
6. **One worker's blend can be far from the team's.** With weights of 1 and 9, and ten workers who
   take one draw each, the first and last get 5.6% from the small source, and the rest 11%. With two
   weights of 2^62, each of two such workers sees just one source.

The limits on frequent changes, which the owner has accepted, are as NOTES.md gives them, with or
without a new seed at each change.

## 2027-01-06, at e7db27b
**No bug found.** The nearest thing to one is the slow jump, first in the list below.

### What I tried
I looked where the review above didn't, again from a separate project.
- Other targets. All 147 tests pass as JavaScript, as Wasm and optimized, the pinned draws and
  checkpoints among them. `stet release` passes, and the benchmark meets README's times.
- Sixteen workers as tasks that share one mixture, across a new seed. Their million draws join up
  into the stream.
- Taking a stale checkpoint from a reader that a `for` loop is going through. The compiler refuses.
- How random the shuffles are: neighbors, parity and where passes meet, in 100,000 passes each of 15
  sizes from 7 to 1,000. Also neighbors and gaps for five sizes from a million to 2^63 - 1, after up
  to six new seeds that go back and forth. I saw no pattern.
- Jumps to 201 positions in each of 30 mixtures of 100,000 sources, with equal, random, ranked and
  long-tailed sizes or weights. The slowest took 55 ms.
- Each worker's blend in teams of 4 or 8, with steps of 64 to 1,024, most of which line up with the
  weights. It's even.
- A batch of ten million draws, and one that crosses a million changes. Each takes under a second.
- A later checkpoint from a run that was given up for a new seed. It's refused.

### For the owner to decide
1. **A jump can take far longer than replaying the job.** With seed 42, take n sources of size 2
   with the weights 1 to n, and then one of size 1,000,000 and weight 1. For n = 100,000, the first
   batch after resuming at 200,003 takes 6.5 s, though dealing every draw up to there takes 0.09 s.
   A change at that position adds 7 s to every restart. For a million, `counts_at(2_000_064)` takes
   24 s, and I stopped `counts_at(2_000_003)` after 24 minutes, while 2,000,002 takes 0.6 s. The
   resumed batch is right. I don't count it as a bug, since I built these sources to be slow, and
   only about 1,000 positions are. But README's "at most three earlier draws for each source" is no
   limit on a jump's time.
2. **Huge weights can starve sources even when changes are far apart.** Take 10,000 sources of a
   million records and weight 10^18, with seed 42, and a change that alters nothing at every 1,000th
   position. After a million draws, 1,132 sources have had none. With weights of 1, each has had 65
   to 139. NOTES.md allows that, but README only warns of changes "a few draws apart".
3. **A worker with an old team size isn't told, and comparing checkpoints won't show it.** README's
   job resumes at 320 with three workers and steps of 64, but the last still has `workers: 4`. Of
   the 880 draws left, 138 come twice and 220 never come. Its checkpoints match the first worker's
   at every step.
4. **A change that leaves out `passes` can stop a source.** In README's job, a change at 320 lists
   `Source { name: "books", size: 50, weight: 5 }`, meaning to raise its share. Its limit falls to
   the default of one pass, so it stops at once, 104 draws short, with no warning.
5. **A planned change brings back a source that was pulled.** Pause "books" at 320, and leave a
   change at 800 that still gives it weight 3. Its other 104 draws are all dealt. README warns of it.
6. **Old sources can't be named once a named one has joined.** Two equal, unnamed sources are joined
   by "code" at 100. Naming them in both lists gets the checkpoint at 101 refused, so that job can
   never be protected from a swap of the two. README warns of this too.
7. **Each reader has its own copy of the mixture.** With 1,000 changes to 1,000 sources, a process
   with one reader takes 125 MB, and one with 64 takes 3 GB. README doesn't say so.
