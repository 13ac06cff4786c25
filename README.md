# mixture
This package is for a long job that reads from several datasets. It shuffles each one, blends them
in the proportions that you choose, and divides that stream among workers. The job can resume
exactly from a 24-byte checkpoint, even with a different number of workers. Its blend and its seed
can change along the way.

The package never sees your data. It only says which record of which source to read next. It stores
no shuffled lists, so a source of a trillion records takes no more memory than one of ten, and
resuming replays nothing.

## A first job
1. Make a project and add the package to it, where DIR is this folder:

   ```sh
   stet new job tool empty
   cd job
   stet add DIR data/mixture
   ```

2. Put this in src/main.stet. It takes two steps of the job each time that it's run.

   ```stet
   import io
   import data/mixture { Assignment, Mixture, Source }

   const web = Source { name: "web", size: 1000, weight: 7 }               // 70%, dealt once
   const books = Source { name: "books", size: 50, weight: 3, passes: 4 }  // 30%, dealt four times

   data TeamDisagrees {}

   fn main() {
     workers = Env.args().first()?.to_int() else panic("give the number of workers")
     blend = Mixture.new([web, books], seed: 42)

     // A real job runs each worker in its own process, and they send each other their tokens.
     var team = List.filled_by(workers, worker => {
       var reader = blend.reader(Assignment { worker, workers, global_batch_size: 8 })
       if io.exists("job.checkpoint") { reader.restore(io.read("job.checkpoint")) }
       reader
     })

     if team.any(reader => reader.token() != team[0].token()) { fail TeamDisagrees {} }

     for _ in 0..2 {
       var shares = List<Text>()
       for edit reader in team {
         batch = reader.next() else return
         records = batch.draws.map(draw => "{blend.sources[draw.source].name} {draw.record}")
         shares.push(records.join(", "))
       }

       // Every worker has finished this step, so it's safe to save.
       Console.print(shares.join(" | "))
       io.save("job.checkpoint", team[0].checkpoint())
     }

     position = team[0].position
     Console.print("Stopped at {position}, after {blend.counts_at(position)} draws.")
   }
   ```

3. The package needs no permissions, but this program saves a file. So in package.stet, add the line
   `may edit job.checkpoint` under `limits src/main.stet`, indented like the line that's there.

4. Run it with two workers, and then with four. Each line of records is one step, with a bar between
   the workers' shares. The second run goes on from where the first one stopped.

   ```console
   $ stet run -- 2
   books 46, web 389, web 990, web 750 | web 603, books 32, web 175, web 305
   books 43, web 491, books 38, web 420 | web 729, web 372, web 605, web 785
   Stopped at 16, after [12, 4] draws.
   $ stet run -- 4
   books 14, web 895 | books 45, web 803 | books 40, web 598 | web 158, web 328
   web 331, books 11 | web 466, books 20 | web 358, web 985 | books 6, web 594
   Stopped at 32, after [22, 10] draws.
   ```

## Sources, steps and checkpoints
A *draw* is one record of one source, and a *pass* deals each of a source's records once. Each pass
has its own shuffle. When a source has had all its passes, the others share its part of the stream.

Weights are whole numbers that needn't add up to anything, so for 0.875 and 0.125, write 875 and
125. A source whose size, weight or passes is 0 deals nothing. To keep a small source going until
the others are done, give it more passes than it needs, which costs nothing, and stop where the
forecast says that they end. The whole stream has to fit in 2^63 - 1 draws, so don't use
`Int.max_value()`.

At each *step* the team takes the next `global_batch_size` draws, and divides them in order of
`worker`. The workers needn't talk to each other to agree on the order. But a checkpoint says that
the whole team has finished a step, so **save it only once they all have**. If your workers drift
apart, resume them all from the slowest one's checkpoint, and the others will repeat some work.

| Call | What it does |
|-|-|
| `Mixture.new(sources, seed)` | Makes the stream. It fails on a negative number in a source, too long a stream, or two sources with the same name. |
| `Mixture.with_changes(sources, seed, changes)` | Makes one whose blend or seed changes along the way. |
| `blend.size()`, `blend.sources` | Give the number of draws, and the last list of sources. |
| `blend.draws(start, end)` | Returns any stretch of the stream. A draw has a `source`, a `record` and a `pass`, all counted from 0. |
| `blend.counts_at(position)` | Returns how many draws each source has given before that position, from 0 to `blend.size()`. |
| `blend.runs_out_at(source)` | Returns the position just after that source's last draw, or 0 if it has none. |
| `blend.forecast()` | Returns that for every source. |
| `blend.reader(assignment)` | Makes one worker's reader, at the start of the stream. |
| `reader.next()` | Returns the worker's next batch, or none at the end. Every worker gets the same number of batches, so a batch may be empty. |
| `reader.checkpoint()` | Returns the checkpoint for where the reader is. If you read ahead, save `batch.checkpoint` instead, which is for just after that batch. |
| `reader.restore(saved)` | Resumes, with any number of workers and any batch size. It fails if the checkpoint is damaged, or is from another mixture. |
| `reader.position` | Gives the position where the team's next step starts. |
| `reader.token()` | Returns a few bytes, which are equal for workers that agree. |
| `reader.forecast()` | Returns how many more steps each source will last. |

## Checking that a team agrees
A checkpoint doesn't check the number of workers, the batch size or the changes that are still to
come. Workers that differ in any of those, or in their position, repeat some records and miss
others. So **at every start, compare the workers' tokens after `restore` and before the first
`next`,** and stop if any differs.

- A token covers the whole mixture, with its names and every change, past or planned.
- A worker's own number has no say, so **tokens don't show a missing worker, or two with the same
  number.** Check for yourself that each number from 0 to `workers - 1` is there once.
- A token has at most 24 bytes, and is the same on any machine. Don't save one, since later versions
  of this package may alter it.

## Changing the blend
A change gives a position, and the whole list of sources from there on. To find where a job stopped,
restore its checkpoint with the mixture that it has been running, and read `reader.position`. Say
that the job above stopped at 320. Import `Change`, make `blend` like this, and run it again:

```stet
code = Source { name: "code", size: 10, weight: 1, passes: 2 }

// Every worker needs this same list at every restart, so the positions are written down.
changes = [
  Change { position: 320, sources: [web, Source { ..books, weight: 0 }, code] },  // Pull "books".
  Change { position: 800, sources: [web, Source { ..books, passes: 5 }, code] },  // Planned ahead.
]

blend = Mixture.with_changes([web, books], 42, changes)
```

**Keep the seed, the first sources, and each change that the job has passed, just as they were.** A
checkpoint is refused as `other_mixture` if one has been edited, moved, added or left out, even if
that alters no draw. Changes at or after its position are yours to edit. Each is a whole list, so if
you pull a source now, pull it from any changes that you've planned too.

- Weights and limits may change, and new sources may join at the end. Every earlier source keeps its
  place, its size and any name, and goes on with its next record.
- Weight 0 pauses a source, and a later change may bring it back.
- A limit counts passes from the start of the job. Raising it revives a source that ran out, and a
  source that has already reached a lowered one stops at once.
- **A change that leaves out `passes` sets that limit to one.** Listing "books" at 320 as
  `Source { name: "books", size: 50, weight: 5 }` would stop it at once, 104 draws short, with no
  error. Write `Source { ..books, weight: 5 }` instead.
- Every change starts the blend afresh, and proportions are counted from there. Steps run straight
  across it.
- **In a job with changes, keep the sum of the weights under 2^56.** Huge weights can starve sources
  even when the changes are far apart. With seed 42, 10,000 sources of a million records and weight
  10^18, and a change every 1,000 draws, 1,132 had no draw in the first million. Smaller weights in
  the same ratio avoid that. Rule 3 in NOTES.md says why.
- Positions must rise strictly, from 0 up to the stream's length under the earlier changes. A change
  at that end extends a finished job.
- The length and the forecasts take in every change. The counts and the forecasts cover every source
  in the last list.

The first bad change is refused with a `ChangeError`, which has its number from 0 as `change`, and a
`reason`. That's `wrong_position`, `missing_source(source)`, `other_size(source)`,
`other_name(source)`, or `bad_sources(error)` with any `SourceError` that `Mixture.new` can give.
There `too_long` means that the stream would be, if no later change came.

## A new seed
To get past an unlucky stretch of data, go back to a checkpoint, and add a change at its position
that gives a `seed`. When you resume, other records come next:

```stet
changes = [Change { position: 320, sources: [web, books], seed: 7 }]
blend = Mixture.with_changes([web, books], 42, changes)  // The job's first seed stays as it was.
```

- From there on, the new seed interleaves and shuffles the sources. In a pass that's under way, it
  shuffles just the records that are left, so none is repeated or skipped.
- It can be any Int, and stays in force until a change gives another. Giving the seed in force is
  the same as giving none, but that's still a change, which later checkpoints depend on.
- **A new seed can alter the stream's length, and so get a planned change refused.** If "books" is
  paused at 505, the job ends at 1,152, and a change there may bring it back. With seed 1 from 320,
  it ends at 1,151, so that change is refused as `wrong_position`.
- Each new seed adds about 0.3 µs to every draw in the rest of the passes that are under way, so
  don't give thousands in one pass. 1,024 draws take 4 ms after 10 of them, and 0.3 s after 1,000.

## Names
**Name your sources, and list them in a fixed order.** Numbers alone can't tell equal shards apart,
and a job that resumes with two of them swapped repeats some records and misses others. A checkpoint
made with names is refused if any name has changed, moved, come or gone.

A name is any text, and is compared byte for byte. A source whose name is left out or empty has
none, and can be mixed with named ones. If two sources share a name,
`repeated_name(source, earlier)` says which.

A running job can take up names in two ways:
- Add a change at the checkpoint's position that names any sources that have no name yet. Give those
  names in any changes that you've planned too. Like any change, it starts the blend afresh.
- If none of the lists before the checkpoint has a name, give the names in every list. The
  checkpoint is still accepted, and those from then on have the names.

A swap still goes unnoticed among sources that have the same numbers and no names, and on that one
resume where a job takes up names, in either way. Nor can a checkpoint tell if the data behind a
name has been replaced.

## What's proved
These hold for all sources, seeds, changes and teams. The numbers are those of the rules in
NOTES.md. The proofs trust the compiler and the claims of Stet's own libraries. They stop at the
package's edge, so saving a checkpoint safely and following the advice above are up to you.

**The stream**
- A source deals each of its records once in each pass, and no record comes again until the whole
  pass has been dealt. (1)
- A source is never dealt while it's paused or has reached its limit. If it has any weight in the
  job's last list of sources, it deals all the passes that it's given there. (1)
- At every point, any two sources that haven't run out have been dealt in the ratio of their weights
  since the latest change, give or take one record each. That's true of the team's whole stream, and
  not of one worker's part. (3)
- The length, the counts and both forecasts are exact. (6)
- Names change no draw, length or forecast. (8)
- A change alters no draw before its position, even if it gives a new seed. (9)
- A pass that begins under the job's last seed has the order that it would in a job made with that
  seed. Giving the seed in force has the same draws, checkpoints and tokens as giving none. (10)
- With no new seed, a source's own order depends only on the seed, its size and its place in the
  list. Adding or removing a source ahead of it changes that place.
- Changing just one of the pass, the source's place and the seed always changes the 64-bit key that
  the pass is shuffled by. Two keys can still give one order, as they must for a tiny source.
- The order and a checkpoint's bytes are exactly those that the four version_1 files define. Those
  call none of the package's code, so an edit that moves even one draw for the same input fails the
  proof. (7)

**Teams**
- However the stream is cut into batches, each position has the same draw. Each draw of a step goes
  to exactly one worker, and each step starts where the last one ended. The shares differ by at most
  one draw, and the last worker has one of the larger ones. (2)
- Readers with the same mixture, number of workers, batch size and position have equal tokens. Any
  others have different ones, unless two different inputs have the same 64-bit hash. Short of that,
  workers with equal tokens divide the same steps of the same stream. (11)

**Checkpoints**
- A checkpoint takes any reader with the same sources, seed and earlier changes to the position
  where it was made. If it was made with no names, that reader's names don't matter. (4)
- It's refused if the first seed, the first sources or the changes before it differ in any number,
  position or seed in force, or, if it was made with names, in any name. So a mixture that accepts
  it has every earlier draw in the same place. The only exception is where two different jobs have
  the same 64-bit hash. (5)
- It's refused if it has a changed byte or the wrong length. A refusal leaves the reader where it
  was. (5)

**Calls**
- Sources that share a name are refused. `Mixture.new` only gives that as the reason if their
  numbers are fine, and it gives the first source that repeats a name, and the one that it repeats.
- A list of changes is refused if one of them has any of the faults that a `ChangeError` can give,
  and is otherwise accepted. The refusal gives the first bad change.
- A jump to any position, as in `draws`, works through at most three earlier draws for each source,
  even though its search for where to land is stopped after 128 looks at the sources. (12)
- Every call that makes or reads a mixture ends, and nothing overflows or panics, short of running
  out of memory. The exception is a range for `draws`, a position for `counts_at` or a source for
  `runs_out_at` that doesn't exist, which is checked on every call and panics.

## What's only tested
- The version_1 files stay the same, and so do the SplitMix64, XXH64 and CRC-32 that both they and
  the code take from Stet. The tests compare draws and checkpoints with earlier versions', for small
  and huge sizes, seeds and weights, and with names, changes and new seeds.
- A field that you leave out has its default, such as one pass and no new seed.
- Different mixtures get different hashes. The tests flip each bit of a seed and of a source's
  numbers, and try many similar names. A match by chance is very unlikely, but one is easy to make
  on purpose.
- Damage to several bytes of a checkpoint is caught, which rests on a CRC-32. The tests flip every
  pair of bits in one. Neither the CRC nor the hash stops a deliberate forgery.
- The shuffles and the blend look random, and different keys give different shuffles. They aren't
  cryptographic.
- A new seed brings other records next. That rests on chance, so a source with few records left in
  its pass will have some of the same ones.
- Frequent changes don't starve a small source, which rests on chance too.
- A refusal has the right wording, and the right reason and source, beyond what's proved above.
- A jump is quick, and so is finding a repeated name. Many sources, names, changes or workers don't
  slow a reader's steps or its token. The tests only show that these are done within a time limit.

## Speed and memory
These are bench/main.stet's times on one core, for sources of up to a trillion records, none of
which has run out.

| Sources | A reader's next 1,024 draws | A jump to 1,024 draws | A forecast of every source |
|-:|-:|-:|-:|
| 3 | 0.18 ms | 0.16 ms | 0.002 ms |
| 100 | 0.19 ms | 0.23 ms | 0.28 ms |
| 1,000 | 0.21 ms | 0.40 ms | 25 ms |
| 10,000 | 0.25 ms | 2.8 ms | 2.9 s |

Each call of `draws` or `counts_at` is a *jump*, whose time grows about in step with the number of
sources. A reader only jumps when it's made, after a restore, at a change, or when the rest of its
team takes more draws in a step than there are sources. The slowest jump that's known comes just
after many small sources have run out one by one, and takes about 0.06 s for 100,000 and 1.3 s for a
million.

Both forecasts are worked out afresh on each call, in a time that grows with the square of the
number of sources, and comes to minutes for 100,000. So with thousands of sources, call
`blend.forecast()` once, and compare its answers with `reader.position`.

A mixture takes time to make, and about 48 bytes to keep, for each source in each change, however
far apart the changes are. With 1,000 changes to 1,000 sources, that's 0.4 s.

**Each reader has its own copy of the mixture,** so that either can be a `const`, and a reader can
outlive its mixture. With those 1,000 changes, a process with one reader takes 95 MB, and one with
64 takes 3 GB. So if a process runs many workers, give it one reader, and divide each batch among
them. Have every process count processes where the assignment says workers, and restore and compare
tokens once. The steps and the checkpoints are the same as with a reader for each worker:

```stet
var reader = blend.reader(Assignment { worker: process, workers: processes, global_batch_size })
while reader.next() is some(batch) {
  size = batch.draws.size
  for worker in 0..64 {
    hand_to(worker, batch.draws[size * worker / 64..size * (worker + 1) / 64])
  }
}
```

## Working on the package
Start with mixture.stet, which lists the module's other parts. Each function's claims are at its
top, and laws/ has what follows from them. demo/main.stet is a whole job, which you can run with
`stet run demo/main.stet`.

To check a change, run `stet prove --thorough` and then `stet test --thorough --scripts`.

| The tests in | Cover |
|-|-|
| tests/ | What a user can call, with a file for each subject. They share what's in tests/helpers/. |
| tests/pinned.tests | The draws and checkpoints that must never change. |
| A .tests file beside a module | That private module, or the demo's output. |
| test/ | What needs a built program and a real clock. Stet only looks for scripts in a folder of that name. |
