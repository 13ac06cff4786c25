# mixture
Interleaves shuffled datasets in chosen proportions, and divides the stream among workers. A job
resumes exactly from a 24-byte checkpoint, even with a different number of workers. The blend and
the seed can change partway through a job, without losing that checkpoint.

It deals only numbers, which say what record of what source to read next. It stores no shuffled
lists, so a source of a trillion records takes no more memory than one of ten, and resuming replays
nothing.

## Using it
Add it to your project with `stet add DIR data/mixture`, where DIR is this folder. Each worker runs
the same code, with its own `worker` number:

```stet
import io
import data/mixture { Assignment, Mixture, Source }

fn main() {
  sources = [
    Source { name: "web", size: 1000, weight: 7 },              // 70% of the stream, dealt once
    Source { name: "books", size: 50, weight: 3, passes: 4 },   // 30%, dealt four times
  ]

  blend = Mixture.new(sources, seed: 42)
  Console.print("source 1 runs out after {blend.runs_out_at(1)} of {blend.size()} draws")

  var reader = blend.reader(Assignment { worker: 0, workers: 4, global_batch_size: 64 })
  if io.exists("job.checkpoint") { reader.restore(io.read("job.checkpoint")) }

  // Compare `reader.token()` with every other worker's here, and stop if any differs.

  while reader.next() is some(batch) {
    for draw in batch.draws { Console.print("source {draw.source}, record {draw.record}") }

    // Wait here until every worker has finished this step. Then one of them saves.
    io.save("job.checkpoint", batch.checkpoint)
  }
}
```

The package itself needs no permissions. To let this example save its file, put
`may edit job.checkpoint` under `limits` in your package.stet.

At each step the team takes the next `global_batch_size` draws, and divides them in order of
`worker`. The workers needn't talk to each other to agree on the order. But a checkpoint says that
the whole team has finished a step, so **save it only once they all have**. If your workers drift
apart, resume them all from the slowest one's checkpoint, and the others will repeat some work.

| Call | What it does |
|-|-|
| `Mixture.new(sources, seed)` | Makes the stream. It fails on a negative size, weight or number of passes, more than 2^63 - 1 draws, or two sources with the same name. |
| `Mixture.with_changes(sources, seed, changes)` | The same, with a blend or a seed that changes along the way. See below. |
| `blend.size()`, `blend.sources` | The number of draws, and the latest list of sources. |
| `blend.draws(start, end)` | Returns any stretch of the stream. A draw has a `source`, a `record` and a `pass`, all counted from 0. |
| `blend.counts_at(position)` | Returns how many draws each source has given before that position, from 0 to `blend.size()`. |
| `blend.runs_out_at(source)` | Returns the position just after that source's last draw, or 0 if it has none. |
| `blend.forecast()` | Returns that for every source. |
| `blend.reader(assignment)` | Makes one worker's reader, at the start of the stream. It has its own copy of the mixture. See Memory. |
| `reader.next()` | Returns the worker's next batch, or none at the end. Every worker gets the same number of batches, so a batch may be empty. |
| `reader.checkpoint()` | Returns the checkpoint for where the reader is. Each batch also has the one for just after it, which is the one to save if you read ahead. |
| `reader.restore(saved)` | Resumes. The number of workers and the batch size may have changed. It fails if the checkpoint is damaged, if the seed, the first sources' numbers or a change before it is different, or if it was made with names and those are. |
| `reader.token()` | Returns a few bytes, which are equal for workers that agree. See below. |
| `reader.forecast()` | Returns how many more steps each source will last. |

Weights are whole numbers that needn't add up to anything, so for 0.875 and 0.125, write 875 and 125.
A source whose size, weight or passes is 0 deals nothing. To keep a small source going until the
others are done, give it more passes than it needs, and stop where the forecast says that they end.
The whole stream still has to fit in 2^63 - 1 draws, so don't use `Int.max_value()` for that.

demo/main.stet is a whole job that changes its number of workers. To build it, run
`stet build demo/main.stet -o tmp/demo`.

## Checking that a team agrees
Workers that differ in their mixture, number of workers, batch size or position repeat some records
and miss others, even though each may accept the checkpoint. So **at every start, compare the
workers' tokens after `restore` and before the first `next`.** Gather them in whatever way your
workers talk to each other, and have each one check:

```stet
import data/mixture { Reader }

data TeamDisagrees {}

// `tokens` has each worker's `reader.token()`.
fn check_team(reader: Reader, tokens: [List<u8>]) {
  if tokens.any(token => token != reader.token()) { fail TeamDisagrees {} }
}
```

- Tokens are equal if all four of those are, on any machine, and otherwise only by a match of 64-bit
  hashes. Names count, and so does every change, past or planned. Giving the seed in force is the
  same as giving none.
- A worker's own number has no say, so **tokens don't show a missing worker, or two with the same
  number.** Check for yourself that each number from 0 to `workers - 1` is there once.
- A token has at most 24 bytes, and takes no longer to get with more sources or changes. Don't save
  one, since later versions of this package may alter it.

## Changing the blend
A change gives a position, and the whole list of sources from there on. Say that the job above has
been stopped. First find its checkpoint's position, with the mixture that it has been running:

```stet
import io
import data/mixture { Assignment, Change, Mixture, Source }

const web = Source { name: "web", size: 1000, weight: 7 }
const books = Source { name: "books", size: 50, weight: 3, passes: 4 }
const changes: List<Change> = []   // None so far.

fn main() {
  blend = Mixture.with_changes([web, books], 42, changes)
  var reader = blend.reader(Assignment { worker: 0, workers: 1, global_batch_size: 1 })
  reader.restore(io.read("job.checkpoint"))
  Console.print("stopped at {reader.position}, after {blend.counts_at(reader.position)} draws")
}
```

Say that it prints `stopped at 320, after [224, 96] draws`. Add a change there, and resume from the
same checkpoint:

```stet
import io
import data/mixture { Assignment, Change, Mixture, Source }

const web = Source { name: "web", size: 1000, weight: 7 }
const books = Source { name: "books", size: 50, weight: 3, passes: 4 }
const code = Source { name: "code", size: 10, weight: 1, passes: 2 }

// Every worker needs this same list at every restart, so the positions are written down.
const changes: List<Change> = [
  Change { position: 320, sources: [web, Source { ..books, weight: 0 }, code] },   // Pull "books".
  Change { position: 800, sources: [web, Source { ..books, passes: 5 }, code] },   // Planned ahead.
]

fn main() {
  blend = Mixture.with_changes([web, books], 42, changes)
  var reader = blend.reader(Assignment { worker: 0, workers: 4, global_batch_size: 64 })
  reader.restore(io.read("job.checkpoint"))

  // Compare `reader.token()` with every other worker's here, and stop if any differs.

  while reader.next() is some(batch) {
    for draw in batch.draws { Console.print("source {draw.source}, record {draw.record}") }

    // Wait here until every worker has finished this step. Then one of them saves.
    io.save("job.checkpoint", batch.checkpoint)
  }
}
```

**Keep the first sources, and each change that the job has passed, just as they were.** A checkpoint
depends on those and on the seed, and is refused as `other_mixture` if one has been edited, moved,
added or left out, even one that alters nothing. Changes at or after its position are yours to edit.
Each is a whole list, so if you pull a source now, pull it from any changes that you've planned too.

- Weights and limits may change, and new sources may join at the end. Every earlier source keeps its
  place, size and any name, and goes on with its next record. One with no name may be given one.
- Weight 0 pauses a source, and a later change may bring it back.
- A limit counts passes from the start of the job. Raising it revives a source that ran out, and a
  source that has already reached a lowered one stops at once.
- Proportions are counted afresh from each change, and steps run straight across it. If changes are
  only a few draws apart, keep the sum of the weights under 2^56. NOTES.md says why.
- Positions must rise strictly, from 0 up to the stream's length under the earlier changes. A change
  at that end extends a finished job.
- The length and the forecasts take in every change. The counts and the forecasts cover every source
  in the last list.

The first bad change is refused with a `ChangeError`, which has its number from 0 as `change`, and a
`reason`. That's `wrong_position`, `missing_source(source)`, `other_size(source)`,
`other_name(source)`, or `bad_sources(error)` with any `SourceError` that `Mixture.new` can give.
There `too_long` means that the stream would be, if no later change came.

## A new seed
To get past an unlucky stretch of data, go back to a checkpoint and add a change at its position
that gives a `seed`. Resume from that same checkpoint, and other records come next:

```stet
changes = [Change { position: 320, sources: [web, books], seed: 7 }]
blend = Mixture.with_changes([web, books], 42, changes)   // The job's first seed stays as it was.
```

- From there on, the new seed interleaves and shuffles the sources. In a pass that's under way, it
  shuffles just the records that are left, so none is repeated or skipped.
- It can be any Int, and stays in force until a change gives another. Giving the seed in force is
  the same as giving none.
- It's part of its change, so a later checkpoint is refused if it's edited, added or removed.
- Each new seed slows the rest of the passes that are under way, so don't give thousands in one
  pass. See Speed.

## Names
**Name your sources, and list them in a fixed order.** Numbers alone can't tell equal shards apart,
and a job that resumes with two of them swapped repeats some records and misses others. A checkpoint
made with names is refused as `other_mixture` if any name has changed, moved, come or gone.

A name is any text, and is compared byte for byte. A source whose name is left out or empty has
none, and can be mixed with named ones. Two sources can't share a name, and
`repeated_name(source, earlier)` says which two do. Names change no draw, share or forecast.

A running job can take up names in two ways:
- **Add a change that names any sources that have no name yet,** at the checkpoint's position. From
  then on those names are kept and checked like any others, so give them in any changes that you've
  planned too. The names alter no draw, but the change starts the blend afresh, as any does.
- **If none of the lists before the checkpoint has a name, give the names in every list.** A
  checkpoint made with no names at all is accepted by any mixture with the same seed and numbers,
  whose checkpoints from then on have its own names.

A swap still goes unnoticed:
- among sources that have the same numbers and no names
- on that one resume where a job takes up names, in either way
- where the data behind a name is replaced.

## What's proved
These hold for all sources, seeds, changes and teams. The claims are in mixture.stet, changes.stet,
reader.stet, laws/, checkpoint.stet and schedule.stet, and the numbers are those of the rules in
NOTES.md.
- Across any changes and new seeds, a source deals each of its records once in each pass, and skips
  none. No record comes again until the whole pass has been dealt. (1)
- A source is never dealt while it's paused or has reached its limit. If it has any weight in the
  job's last list of sources, it deals all the passes that it's given there. (1)
- A change alters no draw before its position, even if it gives a new seed. (9)
- A pass that begins under the job's last seed has the order that it would in a job made with that
  seed. (10)
- A change that gives the seed in force has the same draws and checkpoints as one that gives none.
  It's still a change, so it starts the blend afresh and alters later checkpoints. (10)
- A mixture has one order. However it's cut into batches, each position has the same draw. (2)
- Each draw of a step goes to exactly one worker, and each step starts where the last one ended. The
  shares differ by at most one draw, and the last worker has one of the larger ones. (2)
- Readers with the same mixture, number of workers, batch size and position have equal tokens, and
  any others have different ones, unless two different inputs have the same 64-bit hash. So workers
  with equal tokens divide the same steps of the same stream, as above. (11)
- At every point, any two sources that haven't run out have been dealt in the ratio of their
  weights, give or take one record each, counting from the latest change. That's still so after
  others run out. It's true of the team's whole stream, and not of one worker's part. (3)
- A checkpoint takes any reader with the same sources, seed and earlier changes to the position
  where it was made. Changes at or after that position may differ. (4)
- A checkpoint with a changed byte or the wrong length is refused, and a refusal leaves the reader
  where it was. (5)
- A checkpoint is refused if the first seed, the first sources or the changes before it differ in
  any number, position or seed in force. If any of those sources had a name, it's also refused if
  the names differ. So a mixture that accepts it has every earlier draw in the same place. The only
  exception is where two different jobs have the same 64-bit hash. (5)
- Names change no draw or forecast, and nor do they change the stream's length, which decides the
  workers' shares. (8)
- A checkpoint made with no names takes a reader with the same seed, numbers and earlier changes to
  its position, whatever that reader's names are. (4)
- Sources that share a name are refused. `Mixture.new` only gives that as the reason if their
  numbers are fine, and it gives the first source that repeats a name, and the one that it repeats.
- A list of changes is refused if one of them breaks the rules under "Changing the blend", and is
  otherwise accepted. The refusal gives the first bad change. Its reason and its source are only
  tested.
- The length, the counts and both forecasts are exact. (6)
- The order and a checkpoint's bytes are exactly those that the four version_1 files define, from
  just the sources, the seed and the changes. Those files call none of the package's code, so an
  edit to the code that moves even one draw for the same input fails the proof. The defaults for
  fields that you leave out, such as one pass and no new seed, are only tested. (7)
- With no new seed, a source's own order depends only on the seed, its size and its place in the
  list. Adding or removing a source ahead of it changes that place.
- Each pass is shuffled by a 64-bit key, and changing just one of the pass, the source's place and
  the seed always changes that key. Two keys can still give one order, as they must for a tiny
  source.
- A jump to any position works through at most three earlier draws for each source, even though its
  search for where to land is stopped after 128 looks at the sources. Its time is only tested. (12)
- Every call that makes or reads a mixture ends, and nothing overflows or panics, short of running
  out of memory. The exception is a range for `draws`, a position for `counts_at` or a source for
  `runs_out_at` that doesn't exist, which is checked on every call and panics.

The proofs trust the compiler, and the claims of Stet's own libraries. They stop at the package's
edge, so saving a checkpoint safely, and only once the whole team has finished a step, is up to you.
So is comparing the workers' tokens, and having one worker for each number. A checkpoint doesn't
check the number of workers, the batch size, or changes at or after its position.

## What's only tested
- That version_1.stet itself stays the same, and so do the SplitMix64, XXH64 and CRC-32 that both it
  and the code take from Stet. tests/pinned.tests has the first version's draws for every size below
  300, for sizes, seeds and weights around each power of 2 and of 10, for late passes and for 70,000
  sources. It also has saved checkpoints, with names and without.
  For version_1_changes.stet and version_1_seeds.stet, tests/pinned.tests has draws and checkpoints
  after changes and new seeds.
- That different mixtures get different hashes. The tests flip each bit of a seed, a size, a weight
  and a number of passes, and try every way to give a few similar names to three sources. A match by
  chance is very unlikely, but one is easy to make on purpose.
- That damage to several bytes is caught, which rests on a CRC-32. The tests flip every pair of bits
  in one checkpoint. Neither the CRC nor the hash stops a deliberate forgery.
- That the shuffles and the blend look random, and that different keys give different shuffles. They
  aren't cryptographic.
- That a new seed brings other records next. That rests on chance too, so a source with few records
  left in its pass will have some of the same ones.
- That frequent changes don't starve a small source. That rests on chance, since each change starts
  the blend afresh with new random numbers.
- Which reason a refusal gives, beyond what's said above, and its wording.
- That a whole jump is quick, and so is finding a repeated name, and that many sources, names,
  changes or workers don't slow a reader's steps or its token. The tests only show that these are
  done within their time limit.

## Speed
These are bench/main.stet's times on one core, for sources of up to a trillion records, none of
which has run out.

| Sources | A reader's next 1,024 draws | A jump to 1,024 draws | A forecast of every source |
|-:|-:|-:|-:|
| 3 | 0.18 ms | 0.16 ms | 0.002 ms |
| 100 | 0.19 ms | 0.23 ms | 0.28 ms |
| 1,000 | 0.21 ms | 0.40 ms | 25 ms |
| 10,000 | 0.25 ms | 2.8 ms | 2.9 s |

Each call of `draws` or `counts_at` is a jump. A reader only jumps when it's made, after a restore,
at a change, or when the rest of its team takes more draws in a step than there are sources. A
jump's time grows about in step with the number of sources. The slowest that's known comes just
after many small sources have run out one by one, and takes about 0.06 s for 100,000 and 1.3 s for a
million.

Making a mixture takes time and memory for each source in each change, however far apart they are.
100 changes to 3 sources take 0.3 ms, and 1,000 changes to 1,000 sources take 0.4 s.

A new seed that comes partway through a source's pass costs one more shuffle, about 0.3 µs, for each
draw in the rest of that pass. So 1,024 draws take 4 ms after 10 new seeds in their pass, and 0.3 s
after 1,000. The next pass starts afresh.

Both forecasts are worked out afresh on each call, in a time that grows with the square of the
number of sources. So with thousands of sources, call `blend.forecast()` once, and compare its
answers with `reader.position`.

## Memory
**Each reader has its own copy of the mixture,** which takes about 48 bytes for each source in each
change. With 1,000 changes to 1,000 sources, a process with one reader takes 95 MB, and one with 64
takes 3 GB. Readers can't share it, since then a mixture couldn't be a `const`, or a reader couldn't
outlive its mixture.

So if a process runs many workers, **give it one reader, and divide each batch among them.** Count
processes where the assignment says workers. That takes 95 MB for all 64:

```stet
var reader = blend.reader(Assignment { worker: process, workers: processes, global_batch_size })
while reader.next() is some(batch) {
  size = batch.draws.size
  for worker in 0..64 {
    hand_to(worker, batch.draws[size * worker / 64..size * (worker + 1) / 64])
  }
}
```

The steps and the checkpoints are the same as with a reader for each worker. Restore and compare
tokens as usual, but once for each process, and have every process count in the same way.

## Working on the package
To check a change, run `stet prove --thorough` and then `stet test --thorough --scripts`.

| The tests in | Cover |
|-|-|
| tests/ | What a user can call, with a file for each subject. They share what's in tests/helpers/. |
| tests/pinned.tests | The draws and checkpoints that must never change. |
| A .tests file beside a module | That private module, or the demo's output. |
| test/ | What needs a built program and a real clock. Stet only looks for scripts in a folder of that name. |
