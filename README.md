# mixture
Interleaves shuffled datasets in chosen proportions, and divides the stream among workers. A job
resumes exactly from a 24-byte checkpoint, even with a different number of workers.

It deals only numbers, which say what record of what source to read next. It stores no shuffled
lists, so a source of a trillion records takes no more memory than one of ten, and resuming replays
nothing.

## Using it
Add it to your project with `stet add DIR data/mixture`, where DIR is this folder. Each worker runs
the same code, with its own `worker` number:

```stet
import io
import data/mixture { Assignment, Mixture, Source }

fn main() {
  sources = [
    Source { size: 1000, weight: 7 },            // 70% of the stream, dealt once
    Source { size: 50, weight: 3, passes: 4 },   // 30%, dealt four times
  ]

  blend = Mixture.new(sources, seed: 42)
  Console.print("source 1 runs out after {blend.runs_out_at(1)} of {blend.size()} draws")

  var reader = blend.reader(Assignment { worker: 0, workers: 4, global_batch_size: 64 })
  if io.exists("job.checkpoint") { reader.restore(io.read("job.checkpoint")) }

  while reader.next() is some(batch) {
    for draw in batch.draws { Console.print("source {draw.source}, record {draw.record}") }

    // Wait here until every worker has finished this step. Then one of them saves.
    io.save("job.checkpoint", batch.checkpoint)
  }
}
```

The package itself needs no permissions. To let this example save its file, put
`may edit job.checkpoint` under `limits` in your package.stet.

At each step the team takes the next `global_batch_size` draws, and divides them in order of
`worker`. The workers needn't talk to each other to agree on the order. But a checkpoint says that
the whole team has finished a step, so **save it only once they all have**. If your workers drift
apart, resume them all from the slowest one's checkpoint, and the others will repeat some work.

| Call | What it does |
|-|-|
| `Mixture.new(sources, seed)` | Makes the stream. It fails on a negative size, weight or number of passes, or more than 2^63 - 1 draws. |
| `blend.size()`, `blend.sources` | The number of draws, and the sources that it was made from. |
| `blend.draws(start, end)` | Returns any stretch of the stream. A draw has a `source`, a `record` and a `pass`, all counted from 0. |
| `blend.runs_out_at(source)` | Returns the position just after that source's last draw. |
| `blend.forecast()` | Returns that for every source. |
| `blend.reader(assignment)` | Makes one worker's reader, at the start of the stream. |
| `reader.next()` | Returns the worker's next batch, or none at the end. Every worker gets the same number of batches, so a batch may be empty. |
| `reader.checkpoint()` | Returns the checkpoint for where the reader is. Each batch also has the one for just after it, which is the one to save if you read ahead. |
| `reader.restore(saved)` | Resumes. The number of workers and the batch size may have changed. It fails if the checkpoint is damaged, or if the sources or the seed have changed. |
| `reader.forecast()` | Returns how many more steps each source will last. |

Weights are whole numbers that needn't add up to anything, so for 0.875 and 0.125, write 875 and 125.
A source whose size, weight or passes is 0 deals nothing. To keep a small source going until the
others are done, give it more passes than it needs, and stop where the forecast says that they end.

demo/main.stet is a whole job that changes its number of workers. To build it, run
`stet build demo/main.stet -o tmp/demo`.

## What's proved
These hold for all sources, seeds and teams. The claims are in mixture.stet, laws.stet and
checkpoint.stet.
- A source deals each of its records once in each pass, for exactly its number of passes. No record
  comes again until the whole pass has been dealt.
- A mixture has one order. However it's cut into batches, each position has the same draw.
- Each draw of a step goes to exactly one worker, and each step starts where the last one ended.
- At every point, any two sources that haven't run out have been dealt in the ratio of their weights,
  give or take one record each. That's still so after others run out.
- A checkpoint takes any reader of that mixture to the position where it was made. One with a changed
  byte or the wrong length is refused, and a refusal leaves the reader where it was.
- Both forecasts are exact.
- Nothing overflows or panics, short of running out of memory. The exception is a range for `draws`
  or a source for `runs_out_at` that doesn't exist, which is checked on every call and panics.

## What's only tested
- That the shuffles and the blend look random, and differ with the pass, the source and the seed.
  They aren't cryptographic.
- That a mixture that's made again from the same sources and seed is the same one, in this version
  and later ones. The tests pin one stream and one checkpoint.
- That a checkpoint from other sources or another seed is refused. That rests on a 64-bit hash of
  them, and catching damage to several bytes rests on a CRC-32.
- That a step's shares differ in size by at most one, and that a jump to any position is quick.

## Speed
These are bench/main.stet's times on one core, for sources of up to a trillion records.

| Sources | A batch of 1,024, anywhere in the stream | A forecast of every source |
|-:|-:|-:|
| 3 | 0.16 ms | 0.001 ms |
| 100 | 0.19 ms | 0.15 ms |
| 1,000 | 0.23 ms | 13 ms |
| 10,000 | 0.38 ms | 1.3 s |
