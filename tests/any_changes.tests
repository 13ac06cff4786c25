// Checks jobs with generated changes against the rules, one draw at a time.
import mixture { Assignment, Change, Mixture, Reader, Source }
import ./helpers/examples { without_names }
import ./helpers/ranges { NonNegative, OneTo5, UpTo2, UpTo3, UpTo8 }
import ./helpers/reading { alone, checkpoint_at, everything, records_of }
import ./helpers/shifts { ShortShift, deal_in_shifts }

data SourceEdit { size: UpTo8, weight: NonNegative, passes: UpTo3, is_named: Bool }

// A new list of sources, for `gap` draws after the earliest place that a change could be. A source
// that's there already keeps its size and any name, and one that has no edit is left alone. Seeds
// are picked from just three, of which 0 is the job's own, so that they often come again.
data Edit { gap: UpTo8, sources: List<SourceEdit>, pick: UpTo2? } where sources.size <= 4
data ChangingJob { seed: Int, first: Edit, edits: List<Edit> } where edits.size <= 6

fn Edit.applied_to(self, earlier: [Source]) -> List<Source> {
  var sources = copy earlier
  for number, given in @sources {
    if number == sources.size { sources.push(Source { size: given.size, weight: 0 }) }
    if given.is_named { sources[number].name = "{number}" }
    sources[number].weight = given.weight
    sources[number].passes = given.passes
  }

  sources
}

fn ChangingJob.sources(self) -> List<Source> { @first.applied_to([]) }

fn ChangingJob.blend(self, changes: [Change]) -> Mixture {
  Mixture.with_changes(@sources(), @seed, changes)
}

fn ChangingJob.changes(self) -> List<Change> {
  var changes = List<Change>()
  for next in @edits {
    so_far = @blend(changes)
    earliest = (changes.last()?.position else -1) + 1
    if earliest > so_far.size() { break }
    position = min(earliest + next.gap, so_far.size())
    seed = next.pick.map(pick => @seed ^ pick)
    changes.push(Change { position, sources: next.applied_to(so_far.sources), seed })
  }

  changes
}

// Writes the seed that's in force into each change.
fn ChangingJob.spelled_out(self, changes: [Change]) -> List<Change> {
  var spelled = List<Change>(), seed = @seed
  for change in changes {
    seed = change.seed else seed
    spelled.push(Change { ..change, seed })
  }

  spelled
}

fn can_deal(source: Source, count: Int) -> Bool {
  source.weight > 0 and count < source.size * source.passes
}

test "each draw is one that the list at its position allows, in proportion since then" (
  job: ChangingJob,
) {
  changes = job.changes()
  blend = job.blend(changes)
  stream = everything(blend)
  var sources = job.sources(), counts = List.filled(blend.sources.size, 0), at_change = copy counts
  for position in 0..=stream.size {
    if changes.first_where(change => change.position == position) is some(change) {
      sources = change.sources
      at_change = counts
    }

    expect blend.counts_at(position) == counts
    draw = stream.get(position) else break
    own = sources[draw.source]
    expect can_deal(own, counts[draw.source])
    for number, other in sources {
      if can_deal(other, counts[number]) {
        expect i128(counts[draw.source] - at_change[draw.source]) * other.weight
          < i128(counts[number] - at_change[number] + 1) * own.weight
      }
    }

    counts[draw.source] += 1
  }

  expect blend.sources == sources
  for number, source in sources { expect not can_deal(source, counts[number]) }
}

test "with no new seed, each source goes through the records that it would with no changes" (
  job: ChangingJob,
) {
  blend = job.blend(without_seeds(job))
  plain = Mixture.new(blend.sources.map(s => Source { ..s, weight: 1, passes: 3 }), job.seed)
  for source in 0..blend.sources.size {
    dealt = everything(blend).filter(draw => draw.source == source)
    expect dealt == everything(plain).filter(draw => draw.source == source)[..dealt.size]
  }
}

fn without_seeds(job: ChangingJob) -> List<Change> {
  ChangingJob { ..job, edits: job.edits.map(next => Edit { ..next, pick: none }) }.changes()
}

test "whatever the seeds, no record comes again until its pass is fully dealt" (job: ChangingJob) {
  blend = job.blend(job.changes())
  for number, source in blend.sources {
    var seen = Set<Int>(), pass = 0
    for draw in everything(blend).filter(draw => draw.source == number) {
      expect draw.pass == pass and 0 <= draw.record < source.size and not seen.has(draw.record)
      seen.add(draw.record)
      if seen.size == source.size {
        seen = Set()
        pass += 1
      }
    }
  }
}

// Puts some records in the order that a job with this seed gives a pass of that many.
fn shuffled(records: [Int], seed: Int, source: Int, pass: Int) -> List<Int> {
  idle = List.filled(source, Source { size: 0, weight: 0 })
  blend = Mixture.new(idle + [Source { size: records.size, weight: 1, passes: pass + 1 }], seed)
  blend.draws(pass * records.size, blend.size()).map(draw => records[draw.record])
}

// The plain version keeps a list of the records that a source has left in its pass.
fn plain_records(job: ChangingJob, source: Int, size: Int) -> List<Int> {
  changes = job.changes()
  var records = List<Int>(), left = List<Int>(), seed = job.seed
  for position, draw in everything(job.blend(changes)) {
    change = changes.first_where(change => change.position == position)
    if change is some(given) and given.seed is some(new_seed) and new_seed != seed {
      seed = new_seed
      if not left.is_empty() { left = shuffled(left, seed, source, records.size / size) }
    }

    if draw.source != source { continue }
    if left.is_empty() {
      left = shuffled(List.filled_by(size, record => record), seed, source, records.size / size)
    }

    records.push(left.remove(0))
  }

  records
}

test "a new seed shuffles what's left of each pass, and all of the later ones" (job: ChangingJob) {
  blend = job.blend(job.changes())
  for number, source in blend.sources {
    expect records_of(everything(blend), number) == plain_records(job, number, source.size)
  }
}

test "giving the seed in force alters no draw or checkpoint" (job: ChangingJob) {
  changes = job.changes()
  expect job.blend(job.spelled_out(changes)).reader(alone(1)).list()
    == job.blend(changes).reader(alone(1)).list()
}

test "no change alters a draw before its position" (job: ChangingJob) {
  changes = job.changes()
  for number, change in changes {
    expect job.blend(changes).draws(0, change.position)
      == job.blend(changes[..number]).draws(0, change.position)
  }
}

test "both forecasts take every change into account" (job: ChangingJob, batch_size: OneTo5) {
  blend = job.blend(job.changes())
  var ends = List.filled(blend.sources.size, 0)
  for position, draw in everything(blend) { ends[draw.source] = position + 1 }
  expect blend.forecast() == ends
  expect blend.reader(alone(batch_size)).forecast() == ends.map(end => end.ceil_div(batch_size))
}

test "a job that's only told of each change as it's needed deals the same stream" (
  job: ChangingJob,
  shifts: List<ShortShift>,
) {
  changes = job.changes()
  expect deal_in_shifts(shifts, alone(1), reach => job.blend(before(reach, changes)))
    == everything(job.blend(changes))
}

test "a checkpoint is accepted just if the changes before it are the same" (
  job: ChangingJob,
  kept: UpTo8,
  other_edits: List<Edit>,
) {
  other = ChangingJob { ..job, edits: (job.edits.first_items(kept) + other_edits).first_items(6) }
  (ours, theirs) = (job.changes(), other.changes())
  var reader = other.blend(theirs).reader(alone(1))
  for batch in job.blend(ours).reader(alone(1)) {
    position = batch.start + 1
    our_past = job.spelled_out(before(position, ours))
    their_past = job.spelled_out(before(position, theirs))
    is_unnamed = (our_past.last()?.sources else job.sources()).all(source => source.name == "")
    their_numbers =
      their_past.map(change => Change { ..change, sources: without_names(change.sources) })
    if our_past == their_past or (is_unnamed and our_past == their_numbers) {
      reader.restore(batch.checkpoint)
      expect reader.position == position
      expect other.blend(theirs).draws(0, position) == job.blend(ours).draws(0, position)
    } else {
      expect reader.restore(batch.checkpoint) fails :other_mixture
    }
  }
}

test "a name from a change alters no draw, and each later checkpoint needs it" (job: ChangingJob) {
  ours = job.changes()
  for source in 0..job.blend(ours).sources.size {
    if has_name(job.sources(), source) { continue }
    naming = ours.first_where(change => has_name(change.sources, source)) else continue
    for name in ["", "other"] {
      var theirs = copy ours
      for edit change in theirs {
        if has_name(change.sources, source) { change.sources[source].name = name }
      }

      expect everything(job.blend(theirs)) == everything(job.blend(ours))
      var reader = job.blend(theirs).reader(alone(1))
      for batch in job.blend(ours).reader(alone(1)) {
        if batch.start < naming.position {
          expect reader.restore(batch.checkpoint) succeeds
        } else {
          expect reader.restore(batch.checkpoint) fails :other_mixture
        }
      }
    }
  }
}

fn has_name(sources: [Source], number: Int) -> Bool {
  sources.get(number) is some(source) and source.name != ""
}

fn before(position: Int, changes: [Change]) -> List<Change> {
  changes.filter(change => change.position < position)
}

// What one worker has been told. It starts at `position`, or at the end if that comes first.
data Setup {
  job: ChangingJob,
  prefix: Text = "",
  workers: OneTo5,
  global_batch_size: OneTo5,
  position: UpTo8,
}

// A way for one worker's setup to differ from the others'. It may happen to alter nothing.
type Slip =
  | workers(OneTo5)
  | global_batch_size(OneTo5)
  | position(UpTo8)
  | prefix(Text)
  | seed(UpTo2)
  | first(Edit)
  | later_edits(kept: UpTo8, others: List<Edit>)

fn Setup.after(self, slip: Slip) -> Setup {
  match slip {
    :workers(workers) => Setup { ..self, workers }
    :global_batch_size(global_batch_size) => Setup { ..self, global_batch_size }
    :position(position) => Setup { ..self, position }
    :prefix(prefix) => Setup { ..self, prefix }
    :seed(pick) => Setup { ..self, job: ChangingJob { ..@job, seed: @job.seed ^ pick } }
    :first(first) => Setup { ..self, job: ChangingJob { ..@job, first } }
    :later_edits(kept, others) => {
      edits = (@job.edits.first_items(kept) + others).first_items(6)
      Setup { ..self, job: ChangingJob { ..@job, edits } }
    }
  }
}

// Returns the first sources and seed as a change at 0, and then the changes, with the prefix before
// every name.
fn Setup.plan(self) -> List<Change> {
  var plan = [Change { position: 0, sources: @job.sources(), seed: @job.seed }] + @job.changes()
  for edit change in plan {
    for edit source in change.sources {
      if source.name != "" { source.name = @prefix + source.name }
    }
  }

  plan
}

fn Setup.blend(self) -> Mixture {
  plan = @plan()
  Mixture.with_changes(plan[0].sources, @job.seed, plan[1..])
}

fn Setup.reader(self, worker: Int) -> Reader {
  blend = @blend()
  var reader =
    blend.reader(Assignment { worker, workers: @workers, global_batch_size: @global_batch_size })
  reader.restore(checkpoint_at(@position, blend))
  reader
}

test "two tokens are equal just if the mixture, team size, batch size and position are" (
  ours: Setup,
  slip: Slip,
) {
  theirs = ours.after(slip)
  (a, b) = (ours.reader(0), theirs.reader(theirs.workers - 1))
  expect (a.token() == b.token())
    == (ours.job.spelled_out(ours.plan()) == theirs.job.spelled_out(theirs.plan())
      and ours.workers == theirs.workers
      and ours.global_batch_size == theirs.global_batch_size
      and a.position == b.position)
}

test "a team whose tokens are equal repeats and misses no draw" (
  usual: Setup,
  slip: Slip?,
  pick: UpTo8,
) {
  odd = slip.map(given => usual.after(given)) else usual
  odd_worker = pick % min(usual.workers, odd.workers)
  team = List.filled_by(usual.workers, worker => {
    if worker == odd_worker { odd.reader(worker) } else { usual.reader(worker) }
  })

  leader = usual.reader(0)
  if team.all(reader => reader.token() == leader.token()) {
    batches = team.flat_map(reader => (copy reader).list()).sorted_by(batch => batch.start)
    expect batches.flat_map(batch => batch.draws) == everything(usual.blend())[leader.position..]
  }
}
