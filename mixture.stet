// Interleaves shuffled datasets in chosen proportions, and divides the stream among workers.
//
// A mixture is one fixed stream of draws, whose positions are numbered from 0. The draw at a
// position depends only on the sources, the seed and the changes up to that position.

pub module

must not panic

import xxh
import ./chance
import ./checkpoint
import ./pace { Pace }
import ./schedule { Schedule, Turn }
import ./shuffle { Deck }
import ./timeline { Cursor, Phase, Timeline }
import ./version_1
import ./version_1_changes { Stage }
import ./version_1_names
import ./version_1_seeds { Pass, record_at, seed_of, shuffled_from }

part sources, changes, seeds, laws, proofs/changes, proofs/mixture, proofs/seeds

// One record to read. All three numbers count from 0, and `source` is an index into the
// mixture's list of sources.
pub data Draw { source: Int, record: Int, pass: Int }

// `sources` is the last change's list, if there are any changes. `seed` is the job's first.
pub type Mixture {
  pub readonly sources: List<Source>,
  seed: Int,
  plan: ProofOnly<List<Change>>,  // The first sources, as a change at 0, and then the changes.
  timeline: Timeline,
  decks: List<Deck>,
  seedings: List<Seeding>,          // There's one of these for each of the timeline's phases.
  fingerprints: List<Fingerprint>,  // And one of these.
}
  claim @plan.size == @timeline.phases.size == @seedings.size == @fingerprints.size
  claim @plan.size > 0 and @sources == @plan[@plan.size - 1].sources
  claim @decks.size == @sources.size and every i, deck in @decks { deck.size == @sources[i].size }
  claim every change in @plan {
    keeps(change.sources, @sources) and not has_negative(change.sources)
  }
  claim every at in 0..@plan.size {
    is_stage(@timeline.phases[at], version_1_seeds.stage(@plan[..at + 1], @seed))
  }
  claim every at in 0..@plan.size { @seedings[at].is_of(@plan[..at + 1], @seed) }
  claim every at in 0..@plan.size { @fingerprints[at].is_of(@plan[..at + 1], @seed) }

// A hash of all that a phase and those before it depend on, and what that would be with no names.
type Fingerprint { named: u64, unnamed: u64 }

pub fn Mixture.new(sources: [Source], seed: Int) -> Mixture fails SourceError {
  claim terminates
  claim fails == (has_bad_numbers(sources) or not have_own_names(sources))
  claim if fails :repeated_name(source, earlier) {
    not has_bad_numbers(sources) and is_first_repeat(sources, source, earlier)
  }

  claim if succeeds { result.sources == sources and result.seed == seed }
  claim if succeeds { result.plan == [Change { position: 0, sources }] }

  schedule = Schedule.new(paces_for(sources, seed, 0)) else fail SourceError.too_long
  check_names(sources)  // This comes last, since any other reason for a refusal is given first.
  var settings = encode_numbers(sources, seed)
  unnamed = xxh.xxh64(settings)
  settings.extend(encode_names(sources))
  Mixture {
    sources,
    seed,
    plan: proof_only([Change { position: 0, sources }]),
    timeline: Timeline.new(schedule),
    decks: decks_for(sources),
    seedings: [Seeding.new(seed, 0)],
    fingerprints: [Fingerprint { named: xxh.xxh64(settings), unnamed }],
  }
}

// Lists everything that a stream depends on, so that a checkpoint can say which one it's from.
fn encode_numbers(sources: [Source], seed: Int) -> List<u8> {
  claim result == version_1.settings(sources, seed)

  var settings = List<u8>()
  settings.put_be64(u64.wrap(seed))
  for source in sources {
    for number in [source.size, source.weight, source.passes] {
      settings.put_be64(u64.wrap(number))
    }
  }

  settings
}

// Lists the name at each place, or nothing if no source has one. version_1_names.stet explains the
// layout.
fn encode_names(sources: [Source]) -> List<u8> {
  claim result == version_1_names.suffix(sources)

  if sources.all(source => source.name.is_empty()) { return [] }
  var names = List<u8>()
  for at, source in sources {
    invariant names == version_1_names.names(sources[..at])

    names.extend(source.name)
    names.put_be64(u64(source.name.size))
  }

  names.put_be64(u64.wrap(-sources.size))
  names
}

// Returns how many draws the whole stream has.
pub fn Mixture.size(self) -> Int {
  spec last = @timeline.last()
  claim result
    == last.start + range_list(0, @sources.size)
      .sum(source => { max(@sources[source].turns() - last.dealt_by(source), 0) })

  proof size_is_from_list(self)
  @timeline.size()
}

// Returns the draws at the positions start..end. Each call has to look at every source, so to go
// through the stream in small pieces, use a reader.
pub fn Mixture.draws(self, start: Int, end: Int) -> List<Draw> {
  require 0 <= start <= end <= @size()
  claim terminates
  claim result.size == end - start
  claim every i, draw in result { @has(draw) and @position_of(draw) == start + i }

  var cursor = @timeline.cursor_near(start)
  @deal(edit cursor, start, end)
}

fn Mixture.deal(self, edit cursor: Cursor, start: Int, end: Int) -> List<Draw> {
  require 0 <= start <= end <= @size()
  proved require @timeline.has_cursor(cursor) and @timeline.is_near(cursor, start)
  claim @timeline.has_cursor(cursor) and @timeline.place_of(cursor) == end
  claim result.size == end - start
  claim every i, draw in result { @has(draw) and @position_of(draw) == start + i }

  turns = @timeline.deal(edit cursor, start, end)
  if @seedings[@seedings.size - 1].since == 0 {
    return turns.map(turn => @draw_for(@first_seed_slot(turn)))
  }

  // In a loop of their own, the compiler runs several draws' shuffles side by side. Calling
  // `slot_of` in that same loop takes 30% longer.
  slots = turns.map(turn => @slot_of(turn))
  slots.map(slot => @draw_for(slot))
}

fn Mixture.draw_for(self, slot: Slot) -> Draw {
  proved require @has_slot(slot)
  claim result.source == slot.source and @has(result) and @turn_of(result) == slot.turn

  proof shuffle.order_is_version_1(@decks[slot.source], slot.key, slot.place)
  proof place_is_found(
    @plan,
    @seed,
    @pass(slot.source, slot.pass),
    slot.turn % @decks[slot.source].size,
  )
  record = @decks[slot.source].record_at(slot.key, slot.place)
  Draw { source: slot.source, record, pass: slot.pass }
}

// Returns how many draws each source has given before this position.
pub fn Mixture.counts_at(self, position: Int) -> List<Int> {
  require 0 <= position <= @size()
  claim terminates
  claim result.size == @sources.size
  claim every source, count in result { @timeline.is_count(source, position, count) }

  @timeline.counts_at(position)
}

// Returns how many draws the stream will have given when this source runs out. So its last draw is
// at the position before that, and a source that deals nothing runs out at 0.
pub fn Mixture.runs_out_at(self, source: Int) -> Int {
  require 0 <= source < @sources.size

  spec turns = @timeline.turns(source)
  claim never panics
  claim terminates
  claim result >= 0
  claim result == if turns == 0 { 0 } else { @timeline.position_of(source, turns - 1) + 1 }

  @timeline.end_of(source)
}

// Returns `runs_out_at` for each source. Its time grows with the square of the number of sources.
pub fn Mixture.forecast(self) -> List<Int> {
  claim terminates
  claim result.size == @sources.size
  claim every source, end in result { end == @runs_out_at(source) }

  List.filled_by(@sources.size, source => @runs_out_at(source))
}

// One worker's place in a team. At each step, the team takes the next `global_batch_size` draws and
// divides them as evenly as it can, in order of `worker`, which counts from 0.
pub data Assignment { worker: Int, workers: Int, global_batch_size: Int }

pub type AssignmentError = no_workers | no_such_worker | empty_batch

AssignmentError is Shown {
  fn text(self) -> Text {
    match self {
      :no_workers => "workers must be at least 1"
      :no_such_worker => "worker must be from 0 to one less than workers"
      :empty_batch => "global_batch_size must be at least 1"
    }
  }
}

// One worker's share of a step. `start` is the position of its first draw.
//
// `checkpoint` resumes the job after this step, and is the same for every worker. Save it once all
// of them have finished the step. It comes with the batch so that reading ahead can't skip work.
pub data Batch { start: Int, draws: List<Draw>, checkpoint: List<u8> }

// Gives one worker its batches. `position` is where the team's next step starts.
//
// `cursor` is where this worker's last batch ended. It only saves work, and may be anywhere in the
// stream without changing what's dealt.
//
// Each reader has its own copy of the mixture. Sharing it through a Frozen would break programs
// that keep a mixture in a constant, and borrowing it would break those whose readers outlive it.
pub type Reader {
  mixture: Mixture,
  assignment: Assignment,
  pub readonly position: Int,
  cursor: Cursor,
}
  claim @assignment.is_valid(), 0 <= @position <= @mixture.size()
  claim @mixture.timeline.has_cursor(@cursor)

// Returns a reader that's at the start of the stream.
pub fn Mixture.reader(self, assignment: Assignment) -> Reader fails AssignmentError {
  claim terminates
  claim succeeds == assignment.is_valid()
  claim if succeeds {
    identical(result.mixture, self) and result.assignment == assignment and result.position == 0
  }

  if assignment.workers < 1 { fail :no_workers }
  if not (0 <= assignment.worker < assignment.workers) { fail :no_such_worker }
  if assignment.global_batch_size < 1 { fail :empty_batch }
  Reader { mixture: self, assignment, position: 0, cursor: @timeline.cursor_near(0) }
}

pub Reader is Iterator {
  // Returns this worker's next batch, or none at the end of the stream. Every worker gets the same
  // number of batches, so one may be empty if a step has fewer draws than there are workers.
  fn next(edit self) -> Batch? {
    spec first = old @position

    claim terminates
    claim identical(@mixture, old @mixture) and @assignment == old @assignment
    claim @position == min(first + @assignment.global_batch_size, @mixture.size())
    claim (result is none) == (first == @mixture.size())
    claim if result is some(batch) {
      every position in first..@position {
        (batch.start <= position < batch.start + batch.draws.size)
          == (owner_of(position - first, @position - first, @assignment.workers)
            == @assignment.worker)
      }
    }

    claim if result is some(batch) { @assignment.is_fair(batch.draws.size, @position - first) }

    claim if result is some(batch) {
      first <= batch.start <= @position - batch.draws.size
        and @mixture.is_checkpoint(batch.checkpoint, @position)
        and every i, draw in batch.draws {
          @mixture.has(draw) and @mixture.position_of(draw) == batch.start + i
        }
    }

    step = min(@assignment.global_batch_size, @mixture.size() - @position)
    if step == 0 { return none }
    start = @position + share_start(step, @assignment.worker, @assignment.workers)
    end = @position + share_start(step, @assignment.worker + 1, @assignment.workers)
    @mixture.timeline.bring_near(edit @cursor, start)
    draws = @mixture.deal(edit @cursor, start, end)
    @position += step
    Batch { start, draws, checkpoint: @checkpoint() }
  }
}

// Returns 24 bytes that mark where the next step starts. Any reader of the same sources, seed and
// earlier changes can resume from them, whatever its assignment.
pub fn Reader.checkpoint(self) -> List<u8> {
  claim terminates
  claim @mixture.is_checkpoint(result, @position)

  checkpoint.write(@mixture.fingerprint_at(@position).named, @position)
}

// Only the changes strictly before a position count, so that a job can add one where it stopped.
fn Mixture.fingerprint_at(self, position: Int) -> Fingerprint {
  require position >= 0
  claim result == @fingerprints[@latest(position)]

  proof latest_is_phase(self, position)
  @fingerprints[if position > 0 { @timeline.phase_at(position - 1) } else { 0 }]
}

// Why a checkpoint was refused: `:damaged`, `:other_version` or `:other_mixture`.
pub type CheckpointError = checkpoint.Error

// Moves to a checkpoint's position. It has to come from the same seed, numbers and earlier changes,
// and either the same names or none at all. If it's refused, the reader stays where it was.
pub fn Reader.restore(edit self, saved: [u8]) fails CheckpointError {
  claim terminates
  claim identical(@mixture, old @mixture) and @assignment == old @assignment
  claim if succeeds { @mixture.accepts(saved, @position) } else { @position == old @position }
  claim every position in 0..=@mixture.size() {
    if @mixture.accepts(saved, position) { succeeds and @position == position }
  }

  // If the bytes give no position, they're refused with any fingerprint.
  fingerprint = @mixture.fingerprint_at(checkpoint.unchecked_position(saved) else 0)
  @position = checkpoint.read(saved, fingerprint.named, @mixture.size()) catch :other_mixture {
    checkpoint.read(saved, fingerprint.unnamed, @mixture.size())
  }
}

// Returns a few bytes for a team's workers to compare before they deal anything. Two tokens are
// equal if the readers have the same mixture, number of workers, batch size and position, and
// otherwise only by a match of 64-bit hashes. Don't save one, since later versions may alter it.
pub fn Reader.token(self) -> List<u8> {
  claim terminates
  claim result.size == 8 and result.load_be64(0) == version_1.hash(@team_settings())

  // The last fingerprint takes in every change, where a checkpoint's leaves out the planned ones.
  var settings = List<u8>()
  settings.put_be64(@mixture.fingerprints[@mixture.fingerprints.size - 1].named)
  for number in [@assignment.workers, @assignment.global_batch_size, @position] {
    settings.put_be64(u64(number))
  }

  var token = List<u8>()
  token.put_be64(xxh.xxh64(settings))
  token
}

// Returns, for each source, how many more steps the team will take before that source has run out.
// It's 0 for one that already has.
pub fn Reader.forecast(self) -> List<Int> {
  spec batch_size = @assignment.global_batch_size
  claim terminates
  claim result.size == @mixture.sources.size
  claim every source, steps in result {
    steps >= 0
      and @position + steps * batch_size >= @mixture.runs_out_at(source)
      and (steps == 0 or @position + (steps - 1) * batch_size < @mixture.runs_out_at(source))
  }

  @mixture.forecast().map(end => max(end - @position, 0).ceil_div(@assignment.global_batch_size))
}

// Returns how many of a step's draws go to the workers before this one.
fn share_start(step: Int, worker: Int, workers: Int) -> Int {
  require step >= 0, workers >= 1, 0 <= worker <= workers

  Int(i128(step) * worker / workers)
}

// The claims above are written in terms of these definitions, and laws.stet says what follows.

// Whether the sources and the changes call for this draw.
pub spec fn Mixture.has(self, draw: Draw) -> Bool {
  @has_record(draw) and @timeline.has(draw.source, @turn_of(draw))
}

// Whether the draw names one of the sources' records, whether or not the stream gets to it.
pub spec fn Mixture.has_record(self, draw: Draw) -> Bool {
  0 <= draw.source < @sources.size
    and 0 <= draw.record < @sources[draw.source].size
    and draw.pass >= 0
}

// How many draws its source gives before this one.
pub spec fn Mixture.turn_of(self, draw: Draw) -> Int {
  require @has_record(draw)
  claim draw.pass * @sources[draw.source].size
    <= result
    < (draw.pass + 1) * @sources[draw.source].size

  pass = @pass(draw.source, draw.pass)
  draw.pass * pass.size + place_of(@plan, @seed, pass, draw.record)
}

// Where a draw is in the stream. No worker, batch or checkpoint has any say in it.
pub spec fn Mixture.position_of(self, draw: Draw) -> Int {
  require @has(draw)

  @timeline.position_of(draw.source, @turn_of(draw))
}

// The index in the plan of the last change strictly before this position, or 0 if there's none.
pub spec fn Mixture.latest(self, position: Int) -> Int {
  claim 0 <= result < @plan.size

  version_1_changes.latest(@plan, position)
}

// The first sources, and the changes that are strictly before this position.
pub spec fn Mixture.past(self, position: Int) -> [Change] { @plan[..@latest(position) + 1] }

// Whether these bytes are the checkpoint that this mixture writes at this position.
pub spec fn Mixture.is_checkpoint(self, saved: [u8], position: Int) -> Bool {
  checkpoint.holds(saved, @fingerprints[@latest(position)].named, position)
}

// It also resumes from the one that it would write with no names, so a job can take them up.
pub spec fn Mixture.accepts(self, saved: [u8], position: Int) -> Bool {
  @is_checkpoint(saved, position)
    or checkpoint.holds(saved, @fingerprints[@latest(position)].unnamed, position)
}

// What a token hashes.
pub spec fn Reader.team_settings(self) -> [u8] {
  version_1.word(Int(@mixture.fingerprints[@mixture.plan.size - 1].named))
    + version_1.word(@assignment.workers)
    + version_1.word(@assignment.global_batch_size)
    + version_1.word(@position)
}

// The one worker that gets the draw at this offset in a step.
pub spec fn owner_of(offset: Int, step: Int, workers: Int) -> Int {
  require 0 <= offset < step, workers >= 1
  claim 0 <= result < workers

  ((offset + 1) * workers - 1) / step
}

spec fn Assignment.is_valid(self) -> Bool { 0 <= @worker < @workers and @global_batch_size >= 1 }

// A share is the step divided by the workers, rounded down or up. The last worker's is rounded up.
spec fn Assignment.is_fair(self, share: Int, step: Int) -> Bool {
  step - @workers < share * @workers < step + @workers
    and (@worker < @workers - 1 or share * @workers >= step)
}

// Whether these differ in nothing but their names.
pub spec fn have_same_numbers(a: [Source], b: [Source]) -> Bool {
  a.size == b.size and every i in 0..a.size {
    a[i].size == b[i].size and a[i].weight == b[i].weight and a[i].passes == b[i].passes
  }
}
