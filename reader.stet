// Divides the stream among a team's workers, and resumes it from a checkpoint.
part of mixture

// One worker's place in a team. At each step, the team takes the next `global_batch_size` draws and
// divides them as evenly as it can, in order of `worker`, which counts from 0.
pub data Assignment { worker: Int, workers: Int, global_batch_size: Int }

pub type AssignmentError = no_workers | no_such_worker | empty_batch

AssignmentError is Shown {
  fn text(self) -> Text {
    match self {
      :no_workers => "workers must be at least 1"
      :no_such_worker => "worker must be from 0 to one less than workers"
      :empty_batch => "global_batch_size must be at least 1"
    }
  }
}

// One worker's share of a step. `start` is the position of its first draw.
//
// `checkpoint` resumes the job after this step, and is the same for every worker. Save it once all
// of them have finished the step. It comes with the batch so that reading ahead can't skip work.
pub data Batch { start: Int, draws: List<Draw>, checkpoint: List<u8> }

// Gives one worker its batches. `position` is where the team's next step starts.
//
// `cursor` is where this worker's last batch ended. It only saves work, and may be anywhere in the
// stream without changing what's dealt.
//
// Each reader has its own copy of the mixture. Sharing it through a Frozen would break programs
// that keep a mixture in a constant, and borrowing it would break those whose readers outlive it.
pub type Reader {
  mixture: Mixture,
  assignment: Assignment,
  pub readonly position: Int,
  cursor: Cursor,
}
  claim @assignment.is_valid(), 0 <= @position <= @mixture.size()
  claim @mixture.timeline.has_cursor(@cursor)

// Returns a reader that's at the start of the stream.
pub fn Mixture.reader(self, assignment: Assignment) -> Reader fails AssignmentError {
  claim terminates
  claim succeeds == assignment.is_valid()
  claim if succeeds {
    identical(result.mixture, self) and result.assignment == assignment and result.position == 0
  }

  if assignment.workers < 1 { fail :no_workers }
  if not (0 <= assignment.worker < assignment.workers) { fail :no_such_worker }
  if assignment.global_batch_size < 1 { fail :empty_batch }
  Reader { mixture: self, assignment, position: 0, cursor: @timeline.cursor_near(0) }
}

pub Reader is Iterator {
  // Returns this worker's next batch, or none at the end of the stream. Every worker gets the same
  // number of batches, so one may be empty if a step has fewer draws than there are workers.
  fn next(edit self) -> Batch? {
    spec first = old @position

    claim terminates
    claim identical(@mixture, old @mixture) and @assignment == old @assignment
    claim @position == min(first + @assignment.global_batch_size, @mixture.size())
    claim (result is none) == (first == @mixture.size())
    claim if result is some(batch) {
      every position in first..@position {
        (batch.start <= position < batch.start + batch.draws.size)
          == (owner_of(position - first, @position - first, @assignment.workers)
            == @assignment.worker)
      }
    }

    claim if result is some(batch) { @assignment.is_fair(batch.draws.size, @position - first) }

    claim if result is some(batch) {
      first <= batch.start <= @position - batch.draws.size
        and @mixture.is_checkpoint(batch.checkpoint, @position)
        and every i, draw in batch.draws {
          @mixture.has(draw) and @mixture.position_of(draw) == batch.start + i
        }
    }

    step = min(@assignment.global_batch_size, @mixture.size() - @position)
    if step == 0 { return none }
    start = @position + share_start(step, @assignment.worker, @assignment.workers)
    end = @position + share_start(step, @assignment.worker + 1, @assignment.workers)
    @mixture.timeline.bring_near(edit @cursor, start)
    draws = @mixture.deal(edit @cursor, start, end)
    @position += step
    Batch { start, draws, checkpoint: @checkpoint() }
  }
}

// Returns how many of a step's draws go to the workers before this one.
fn share_start(step: Int, worker: Int, workers: Int) -> Int {
  require step >= 0, workers >= 1, 0 <= worker <= workers

  Int(i128(step) * worker / workers)
}

// Returns 24 bytes that mark where the next step starts. Any reader of the same sources, seed and
// earlier changes can resume from them, whatever its assignment.
pub fn Reader.checkpoint(self) -> List<u8> {
  claim terminates
  claim @mixture.is_checkpoint(result, @position)

  checkpoint.write(@mixture.fingerprint_at(@position).named, @position)
}

// Why a checkpoint was refused: `:damaged`, `:other_version` or `:other_mixture`.
pub type CheckpointError = checkpoint.Error

// Moves to a checkpoint's position. It has to come from the same seed, numbers and earlier changes,
// and either the same names or none at all. If it's refused, the reader stays where it was.
pub fn Reader.restore(edit self, saved: [u8]) fails CheckpointError {
  claim terminates
  claim identical(@mixture, old @mixture) and @assignment == old @assignment
  claim if succeeds { @mixture.accepts(saved, @position) } else { @position == old @position }
  claim every position in 0..=@mixture.size() {
    if @mixture.accepts(saved, position) { succeeds and @position == position }
  }

  // If the bytes give no position, they're refused with any fingerprint.
  fingerprint = @mixture.fingerprint_at(checkpoint.unchecked_position(saved) else 0)
  @position = checkpoint.read(saved, fingerprint.named, @mixture.size()) catch :other_mixture {
    checkpoint.read(saved, fingerprint.unnamed, @mixture.size())
  }
}

// Returns a few bytes for a team's workers to compare before they deal anything. Two tokens are
// equal if the readers have the same mixture, number of workers, batch size and position, and
// otherwise only by a match of 64-bit hashes. Don't save one, since later versions may alter it.
pub fn Reader.token(self) -> List<u8> {
  claim terminates
  claim result.size == 8 and result.load_be64(0) == version_1.hash(@team_settings())

  // The last fingerprint takes in every change, where a checkpoint's leaves out the planned ones.
  var settings = List<u8>()
  settings.put_be64(@mixture.last_fingerprint().named)
  for number in [@assignment.workers, @assignment.global_batch_size, @position] {
    settings.put_be64(u64(number))
  }

  var token = List<u8>()
  token.put_be64(xxh.xxh64(settings))
  token
}

// Returns, for each source, how many more steps the team will take before that source has run out.
// It's 0 for one that already has.
pub fn Reader.forecast(self) -> List<Int> {
  spec batch_size = @assignment.global_batch_size
  claim terminates
  claim result.size == @mixture.sources.size
  claim every source, steps in result {
    steps >= 0
      and @position + steps * batch_size >= @mixture.runs_out_at(source)
      and (steps == 0 or @position + (steps - 1) * batch_size < @mixture.runs_out_at(source))
  }

  @mixture.forecast().map(end => max(end - @position, 0).ceil_div(@assignment.global_batch_size))
}

// The claims above are written in terms of these definitions.

spec fn Assignment.is_valid(self) -> Bool { 0 <= @worker < @workers and @global_batch_size >= 1 }

// A share is the step divided by the workers, rounded down or up. The last worker's is rounded up.
spec fn Assignment.is_fair(self, share: Int, step: Int) -> Bool {
  step - @workers < share * @workers < step + @workers
    and (@worker < @workers - 1 or share * @workers >= step)
}

// The one worker that gets the draw at this offset in a step.
pub spec fn owner_of(offset: Int, step: Int, workers: Int) -> Int {
  require 0 <= offset < step, workers >= 1
  claim 0 <= result < workers

  ((offset + 1) * workers - 1) / step
}

// What a token hashes.
pub spec fn Reader.team_settings(self) -> [u8] {
  version_1.word(Int(@mixture.fingerprints[@mixture.plan.size - 1].named))
    + version_1.word(@assignment.workers)
    + version_1.word(@assignment.global_batch_size)
    + version_1.word(@position)
}
