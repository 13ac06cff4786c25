// Interleaves shuffled datasets in chosen proportions, and divides the stream among workers.
//
// A mixture is one fixed stream of draws, whose positions are numbered from 0. The draw at a
// position depends only on the sources, the seed and the changes up to that position.

pub module

must not panic

import xxh
import ./chance
import ./checkpoint
import ./pace { Pace }
import ./schedule { Schedule, Turn }
import ./shuffle { Deck }
import ./timeline { Cursor, Phase, Timeline }
import ./version_1
import ./version_1_changes { Stage }
import ./version_1_names
import ./version_1_seeds { Pass, record_at, seed_of, shuffled_from }

part sources, changes, seeds, dealing, fingerprint, reader

// These are only for proofs. The laws say what follows from the code's claims, with a file for each
// subject, and proofs/ has the lemmas that both need.
part terms, laws/order, laws/amounts, laws/checkpoints, laws/tokens, laws/keys
part proofs/changes, proofs/seeds, proofs/alike, proofs/fingerprint

// One record to read. All three numbers count from 0, and `source` is an index into the
// mixture's list of sources.
pub data Draw { source: Int, record: Int, pass: Int }

// `sources` is the last change's list, if there are any changes. `seed` is the job's first.
pub type Mixture {
  pub readonly sources: List<Source>,
  seed: Int,
  plan: ProofOnly<List<Change>>,  // The first sources, as a change at 0, and then the changes.
  timeline: Timeline,
  decks: List<Deck>,
  seedings: List<Seeding>,          // There's one of these for each of the timeline's phases.
  fingerprints: List<Fingerprint>,  // And one of these.
}
  claim @plan.size == @timeline.phases.size == @seedings.size == @fingerprints.size
  claim @plan.size > 0 and @sources == @plan[@plan.size - 1].sources
  claim @decks.size == @sources.size and every i, deck in @decks { deck.size == @sources[i].size }
  claim every change in @plan {
    keeps(change.sources, @sources) and not has_negative(change.sources)
  }
  claim every at in 0..@plan.size {
    is_stage(@timeline.phases[at], version_1_seeds.stage(@plan[..at + 1], @seed))
  }
  claim every at in 0..@plan.size { @seedings[at].is_of(@plan[..at + 1], @seed) }
  claim every at in 0..@plan.size { @fingerprints[at].is_of(@plan[..at + 1], @seed) }

pub fn Mixture.new(sources: [Source], seed: Int) -> Mixture fails SourceError {
  claim terminates
  claim fails == (has_bad_numbers(sources) or not have_own_names(sources))
  claim if fails :repeated_name(source, earlier) {
    not has_bad_numbers(sources) and is_first_repeat(sources, source, earlier)
  }

  claim if succeeds { result.sources == sources and result.seed == seed }
  claim if succeeds { result.plan == [Change { position: 0, sources }] }

  paces = paces_for(sources, seed, 0, [])

  // These keep the proof short enough for a user's project, which doesn't get proofs/found/.
  prove every i, pace in paces { pace.turns == sources[i].turns() }
  prove paces.sum(pace => pace.turns) == sources.sum(source => source.turns())
  schedule = Schedule.new(paces) else fail SourceError.too_long
  check_names(sources)  // This comes last, since any other reason for a refusal is given first.
  fingerprint = Fingerprint.new(sources, seed)
  Mixture {
    sources,
    seed,
    plan: proof_only([Change { position: 0, sources }]),
    timeline: Timeline.new(schedule),
    decks: decks_for(sources),
    seedings: [Seeding.new(seed, 0)],
    fingerprints: [fingerprint],
  }
}

// Returns how many draws the whole stream has.
pub fn Mixture.size(self) -> Int {
  spec last = @timeline.last()
  claim result
    == last.start + range_list(0, @sources.size)
      .sum(source => { max(@sources[source].turns() - last.dealt_by(source), 0) })

  proof size_is_from_list(self)
  @timeline.size()
}

// Returns the draws at the positions start..end. Each call has to look at every source, so to go
// through the stream in small pieces, use a reader.
pub fn Mixture.draws(self, start: Int, end: Int) -> List<Draw> {
  require 0 <= start <= end <= @size()
  claim terminates
  claim result.size == end - start
  claim every i, draw in result { @has(draw) and @position_of(draw) == start + i }

  var cursor = @timeline.cursor_near(start)
  @deal(edit cursor, start, end)
}

// Returns how many draws each source has given before this position.
pub fn Mixture.counts_at(self, position: Int) -> List<Int> {
  require 0 <= position <= @size()
  claim terminates
  claim result.size == @sources.size
  claim every source, count in result { @timeline.is_count(source, position, count) }

  @timeline.counts_at(position)
}

// Returns how many draws the stream will have given when this source runs out. So its last draw is
// at the position before that, and a source that deals nothing runs out at 0.
pub fn Mixture.runs_out_at(self, source: Int) -> Int {
  require 0 <= source < @sources.size

  spec turns = @timeline.turns(source)
  claim never panics
  claim terminates
  claim result >= 0
  claim result == if turns == 0 { 0 } else { @timeline.position_of(source, turns - 1) + 1 }

  @timeline.end_of(source)
}

// Returns `runs_out_at` for each source. Its time grows with the square of the number of sources.
pub fn Mixture.forecast(self) -> List<Int> {
  claim terminates
  claim result.size == @sources.size
  claim every source, end in result { end == @runs_out_at(source) }

  List.filled_by(@sources.size, source => @runs_out_at(source))
}
