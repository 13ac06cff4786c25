// Changes the blend partway through a job.
part of mixture

// The whole list of sources from this position on. Every earlier source keeps its place, size and
// any name, and new ones join at the end. One that has no name yet may be given one. A limit on
// passes counts from the start of the job.
//
// A new `seed` interleaves the sources from here on, and shuffles the records that are yet to be
// dealt. With none, or with the one that's in force, that one stays.
pub data Change { position: Int, sources: List<Source>, seed: Int? = none }

// The first change that's refused, counting from 0, and why.
pub data ChangeError { change: Int, reason: ChangeReason }

// The cases that hold a number hold the source's. `bad_sources` has a reason that the first sources
// could be refused for too, where `too_long` means that the stream would be if no later change
// came.
pub type ChangeReason =
  | wrong_position
  | missing_source(Int)
  | other_size(Int)
  | other_name(Int)
  | bad_sources(SourceError)

ChangeError is Shown {
  fn text(self) -> Text { "change {@change} is refused: {@reason}" }
}

ChangeReason is Shown {
  fn text(self) -> Text {
    match self {
      :wrong_position => "its position must be after any earlier change's, and within the stream"
      :missing_source(source) => "source {source} is missing"
      :other_size(source) => "source {source} has another size than before"
      :other_name(source) => "source {source} has another name than before"
      :bad_sources(error) => "{error}"
    }
  }
}

// Makes a mixture that starts with `sources`, and follows each change from its position on. The
// positions must rise strictly, from 0 up to the stream's length under the earlier changes.
pub fn Mixture.with_changes(sources: [Source], seed: Int, changes: [Change]) -> Mixture
    fails SourceError | ChangeError {
  spec plan = [Change { position: 0, sources }] + changes
  spec has_bad_sources = has_bad_numbers(sources) or not have_own_names(sources)

  claim terminates
  claim succeeds == (not has_bad_sources and are_allowed(plan, seed, changes.size))
  claim if succeeds { result.plan == plan and result.seed == seed }
  claim if fails { (fails SourceError) == has_bad_sources }
  claim if fails ChangeError(error) {
    0 <= error.change < changes.size
      and are_allowed(plan, seed, error.change)
      and not is_allowed(plan[..error.change + 1], seed, changes[error.change])
  }

  var mixture = Mixture.new(sources, seed)
  for number, change in changes {
    invariant mixture.plan == plan[..number + 1] and mixture.seed == seed

    mixture.apply(change) catch reason { fail ChangeError { change: number, reason } }
  }

  mixture
}

fn Mixture.apply(edit self, change: Change) fails ChangeReason {
  claim succeeds == is_allowed(old @plan, @seed, change)
  claim @seed == old @seed and if succeeds { @plan == old @plan + [change] }

  proof phase_is_from_list(self, @plan.size - 1, 0)
  proof end_is_in_stage(@timeline.last(), @stage(@plan.size - 1))
  if not @can_change_at(change.position) { fail :wrong_position }
  check_kept(@sources, change.sources)
  seeding = @seeding_after(change)
  phase = @phase_for(change, seeding.seed) catch error { fail :bad_sources(error) }

  fingerprint = @fingerprint_after(change, seeding.seed)
  @fingerprints.push(fingerprint)
  @seedings.push(seeding)
  @timeline.add(phase)
  @decks.append(decks_for(change.sources[@sources.size..]))
  @sources = change.sources
  @plan = proof_only(@plan + [change])
}

fn Mixture.can_change_at(self, position: Int) -> Bool {
  is_first = @timeline.phases.size == 1
  0 <= position <= @size() and (is_first or position > @timeline.last().start)
}

fn check_kept(earlier: [Source], sources: [Source]) fails ChangeReason {
  claim succeeds == keeps(earlier, sources)

  for number, before in earlier {
    source = sources.get(number) else fail :missing_source(number)
    if source.size != before.size { fail :other_size(number) }
    if not before.name.is_empty() and source.name != before.name { fail :other_name(number) }
  }
}

fn Mixture.phase_for(self, change: Change, seed: Int) -> Phase fails SourceError {
  proved require @timeline.last().start <= change.position <= @size()
  proved require keeps(@sources, change.sources), seed == seed_of(@plan + [change], @seed)

  spec stage = version_1_seeds.stage(@plan + [change], @seed)
  claim fails
    == (has_negative(change.sources)
      or stage.end() > Int.max_value()
      or not have_own_names(change.sources))
  claim if succeeds { is_stage(result, stage) and result.follows(@timeline.last()) }

  proof next_stage(self, change)
  proof limits_fit(self, change)

  // Finding the counts takes a jump, which a change that has a bad number shouldn't wait for.
  for number, source in change.sources { _ = source.checked_turns(number) }
  dealt = @timeline.last().counts_at(change.position)
  paces = paces_for(change.sources, seed, change.position, dealt)

  // The paces have just the turns that the stage has left, so the two end at the same position.
  prove every source, pace in paces { pace.turns == stage.left(source) }
  prove change.position + paces.sum(pace => pace.turns) == stage.end()
  phase = @timeline.next_phase(change.position, dealt, paces) else fail :too_long
  check_names(change.sources)
  phase
}

// The claims above are written in terms of these definitions.

// Whether each of a plan's first `count` changes is allowed after those before it.
spec fn are_allowed(plan: [Change], seed: Int, count: Int) -> Bool {
  require 0 <= count < plan.size

  every at in 1..count + 1 { is_allowed(plan[..at], seed, plan[at]) }
}

spec fn is_allowed(plan: [Change], seed: Int, change: Change) -> Bool {
  opaque

  require plan.size > 0

  last = plan[plan.size - 1]
  0 <= change.position <= version_1_seeds.stage(plan, seed).end()
    and (plan.size == 1 or change.position > last.position)
    and keeps(last.sources, change.sources)
    and not has_negative(change.sources)
    and version_1_seeds.stage(plan + [change], seed).end() <= Int.max_value()
    and have_own_names(change.sources)
}

// Whether every earlier source still has its place and size, and its name if it had one.
spec fn keeps(earlier: [Source], sources: [Source]) -> Bool {
  earlier.size <= sources.size and every i, source in earlier {
    sources[i].size == source.size and (source.name == "" or sources[i].name == source.name)
  }
}
