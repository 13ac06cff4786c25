// Changes the blend partway through a job.
part of mixture

// The whole list of sources from this position on. Every earlier source keeps its place, size and
// name, and new ones join at the end. A limit on passes counts from the start of the job.
pub data Change { position: Int, sources: List<Source> }

// The first change that's refused, counting from 0, and why.
pub data ChangeError { change: Int, reason: ChangeReason }

// The cases that hold a number hold the source's. `bad_sources` has a reason that the first sources
// could be refused for too, where `too_long` means that the stream would be if no later change
// came.
pub type ChangeReason =
  | wrong_position
  | missing_source(Int)
  | other_size(Int)
  | other_name(Int)
  | bad_sources(SourceError)

ChangeError is Shown {
  fn text(self) -> Text { "change {@change} is refused: {@reason}" }
}

ChangeReason is Shown {
  fn text(self) -> Text {
    match self {
      :wrong_position => "its position must be after any earlier change's, and within the stream"
      :missing_source(source) => "source {source} is missing"
      :other_size(source) => "source {source} has another size than before"
      :other_name(source) => "source {source} has another name than before"
      :bad_sources(error) => "{error}"
    }
  }
}

// Makes a mixture that starts with `sources`, and follows each change from its position on. The
// positions must rise strictly, from 0 up to the stream's length under the earlier changes.
pub fn Mixture.with_changes(sources: [Source], seed: Int, changes: [Change]) -> Mixture
    fails SourceError | ChangeError {
  claim terminates

  var mixture = Mixture.new(sources, seed)
  for number, change in changes {
    mixture.apply(change) catch reason { fail ChangeError { change: number, reason } }
  }

  mixture
}

fn Mixture.apply(edit self, change: Change) fails ChangeReason {
  if not @can_change_at(change.position) { fail :wrong_position }
  check_kept(@sources, change.sources)
  phase = @phase_for(change) catch error { fail :bad_sources(error) }

  @fingerprints.push(@fingerprints[@fingerprints.size - 1].after(change, @seed))
  @timeline.add(phase)
  for source in change.sources[@sources.size..] { @decks.push(Deck.new(source.size)) }
  @sources = change.sources
}

fn Mixture.can_change_at(self, position: Int) -> Bool {
  is_first = @timeline.phases.size == 1
  0 <= position <= @size() and (is_first or position > @timeline.last().start)
}

fn check_kept(earlier: [Source], sources: [Source]) fails ChangeReason {
  for number, before in earlier {
    source = sources.get(number) else fail :missing_source(number)
    if source.size != before.size { fail :other_size(number) }
    if source.name != before.name { fail :other_name(number) }
  }
}

fn Mixture.phase_for(self, change: Change) -> Phase fails SourceError {
  limits = paces_for(change.sources, @seed, change.position)
  phase = @timeline.next_phase(change.position, limits) else fail :too_long
  check_names(change.sources)
  phase
}

// Each fingerprint takes in the one before it, so a long list of changes is only hashed once.
fn Fingerprint.after(self, change: Change, seed: Int) -> Fingerprint {
  numbers = encode_numbers(change.sources, seed)
  Fingerprint {
    named: hash_change(numbers + encode_names(change.sources), change.position, @named),
    unnamed: hash_change(numbers, change.position, @unnamed),
  }
}

// The last word is one that the first sources' settings never end in.
fn hash_change(settings: [u8], position: Int, earlier: u64) -> u64 {
  var bytes = copy settings
  bytes.put_be64(u64.wrap(position))
  bytes.put_be64(earlier)
  bytes.put_be64(1 << 63)
  xxh.xxh64(bytes)
}
