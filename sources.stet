// What a source is, and why a list of them may be refused.
part of mixture

// A collection of `size` records, each of which is dealt `passes` times. Its share of the stream is
// its weight divided by the weights of all the sources that haven't run out. A source with a 0 in
// any of its numbers deals nothing.
//
// `name` says which dataset this is, and is empty if it has none. It changes nothing that's dealt,
// but lets a checkpoint tell apart two datasets that have the same numbers.
pub data Source { size: Int, weight: Int, passes: Int = 1, name: Text = "" }

// Why some sources can't be mixed. The first three cases hold the source's number.
// `repeated_name` holds that of the first source to repeat a name, and then of the one it repeats.
pub type SourceError =
  | negative_size(Int)
  | negative_weight(Int)
  | negative_passes(Int)
  | too_long
  | repeated_name(source: Int, earlier: Int)

SourceError is Shown {
  fn text(self) -> Text {
    match self {
      :negative_size(source) => "source {source} has a negative size"
      :negative_weight(source) => "source {source} has a negative weight"
      :negative_passes(source) => "source {source} has a negative number of passes"
      :too_long => "the sources' passes add up to more than {Int.max_value()} records"
      :repeated_name(source, earlier) => "source {source} has the same name as source {earlier}"
    }
  }
}

// Returns how many draws the source's limit allows in all, or 0 if it's paused.
fn Source.checked_turns(self, number: Int) -> Int fails SourceError {
  if @size < 0 { fail :negative_size(number) }
  if @weight < 0 { fail :negative_weight(number) }
  if @passes < 0 { fail :negative_passes(number) }
  if @weight == 0 { return 0 }
  @size.checked_mul(@passes) else fail :too_long
}

fn check_names(sources: [Source]) fails SourceError {
  claim succeeds == have_own_names(sources)
  claim if fails {
    fails :repeated_name(source, earlier) and is_first_repeat(sources, source, earlier)
  }

  var numbers = Map<Text, Int>()
  for number, source in sources {
    invariant every name, at in numbers { 0 <= at < number and sources[at].name == name }

    if source.name.is_empty() { continue }
    if numbers.get(source.name) is some(earlier) { fail :repeated_name(number, earlier) }
    numbers[source.name] = number
  }
}

// Returns each source's pace in a phase that starts at this position, with the turns that its limit
// leaves after those in `dealt`. A source that's past the end of that list has had none.
//
// It's inline so that `Mixture.new`, where nothing has been dealt, doesn't pay for the subtraction.
inline fn paces_for(sources: [Source], seed: Int, start: Int, dealt: [Int]) -> List<Pace>
    fails SourceError {
  require start >= 0
  proved require every count in dealt { count >= 0 }
  claim fails == (has_negative(sources) or sources.any(source => source.turns() > Int.max_value()))
  claim if fails { never fails :repeated_name(_, _) }
  claim if succeeds {
    result.size == sources.size and every i, pace in result {
      pace.key == version_1.bits(version_1.bits(u64.wrap(seed), -start), i)
        and pace.weight == sources[i].weight
        and pace.turns == max(sources[i].turns() - (dealt.get(i) else 0), 0)
    }
  }

  // Each position has its own key. With just one, every change would repeat the same opening, and
  // frequent changes would never get to a small source's turn. Index 1 is taken by the shuffles.
  pace_key = chance.bits(u64.wrap(seed), -start)
  var paces = List<Pace>()
  for number, source in sources {
    invariant paces.size == number
    invariant every i, pace in paces {
      not sources[i].is_negative()
        and sources[i].turns() <= Int.max_value()
        and pace.key == version_1.bits(pace_key, i)
        and pace.weight == sources[i].weight
        and pace.turns == max(sources[i].turns() - (dealt.get(i) else 0), 0)
    }

    left = max(source.checked_turns(number) - (dealt.get(number) else 0), 0)
    paces.push(Pace.new(chance.bits(pace_key, number), source.weight, left))
  }

  paces
}

fn decks_for(sources: [Source]) -> List<Deck> {
  proved require not has_negative(sources)
  claim result.size == sources.size and every i, deck in result { deck.size == sources[i].size }

  List.filled_by(sources.size, i => Deck.new(sources[i].size))
}

// The claims above are written in terms of these definitions.

spec fn Source.is_negative(self) -> Bool { @size < 0 or @weight < 0 or @passes < 0 }

spec fn has_negative(sources: [Source]) -> Bool { sources.any(source => source.is_negative()) }

spec fn has_bad_numbers(sources: [Source]) -> Bool {
  has_negative(sources) or sources.sum(source => source.turns()) > Int.max_value()
}

spec fn Source.turns(self) -> Int {
  if @is_negative() or @weight == 0 { 0 } else { @size * @passes }
}

// Whether no two sources share a name. Any number of them may have none.
spec fn have_own_names(sources: [Source]) -> Bool {
  every late in 0..sources.size {
    every early in 0..late { not sources[late].shares_name_with(sources[early]) }
  }
}

spec fn is_first_repeat(sources: [Source], source: Int, earlier: Int) -> Bool {
  0 <= earlier < source < sources.size
    and sources[source].shares_name_with(sources[earlier])
    and have_own_names(sources[..source])
}

spec fn Source.shares_name_with(self, other: Source) -> Bool { @name != "" and @name == other.name }
