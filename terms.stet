// The terms for draws and plans that the claims and the laws share. This file is only for proofs.
//
// A plan is a job's first sources, written as a change at 0, and then its changes.
part of mixture

// Whether the sources and the changes call for this draw.
pub spec fn Mixture.has(self, draw: Draw) -> Bool {
  @has_record(draw) and @timeline.has(draw.source, @turn_of(draw))
}

// Whether the draw names one of the sources' records, whether or not the stream gets to it.
pub spec fn Mixture.has_record(self, draw: Draw) -> Bool {
  0 <= draw.source < @sources.size
    and 0 <= draw.record < @sources[draw.source].size
    and draw.pass >= 0
}

// How many draws its source gives before this one.
pub spec fn Mixture.turn_of(self, draw: Draw) -> Int {
  require @has_record(draw)
  claim draw.pass * @sources[draw.source].size
    <= result
    < (draw.pass + 1) * @sources[draw.source].size

  pass = @pass(draw.source, draw.pass)
  draw.pass * pass.size + place_of(@plan, @seed, pass, draw.record)
}

// Where a draw is in the stream. No worker, batch or checkpoint has any say in it.
pub spec fn Mixture.position_of(self, draw: Draw) -> Int {
  require @has(draw)

  @timeline.position_of(draw.source, @turn_of(draw))
}

spec fn Mixture.pass(self, source: Int, number: Int) -> Pass {
  require 0 <= source < @sources.size

  Pass { source, size: @sources[source].size, number }
}

// The index in the plan of the last change strictly before this position, or 0 if there's none.
pub spec fn Mixture.latest(self, position: Int) -> Int {
  claim 0 <= result < @plan.size

  version_1_changes.latest(@plan, position)
}

// The first sources, and the changes that are strictly before this position.
pub spec fn Mixture.past(self, position: Int) -> [Change] { @plan[..@latest(position) + 1] }

// The seed that's in force from this index in the plan.
pub spec fn Mixture.seed_at(self, at: Int) -> Int {
  require 0 <= at < @plan.size

  seed_of(@plan[..at + 1], @seed)
}

// Whether none of a plan's changes gives any seed but this one.
pub spec fn has_one_seed(plan: [Change], seed: Int) -> Bool {
  every at in 1..plan.size { (plan[at].seed else seed) == seed }
}

// Whether these differ in nothing but their names.
pub spec fn have_same_numbers(a: [Source], b: [Source]) -> Bool {
  a.size == b.size and every i in 0..a.size {
    a[i].size == b[i].size and a[i].weight == b[i].weight and a[i].passes == b[i].passes
  }
}

// Whether two plans differ in nothing but their names, and in whether they give a seed that's in
// force already. Both begin with this seed.
pub spec fn are_same_but_for_names(a: [Change], b: [Change], seed: Int) -> Bool {
  a.size == b.size and every at in 0..a.size {
    a[at].position == b[at].position
      and have_same_numbers(a[at].sources, b[at].sources)
      and seed_of(a[..at + 1], seed) == seed_of(b[..at + 1], seed)
  }
}

pub spec fn have_same_lists(a: [Change], b: [Change]) -> Bool {
  a.size == b.size and every at in 0..a.size { a[at].sources == b[at].sources }
}

pub spec fn have_no_names(plan: [Change]) -> Bool {
  every change in plan { version_1_names.are_unnamed(change.sources) }
}
