// Small generated jobs that have no names and no changes, and teams to read them.
import mixture { Mixture, Source }
import ./ranges { NonNegative, OneTo7, Positive, UpTo12, UpTo3 }

pub data PlainSource { size: UpTo12, weight: NonNegative, passes: UpTo3 }
pub data PlainJob { sources: List<PlainSource>, seed: Int } where sources.size <= 5

pub fn PlainJob.blend(self) -> Mixture {
  sources = @sources.map(s => Source { size: s.size, weight: s.weight, passes: s.passes })
  Mixture.new(sources, @seed)
}

pub data Team { workers: OneTo7, global_batch_size: Positive }
