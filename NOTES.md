# Notes

## Open questions about the spec
- **How random is "a steady random blend"?** Independent weighted picks would wander from the
  weights as a job goes on. We chose steadiness: the seed decides how the sources interleave, but
  their counts never stray from the weights by more than a record each (rule 3).
- **What stays fixed when the number of workers changes?** We take a batch size to be the whole
  team's, so each step covers the same records with any number of workers. The spec doesn't say
  whether workers keep in step. We assume that they do, since one small checkpoint can only say
  "everything before here is done".
- **Can a source have no limit on passes?** The spec gives each one a limit, so we require one. A
  large limit costs nothing.

## Rules that must always hold
1. No record comes again until its whole source has been dealt, and a source deals each of its
   records exactly as many times as its limit says.
2. The combined order is the same for any number of workers. No record goes to two workers, and
   none is left out.
3. Sources that still have records are dealt in proportion to their weights, at every point in the
   stream. So when one runs out, its share passes proportionally to the rest.
4. A job that resumes from a checkpoint goes on with exactly the next record.
5. A checkpoint that's damaged, or that came from other sources or another seed, is refused.
6. A source runs out exactly where the forecast says.
7. The same sources and seed give the same order on every machine and in every later version, since
   saved checkpoints depend on it. version_1.stet defines that order, and must never change.

## Other rules
- Each pass is shuffled on its own. So a record that ends one pass may begin the next, and a batch
  that spans two passes may hold it twice.
- A source's own order depends on the seed, its size and its place in the list, and not on any
  weight or on the other sources.
- The last step is as short as it has to be. Nothing is dropped or padded.
- Where a step doesn't divide evenly, the shares differ by one draw, and the last worker has one of
  the larger ones.
- Any change to the list of sources makes a checkpoint invalid, even raising a limit on passes or
  doubling every weight.
- Weights above about 2^56 leave less room for chance in the blend, and ties go to the source that's
  listed first. The proportions still hold.
