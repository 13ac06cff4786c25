# Notes

## Open questions about the spec
- **How random is "a steady random blend"?** Independent weighted picks would wander from the
  weights as a job goes on. We chose steadiness: the seed decides how the sources interleave, but
  any two of them stay in the ratio of their weights, give or take a record each (rule 3). Those
  add up, so a source with half the weight, among 1,000 others, may be some 30 records off its half.
- **Should each worker get the blend, or only the team?** Only the team does. A worker always takes
  the same part of a step, which shows if its share is tiny and the step lines up with the weights.
  With weights of 1 and 9 and ten workers who take one draw each, the first and last workers get 5%
  from the small source, and the rest 11%. Rotating the shares at each step would even that out, but
  a step's batches would no longer join up in order of `worker`.
- **Should a checkpoint know which dataset a source stands for?** It only knows each one's size,
  weight and passes. If two datasets that match in all three swap places, or one is replaced, the
  checkpoint is accepted, and records are repeated and missed without warning. Naming the sources
  would catch a swap, but would need a second version of the checkpoint.
- **May a record come twice in a row?** It may where one pass ends and the next begins, since each
  is shuffled on its own, and so a batch may hold it twice. That happens at one in n boundaries,
  for a source of n records. Keeping them apart would change the order (rule 7).
- **Will anyone forecast tens of thousands of sources?** The spec says "several". An exact forecast
  compares every pair, which takes 3 s for 10,000 and would take minutes for 100,000. An estimate
  could be quick, but would give up rule 6.
- **What stays fixed when the number of workers changes?** We take a batch size to be the whole
  team's, so each step covers the same records with any number of workers. The spec doesn't say
  whether workers keep in step. We assume that they do, since one small checkpoint can only say
  "everything before here is done".
- **Can a source have no limit on passes?** The spec gives each one a limit, so we require one. A
  large limit costs nothing, but the whole stream has to fit in 2^63 - 1 draws, so
  `passes: Int.max_value()` is usually refused as too long.

## Rules that must always hold
1. No record comes again until its whole source has been dealt, and a source deals each of its
   records exactly as many times as its limit says.
2. The combined order is the same for any number of workers. No record goes to two workers, and
   none is left out.
3. Sources that still have records are dealt in proportion to their weights, at every point in the
   stream. So when one runs out, its share passes proportionally to the rest.
4. A job that resumes from a checkpoint goes on with exactly the next record.
5. A checkpoint that's damaged, or that came from other sources or another seed, is refused.
6. A source runs out exactly where the forecast says.
7. The same sources and seed give the same order on every machine and in every later version, since
   saved checkpoints depend on it. version_1.stet defines that order, and must never change.

## Other rules
- A source's own order depends on the seed, its size and its place in the list, and not on any
  weight or on the other sources.
- The last step is as short as it has to be. Nothing is dropped or padded.
- Where a step doesn't divide evenly, the shares differ by one draw, and the last worker has one of
  the larger ones. The same workers get those at every full step, so if a step has fewer draws than
  there are workers, some are always idle.
- Any change to the sources' numbers makes a checkpoint invalid, even raising a limit on passes or
  doubling every weight.
- Weights above about 2^56 leave less room for chance in the blend, and ties go to the source that's
  listed first. The team's proportions still hold. But two sources of weight 2^62 simply take turns,
  so two workers who take one draw each would each see only one of them.
