# Notes

## Rules that must always hold
1. Across any changes and new seeds, no source skips a record, or repeats one before its pass is
   fully dealt. A source goes on until it reaches its limit, which counts passes from the start of
   the job, or until a change pauses it or lowers that limit to what it has already dealt.
2. The combined order is the same for any number of workers. No record goes to two workers, and
   none is left out.
3. Sources that still have records are dealt in proportion to their weights, at every point in the
   stream, counting from the latest change. So when one runs out, its share passes proportionally to
   the rest, and nothing catches up in a burst. Frequent changes don't starve a small source,
   within these limits, which the owner has accepted:
   - Each change starts the blend afresh with new random numbers. With changes 100 draws apart, a
     source of weight 1 against 999 gets its share on average. It gets about 90% of that if they're
     10 apart, and half if there's one at every position.
   - If the weights add up to well over 2^56, the blend has little room for chance, and ties go to
     the source that's listed first. So a source can be passed over at every change. With two of
     weight 2^62 and a change at every position, the second waits until the changes stop.
4. A job that resumes from a checkpoint goes on with exactly the next record, whatever changes it
   has at or after that position. A checkpoint made with no names, however old, does so in any
   mixture with the same seed, numbers and earlier changes, named or not.
5. A checkpoint is accepted only if everything dealt before it is the same. It's refused if it's
   damaged, or came from another seed, from first sources with other numbers, or from other changes
   before its position. A new seed is part of its change. If the first sources or those changes had
   any names, it's also refused if a name in them has changed, moved, come or gone.
6. A source runs out exactly where the forecast says, and the length and the counts are exact.
7. The same sources, seed and changes give the same order and checkpoints on every machine and in
   every later version, since saved checkpoints depend on it. The files whose names begin with
   version_1 define them, and must never change.
8. Names never change what's dealt. A change may name any source that has no name yet, and every
   later change has to keep that name.
9. A change never alters a draw before its position, even if it gives a new seed.
10. From a new seed's position on, it interleaves the sources, and shuffles every record that's yet
    to be dealt. It stays in force until a change gives another. Giving the seed in force is the
    same as giving none, for the draws and for the checkpoints.
11. Workers with equal tokens, one for each number in the team, deal the rest of the stream between
    them, with no draw repeated or missed. Two tokens are equal if the readers have the same
    mixture, number of workers, batch size and position, on any machine, and otherwise only by a
    match of 64-bit hashes. Names count, and so does every change, past or planned.
12. At every position, for any sizes and weights, a jump's time grows about in step with the number
    of sources, and never with its square. That goes for draws, counts, resuming and changes.

## Other rules
- The blend is steady, and isn't made of independent picks. But the slack between each two sources
  adds up, so a source with half the weight, among 1,000 others, may be some 30 records off its
  half.
- A record may come twice in a row where passes meet, since each is shuffled on its own, and so a
  batch may hold it twice. That happens at one in n boundaries, for a source of n records.
- The last step is as short as it has to be. Nothing is dropped or padded.
- Shares don't rotate, so a worker takes the same part of every full step:
  - If a step has fewer draws than there are workers, the same ones are always idle.
  - A tiny share can have a blend of its own, if the step lines up with the weights. With weights of
    1 and 9 and ten workers who take one draw each, the first and last workers get 5% from the small
    source, and the rest 11%. Two sources of weight 2^62 simply take turns, so two such workers
    would each see only one of them.
- After a change at 0, the draws are those of a mixture that starts with its sources and its seed.
- With new seeds, a source's own order also depends on each of them, and on how many draws it had
  given at each. Weights, changes and other sources have no other say in it.
- A new seed shuffles what a paused or stopped source has left of its pass too, in case it comes
  back.
- Going back to an earlier seed is a new seed like any other. It shuffles the rest of a pass again,
  and only later passes have the order that they'd have had with that seed all along.
- The first sources are checked before any change, and must be fine by themselves, even if a change
  at 0 replaces them.
- A repeated name is refused even if one of the two sources deals nothing.
- If a change has several faults, its position comes first, then the first earlier source that's
  missing, has another size or has lost the name that it had, then a negative number or too long a
  stream, and last a repeated name.
