import ./chance
import ./tests/helpers/ranges { Positive, UpTo12 }

// Each shape is a source's weight and its limit on turns. A stage starts `gap` turns after the one
// before, or at the end of the stream if that's sooner.
data Stage { gap: UpTo12, shapes: List<(Positive, UpTo12)> } where shapes.size <= 4
type Stages = List<Stage> where it.size <= 6

fn timeline_of(seed: u64, stages: [Stage]) -> Timeline {
  var timeline = Timeline.new(Schedule.new([]) else panic("it's empty"))
  for number, stage in stages {
    sources = max(stage.shapes.size, timeline.last().schedule.paces.size)
    start = min(timeline.last().start + stage.gap, timeline.size())
    dealt = timeline.last().counts_at(start)
    paces = List.filled_by(sources, source => {
      (weight, limit) = stage.shapes.get(source) else (1, 0)
      left = max(limit - (dealt.get(source) else 0), 0)
      Pace.new(chance.bits(chance.bits(seed, number), source), weight, left)
    })

    timeline.add(timeline.next_phase(start, dealt, paces) else panic("the test has too many turns"))
  }

  timeline
}

// The plain version deals all of each schedule, and cuts it off where the next one starts.
fn Timeline.joined_sources(self) -> List<Int> {
  var sources = List<Int>()
  for phase in @phases {
    sources.truncate(phase.start)
    var cursor = phase.schedule.cursor_near(0)
    sources.extend(phase.schedule.deal(edit cursor, 0, phase.schedule.size).map(t => t.source))
  }

  sources
}

test "a cursor deals the right turns wherever it was left, straight across phases" (
  seed: u64,
  stages: Stages,
  moves: List<(u8, UpTo12)>,
) {
  timeline = timeline_of(seed, stages)
  all = timeline.joined_sources()
  expect timeline.size() == all.size
  var cursor = timeline.cursor_near(0)
  for (pick, length) in moves {
    start = Int(pick) % (all.size + 1)
    end = min(start + length, all.size)
    timeline.bring_near(edit cursor, start)
    turns = timeline.deal(edit cursor, start, end)
    expect turns.map(turn => turn.source) == all[start..end]
    for i, turn in turns {
      expect turn.number == all[..start + i].count(s => s == turn.source)
    }
  }
}

test "the counts and each source's end take in every phase" (seed: u64, stages: Stages) {
  timeline = timeline_of(seed, stages)
  all = timeline.joined_sources()
  sources = timeline.last().schedule.paces.size
  for position in 0..=all.size {
    expect timeline.counts_at(position)
      == List.filled_by(sources, source => all[..position].count(s => s == source))
  }

  for source in 0..sources {
    expect timeline.end_of(source) == (all.find_last_where(s => s == source) else -1) + 1
  }
}

test "the turns that are past count toward a stream's length" {
  timeline = Timeline.new(Schedule.new([Pace.new(0, 1, 10)]) else panic("it's short"))
  paces = [Pace.new(0, 1, 0), Pace.new(0, 1, Int.max_value() - 5)]
  expect timeline.next_phase(5, [5], paces)?.end() == Int.max_value()
  expect timeline.next_phase(6, [6], paces) is none
}
