// What the first version of the package dealt and saved, across the whole range of each input.
//
// If one of these fails, jobs that are under way would resume at the wrong records, so don't paste
// in the new value. To change the order on purpose, change the tag in checkpoint.stet too.
import codec
import crc
import mixture { Change, Mixture, Source }
import ./helpers/reading { alone, checkpoint_at, from_hex }

const most = Int.max_value()

// Each power of 2 and of 10, with its neighbors, since that's where code tends to draw a line.
fn landmarks() -> List<Int> {
  powers = List.filled_by(62, n => 2 << n) + List.filled_by(18, n => 10 * Int(10).pow(n))
  powers.flat_map(power => [power - 1, power, power + 1]) + [most]
}

// Lists a few draws from the start, the middle and the end of a stream, and from around each
// position where one of the first three sources runs out.
fn samples(sources: [Source], seed: Int) -> Text {
  blend = Mixture.new(sources, seed)
  ends = List.filled_by(min(sources.size, 3), source => blend.runs_out_at(source))
  var listing = "{blend.size()} {ends}\n"
  for middle in [0, blend.size() / 2, blend.size()] + ends {
    listing.add(listed(blend, max(middle - 8, 0), middle + min(blend.size() - middle, 8)))
  }

  listing
}

fn listed(blend: Mixture, start: Int, end: Int) -> Text {
  blend.draws(start, end).map(draw => "{draw.source} {draw.record} {draw.pass}\n").join("")
}

fn digest(listings: [Text]) -> u32 { crc.crc32(0, listings.join("")) }

test "the order never changes for any small size" {
  listings = List.filled_by(300, size => {
    listed(Mixture.new([Source { size, weight: 1 }], 1), 0, size)
  })

  expect digest(listings) == 0xbf9d_0d30
}

test "the order never changes for large sizes, or in late passes" {
  listings = landmarks().map(size => samples([Source { size, weight: 1, passes: most / size }], 1))
  expect digest(listings) == 0xce3d_2a82
}

test "the order never changes for large or negative seeds" {
  sources = [Source { size: 1000, weight: 2 }, Source { size: 70, weight: 1, passes: 5 }]
  seeds = landmarks().flat_map(seed => [seed, ~seed]) + [0, -1]
  expect digest(seeds.map(seed => samples(sources, seed))) == 0xb373_8ab5
}

test "the order never changes for large weights, or late in a long blend" {
  listings = landmarks().map(weight => {
    sources = [
      Source { size: most / 4, weight },
      Source { size: most / 1024, weight: weight - weight / 3, passes: 100 },
      Source { size: 1000, weight, passes: 1 << 40 },
    ]

    samples(sources, 1)
  })

  expect digest(listings) == 0x1882_1f9a
}

// Some of these deal nothing, but they still take up a place in the list.
fn many_sources() -> List<Source> {
  List.filled_by(70_000, i => Source { size: (i + 1) * 7919, weight: i % 97, passes: i % 5 })
}

test "the order never changes for many sources" {
  blend = Mixture.new(many_sources(), 1)
  middle = blend.size() / 10
  expect digest([listed(blend, middle, middle + 2000)]) == 0x5e7f_2a49
}

test "a checkpoint from deep in a huge job still resumes" {
  sources = [
    Source { size: 3_000_000_000_000, weight: 7_000_000_000_000, passes: 2 },
    Source { size: 250_000, weight: 2_000_000_000_000, passes: 5_000_000_000 },
    Source { size: 75, weight: 1_000_000_000_000, passes: 9_000_000_000_000 },
  ]

  var reader = Mixture.new(sources, -8_123_456_789_012_345_678).reader(alone(3))
  saved = from_hex("4d495831b0aa22f58b9d74cd0000048c27395000f3905eab")
  reader.restore(saved)
  expect reader.position == 5_000_000_000_000 and reader.checkpoint() == saved
  batch = reader.next() else panic("the job isn't over")
  expect batch.draws.map(draw => (draw.source, draw.record, draw.pass))
    == [(0, 32_900_596_356, 1), (1, 92_751, 4_000_000), (0, 90_640_589_876, 1)]
}

test "a checkpoint for many sources never changes" {
  expect codec.hex(Mixture.new(many_sources(), 1).reader(alone(3)).checkpoint())
    == "4d495831a582403a6ad6b0720000000000000000fc351ec5"
}

// Next is what the first version that had changes dealt and saved.

// One change pauses a source and adds another, and the next brings it back and lowers a limit.
fn changed_at(position: Int, weight: Int, name: Text) -> Mixture {
  a = Source { size: most / 2, weight }
  b = Source { size: 1000, weight: weight - weight / 3, passes: 1 << 40 }
  c = Source { name, size: 7, weight, passes: 9 }
  changes = [
    Change { position, sources: [a, Source { ..b, weight: 0 }, c] },
    Change { position: position + 20, sources: [a, b, Source { ..c, passes: 2 }] },
  ]

  Mixture.with_changes([a, b], -7, changes)
}

fn around_changes(position: Int, weight: Int) -> Text {
  blend = changed_at(position, weight, "")
  "{blend.size()} {blend.forecast()}\n{listed(blend, max(position - 8, 0), position + 60)}"
}

test "the order after a change never changes, wherever it is and whatever the weights are" {
  positions = [0] + landmarks().filter(position => position < most / 2)
  expect digest(positions.map(position => around_changes(position, 5))) == 0x9527_ddc0
  expect digest(landmarks().map(weight => around_changes(1000, weight))) == 0x18f6_f05e
}

// Lists the checkpoints for just after each of those changes.
fn checkpoints_after_changes(name: Text) -> List<Text> {
  position = 5_000_000_000_000
  [1, 21].map(gap => codec.hex(checkpoint_at(position + gap, changed_at(position, 5, name))))
}

test "a checkpoint after a change never changes" {
  expect checkpoints_after_changes("") == [
    "4d4958310121dce1781217130000048c27395001f04f1cf0",
    "4d495831da4715f4ea55c4f70000048c273950152df15169",
  ]
  expect checkpoints_after_changes("code") == [
    "4d4958310f45a212e1962ff40000048c273950018d12c93d",
    "4d495831d358791adb850a500000048c273950157457ad7f",
  ]
}

// The rest is what the first version that had new seeds dealt and saved.

// The first new seed comes partway through a pass of each source, one of which is then paused. A
// change keeps that seed, the next goes back to the job's first, and the last gives it again.
fn reseeded_at(position: Int, size: Int, seed: Int) -> Mixture {
  a = Source { size, weight: 5, passes: most / 2 / size }
  b = Source { size: 1000, weight: 4, passes: 1 << 40 }
  c = Source { name: "code", size: 7, weight: 5, passes: 9 }
  changes = [
    Change { position, sources: [a, Source { ..b, weight: 0 }], seed },
    Change { position: position + 10, sources: [a, Source { ..b, weight: 0 }, c] },
    Change { position: position + 20, sources: [a, b, c], seed: -7 },
    Change { position: position + 30, sources: [a, b, c], seed },
  ]

  Mixture.with_changes([a, b], -7, changes)
}

fn around_seeds(position: Int, size: Int, seed: Int) -> Text {
  blend = reseeded_at(position, size, seed)
  "{blend.size()} {blend.forecast()}\n{listed(blend, max(position - 8, 0), position + 80)}"
}

test "the order after a new seed never changes, for any position, size or seed" {
  places = landmarks().filter(number => number < most / 4)
  seeds = landmarks().flat_map(seed => [seed, ~seed]) + [0, -1]
  expect digest(([0] + places).map(position => around_seeds(position, most / 4, 7))) == 0x4581_3cd9
  expect digest(places.map(size => around_seeds(1000, size, 7))) == 0x30f4_bdc6
  expect digest(seeds.map(seed => around_seeds(1000, 600, seed))) == 0xc776_e93e
}

test "a checkpoint after a new seed never changes" {
  position = 5_000_000_000_000
  blend = reseeded_at(position, 600, 7)
  expect [1, 11, 21, 31].map(gap => codec.hex(checkpoint_at(position + gap, blend))) == [
    "4d495831f485e2875fd5f1cd0000048c2739500189eacce3",
    "4d49583196cb35fa89c4a89a0000048c2739500b43f0766e",
    "4d49583104e0729e1576a24d0000048c2739501531fc7c7b",
    "4d49583185e3287ba3ec3fdd0000048c2739501f2ae0ca96",
  ]
}
