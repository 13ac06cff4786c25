// What earlier versions of the package dealt and saved. Any test that spells out a record's number
// or a checkpoint's bytes belongs here, in the section for the version_1 file that defines them.
//
// If one of these fails, jobs that are under way would resume at the wrong records, so don't paste
// in the new value. To change the order on purpose, change the tag in checkpoint.stet too.
import codec
import crc
import ../chance
import ../checkpoint
import ../mixture { Assignment, Change, Draw, Mixture, Source }
import ./helpers/examples {
  blend_of_shards, blend_with, books, change_at, doubling, equal_weights_at, extension,
  joined_shards, names_at, pause_books_then_web, seed_at, staircase, three_sources, trillion, web,
}
import ./helpers/reading {
  alone, checkpoint_at, everything, expect_other_mixture, expect_resume, from_hex, records_of,
  sources_and_records, steps_of, team_of,
}

// First is version_1.stet, for a job with no names and no changes.

const most = Int.max_value()

// Each power of 2 and of 10, with its neighbors, since that's where code tends to draw a line.
fn landmarks() -> List<Int> {
  powers = List.filled_by(62, n => 2 << n) + List.filled_by(18, n => 10 * Int(10).pow(n))
  powers.flat_map(power => [power - 1, power, power + 1]) + [most]
}

// Lists a few draws from the start, the middle and the end of a stream, and from around each
// position where one of the first three sources runs out.
fn samples(sources: [Source], seed: Int) -> Text {
  blend = Mixture.new(sources, seed)
  ends = List.filled_by(min(sources.size, 3), source => blend.runs_out_at(source))
  var listing = "{blend.size()} {ends}\n"
  for middle in [0, blend.size() / 2, blend.size()] + ends {
    listing.add(listed(blend, max(middle - 8, 0), middle + min(blend.size() - middle, 8)))
  }

  listing
}

fn listed(blend: Mixture, start: Int, end: Int) -> Text {
  blend.draws(start, end).map(draw => "{draw.source} {draw.record} {draw.pass}\n").join("")
}

fn digest(listings: [Text]) -> u32 { crc.crc32(0, listings.join("")) }

test "a key's bits are SplitMix64's published sequence" {
  expect chance.bits(1234567, 0) == 6457827717110365317
  expect chance.bits(1234567, 1) == 3203168211198807973
  expect chance.bits(1234567, 2) == 9817491932198370423
}

test "the layout never changes" {
  saved = checkpoint.write(0x0102_0304_0506_0708, 1000)
  expect codec.hex(saved) == "4d495831010203040506070800000000000003e834c4fc85"
  expect checkpoint.read(saved, 0x0102_0304_0506_0708, 1000) == 1000
}

test "the order never changes" {
  blend = Mixture.new(three_sources, 1)
  listing = listed(blend, 0, blend.size())
  expect listing.starts_with("2 4 0\n0 40 0\n1 64 0\n0 601 0\n")
  expect digest([listing]) == 0xaba6_ed11
}

test "the order never changes for any small size" {
  listings = List.filled_by(300, size => {
    listed(Mixture.new([Source { size, weight: 1 }], 1), 0, size)
  })

  expect digest(listings) == 0xbf9d_0d30
}

test "the order never changes for large sizes, or in late passes" {
  listings = landmarks().map(size => samples([Source { size, weight: 1, passes: most / size }], 1))
  expect digest(listings) == 0xce3d_2a82
}

test "the order never changes for large or negative seeds" {
  sources = [Source { size: 1000, weight: 2 }, Source { size: 70, weight: 1, passes: 5 }]
  seeds = landmarks().flat_map(seed => [seed, ~seed]) + [0, -1]
  expect digest(seeds.map(seed => samples(sources, seed))) == 0xb373_8ab5
}

test "the order never changes for large weights, or late in a long blend" {
  listings = landmarks().map(weight => {
    sources = [
      Source { size: most / 4, weight },
      Source { size: most / 1024, weight: weight - weight / 3, passes: 100 },
      Source { size: 1000, weight, passes: 1 << 40 },
    ]

    samples(sources, 1)
  })

  expect digest(listings) == 0x1882_1f9a
}

// Some of these deal nothing, but they still take up a place in the list.
fn many_sources() -> List<Source> {
  List.filled_by(70_000, i => Source { size: (i + 1) * 7919, weight: i % 97, passes: i % 5 })
}

test "the order never changes for many sources" {
  blend = Mixture.new(many_sources(), 1)
  middle = blend.size() / 10
  expect digest([listed(blend, middle, middle + 2000)]) == 0x5e7f_2a49
}

test "the order never changes just after many sources have run out" {
  expect sources_and_records(Mixture.new(staircase(100_000), 42).draws(200_003, 200_006))
    == [(100_000, 90_201), (100_000, 533_307), (100_000, 788_480)]
}

test "each pass has its own order, so a record may come twice in a row where two meet" {
  blend = Mixture.new([Source { size: 3, weight: 1, passes: 4 }], 42)
  expect records_of(everything(blend), 0) == [0, 2, 1, 2, 1, 0, 2, 1, 0, 0, 1, 2]
}

test "with more workers than a step has draws, the same ones get them, and all get the checkpoint" {
  blend = blend_with([])
  var team = team_of(blend, 5, 2)
  for step, (third, fifth) in [((1, 46), (0, 389)), ((0, 990), (0, 750))] {
    var shares = List<List<(Int, Int)>>()
    for edit reader in team {
      batch = reader.next() else panic("the job isn't over")
      expect batch.checkpoint == checkpoint_at(2 * (step + 1), blend)
      shares.push(sources_and_records(batch.draws))
    }

    expect shares == [[], [], [third], [], [fifth]]
  }
}

test "a checkpoint from the first version still resumes" {
  saved = from_hex("4d4958316d3b274b15c665fa0000000000000bb434e0ce23")
  var reader = Mixture.new(three_sources, 1).reader(alone(3))
  reader.restore(saved)
  expect reader.position == 2996
  expect reader.next() is some(batch)
    and sources_and_records(batch.draws) == [(2, 5), (1, 68), (2, 0)]
}

test "a checkpoint from deep in a huge job still resumes" {
  sources = [
    Source { size: 3_000_000_000_000, weight: 7_000_000_000_000, passes: 2 },
    Source { size: 250_000, weight: 2_000_000_000_000, passes: 5_000_000_000 },
    Source { size: 75, weight: 1_000_000_000_000, passes: 9_000_000_000_000 },
  ]

  var reader = Mixture.new(sources, -8_123_456_789_012_345_678).reader(alone(3))
  saved = from_hex("4d495831b0aa22f58b9d74cd0000048c27395000f3905eab")
  reader.restore(saved)
  expect reader.position == 5_000_000_000_000 and reader.checkpoint() == saved
  batch = reader.next() else panic("the job isn't over")
  expect batch.draws.map(draw => (draw.source, draw.record, draw.pass))
    == [(0, 32_900_596_356, 1), (1, 92_751, 4_000_000), (0, 90_640_589_876, 1)]
}

test "a checkpoint for many sources never changes" {
  expect codec.hex(Mixture.new(many_sources(), 1).reader(alone(3)).checkpoint())
    == "4d495831a582403a6ad6b0720000000000000000fc351ec5"
}

// Next is version_1_names.stet.

// Two shards' checkpoint after ten steps, which was saved before sources had names.
const unnamed_checkpoint = "4d49583156afc01736092d4a00000000000003e8d41a2fcb"

test "a mixture with no names writes the checkpoints that it always has" {
  blend = each(Mixture.new([Source { size: 1000, weight: 1 }; 2], 42), blend_of_shards(["", ""]))
  expect codec.hex(checkpoint_at(1000, blend)) == unnamed_checkpoint
}

// The checkpoint of "web" and "books" after ten steps.
const named_checkpoint = "4d495831c89738643d563ed700000000000003e87d8027e9"

test "a checkpoint made with names never changes" {
  expect codec.hex(checkpoint_at(1000, blend_of_shards(["web", "books"]))) == named_checkpoint
  expect codec.hex(checkpoint_at(1000, blend_of_shards(["", "\u{e9}".repeat(200), ""])))
    == "4d495831afd71c0330584f8a00000000000003e882c460cc"
}

test "a running job can take up names, and its checkpoints then have them" {
  var reader = blend_of_shards(["web", "books"]).reader(alone(100))
  reader.restore(from_hex(unnamed_checkpoint))
  expect reader.position == 1000
  expect codec.hex(reader.checkpoint()) == named_checkpoint

  var swapped = blend_of_shards(["books", "web"]).reader(alone(100))
  expect swapped.restore(reader.checkpoint()) fails :other_mixture
}

test "a named mixture that's made again resumes with another team" {
  saved = checkpoint_at(1000, blend_of_shards(["web", "books"]))
  team = Assignment { worker: 0, workers: 3, global_batch_size: 30 }
  var reader = blend_of_shards(["web", "books"]).reader(team)
  reader.restore(saved)
  expect reader.position == 1000
  batch = reader.next() else panic("the job isn't over")
  expect sources_and_records(batch.draws[..4]) == [(0, 206), (1, 140), (1, 687), (0, 595)]
}

// Next is version_1_changes.stet.

// One change pauses a source and adds another, and the next brings it back and lowers a limit.
fn changed_at(position: Int, weight: Int, name: Text) -> Mixture {
  a = Source { size: most / 2, weight }
  b = Source { size: 1000, weight: weight - weight / 3, passes: 1 << 40 }
  c = Source { name, size: 7, weight, passes: 9 }
  changes = [
    Change { position, sources: [a, Source { ..b, weight: 0 }, c] },
    Change { position: position + 20, sources: [a, b, Source { ..c, passes: 2 }] },
  ]

  Mixture.with_changes([a, b], -7, changes)
}

fn around_changes(position: Int, weight: Int) -> Text {
  blend = changed_at(position, weight, "")
  "{blend.size()} {blend.forecast()}\n{listed(blend, max(position - 8, 0), position + 60)}"
}

test "the order after a change never changes, wherever it is and whatever the weights are" {
  positions = [0] + landmarks().filter(position => position < most / 2)
  expect digest(positions.map(position => around_changes(position, 5))) == 0x9527_ddc0
  expect digest(landmarks().map(weight => around_changes(1000, weight))) == 0x18f6_f05e
}

// Lists the checkpoints for just after each of those changes.
fn checkpoints_after_changes(name: Text) -> List<Text> {
  position = 5_000_000_000_000
  [1, 21].map(gap => codec.hex(checkpoint_at(position + gap, changed_at(position, 5, name))))
}

test "a checkpoint after a change never changes" {
  expect checkpoints_after_changes("") == [
    "4d4958310121dce1781217130000048c27395001f04f1cf0",
    "4d495831da4715f4ea55c4f70000048c273950152df15169",
  ]
  expect checkpoints_after_changes("code") == [
    "4d4958310f45a212e1962ff40000048c273950018d12c93d",
    "4d495831d358791adb850a500000048c273950157457ad7f",
  ]
}

fn web_draw(record: Int, pass: Int) -> Draw { Draw { source: 0, record, pass } }

fn books_draw(record: Int, pass: Int) -> Draw { Draw { source: 1, record, pass } }

test "the draws after a pause never change" {
  blend = blend_with(pause_books_then_web())
  expect blend.draws(100, 101) == [web_draw(748, 0)]
    and blend.draws(300, 301) == [books_draw(39, 0)]
}

test "the draws that extend a finished job never change" {
  more = blend_with([extension()]).draws(1200, 1270)
  expect more.first_where(draw => draw.source == 1) == books_draw(8, 4)
  expect records_of(more, 2)[..3] == [7, 9, 6]
}

// These were saved before there were changes.
const named_at_100 = "4d49583193ad749a6a6d42c7000000000000006403a0ef7c"
const unnamed_at_100 = "4d495831b701b2e7aea480d8000000000000006402bc52be"

test "a checkpoint with no change before it has the bytes that it always had" {
  changes: List<Change> = each(
    [],
    [equal_weights_at(100)],
    pause_books_then_web(),
    [extension()],
    [change_at(200, [web, Source { ..books, passes: 1 }])],
    [change_at(200, [web, Source { ..books, passes: 2 }])],
  )

  expect codec.hex(checkpoint_at(100, blend_with(changes))) == named_at_100
  expect_resume(blend_with(changes), from_hex(each(named_at_100, unnamed_at_100)), 100)
}

test "a checkpoint is refused if a change has been added before it" {
  expect_other_mixture(
    blend_with([equal_weights_at(99)]),
    from_hex(each(named_at_100, unnamed_at_100)),
  )
}

test "a job that deals nothing has a checkpoint, which resumes into a change at 0" {
  idle = [Source { ..web, weight: 0 }, Source { ..books, passes: 0 }]
  empty = Mixture.new(idle, 42)
  var reader = empty.reader(alone(64))
  expect empty.size() == 0 and empty.counts_at(0) == [0, 0]
  expect empty.forecast() == [0, 0] and reader.forecast() == [0, 0]
  expect reader.next() is none
  expect codec.hex(reader.checkpoint()) == "4d4958312cfc065fdb565f7500000000000000000619f11d"

  var revived = Mixture.with_changes(idle, 42, [change_at(0, [web, books])]).reader(alone(64))
  revived.restore(reader.checkpoint())
  dealt = steps_of([revived]).join([])
  expect dealt.size == 1200 and dealt == everything(blend_with([]))
}

test "the draws and checkpoints around a change that names old sources never change" {
  expect codec.hex(checkpoint_at(101, joined_shards([])))
    == "4d495831d52fe1e45a6495b30000000000000065b1dfc261"

  blend = joined_shards([names_at(101, ["a", "b"])])
  expect sources_and_records(blend.draws(101, 104)) == [(2, 7), (0, 197), (1, 442)]
  expect codec.hex(checkpoint_at(200, blend)) == "4d495831a4b464dbdaef7ec800000000000000c8128d3996"
}

// Last is version_1_seeds.stet.

// The first new seed comes partway through a pass of each source, one of which is then paused. A
// change keeps that seed, the next goes back to the job's first, and the last gives it again.
fn reseeded_at(position: Int, size: Int, seed: Int) -> Mixture {
  a = Source { size, weight: 5, passes: most / 2 / size }
  b = Source { size: 1000, weight: 4, passes: 1 << 40 }
  c = Source { name: "code", size: 7, weight: 5, passes: 9 }
  changes = [
    Change { position, sources: [a, Source { ..b, weight: 0 }], seed },
    Change { position: position + 10, sources: [a, Source { ..b, weight: 0 }, c] },
    Change { position: position + 20, sources: [a, b, c], seed: -7 },
    Change { position: position + 30, sources: [a, b, c], seed },
  ]

  Mixture.with_changes([a, b], -7, changes)
}

fn around_seeds(position: Int, size: Int, seed: Int) -> Text {
  blend = reseeded_at(position, size, seed)
  "{blend.size()} {blend.forecast()}\n{listed(blend, max(position - 8, 0), position + 80)}"
}

test "the order after a new seed never changes, for any position, size or seed" {
  places = landmarks().filter(number => number < most / 4)
  seeds = landmarks().flat_map(seed => [seed, ~seed]) + [0, -1]
  expect digest(([0] + places).map(position => around_seeds(position, most / 4, 7))) == 0x4581_3cd9
  expect digest(places.map(size => around_seeds(1000, size, 7))) == 0x30f4_bdc6
  expect digest(seeds.map(seed => around_seeds(1000, 600, seed))) == 0xc776_e93e
}

test "a checkpoint after a new seed never changes" {
  position = 5_000_000_000_000
  blend = reseeded_at(position, 600, 7)
  expect [1, 11, 21, 31].map(gap => codec.hex(checkpoint_at(position + gap, blend))) == [
    "4d495831f485e2875fd5f1cd0000048c2739500189eacce3",
    "4d49583196cb35fa89c4a89a0000048c2739500b43f0766e",
    "4d49583104e0729e1576a24d0000048c2739501531fc7c7b",
    "4d49583185e3287ba3ec3fdd0000048c2739501f2ae0ca96",
  ]
}

test "the first draws after a new seed never change" {
  expect blend_with([seed_at(0, 7)]).draws(0, 3)
    == [books_draw(47, 0), web_draw(863, 0), web_draw(179, 0)]
  expect blend_with([seed_at(0, 0)]).draws(0, 3)
    == [web_draw(500, 0), books_draw(36, 0), web_draw(465, 0)]
  expect blend_with([doubling(7)]).draws(1200, 1203)
    == [web_draw(197, 1), web_draw(858, 1), books_draw(24, 4)]
}

test "the checkpoint at a new seed's own position never changes" {
  changes: List<Change> = each([], [doubling(7)])
  expect codec.hex(checkpoint_at(1200, blend_with(changes)))
    == "4d49583193ad749a6a6d42c700000000000004b0e6723cb5"
}

test "giving the job's own seed, or none, keeps the draws and checkpoints from before seeds" {
  seed: Int? = each(42, none)
  blend = blend_with([doubling(seed)])
  expect blend.draws(1200, 1203) == [web_draw(576, 1), books_draw(8, 4), web_draw(151, 1)]
  saved = checkpoint_at(1300, blend)
  expect codec.hex(saved) == "4d49583111d53477a1b484f50000000000000514b414e0ed"
  expect_other_mixture(blend_with([doubling(7)]), saved)
}

fn with_ninth_pass(seed: Int?) -> Mixture {
  sources = [Source { ..web, passes: 2 }, Source { ..books, passes: 9 }]
  blend_with([doubling(7), Change { position: 2400, sources, seed }])
}

test "a seed stays in force until a change gives another" {
  expect with_ninth_pass(none).size() == 2450
  expect with_ninth_pass(none).draws(2400, 2403) == [11, 28, 7].map(record => books_draw(record, 8))
  expect with_ninth_pass(7).reader(alone(1)).list() == with_ninth_pass(none).reader(alone(1)).list()
  expect with_ninth_pass(42).draws(2400, 2403) == [4, 15, 0].map(record => books_draw(record, 8))
}

test "nothing is replayed to get to a new seed after a trillion records" {
  sources = [Source { size: trillion, weight: 1, passes: 2 }]
  blend = Mixture.with_changes(sources, 42, [Change { position: trillion, sources, seed: 7 }])
  expect blend.draws(trillion, trillion + 1024)[..2]
    == [651_162_872_777, 655_410_038_923].map(record => Draw { source: 0, record, pass: 1 })
}
