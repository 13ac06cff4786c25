// The sources and changes that the tests share.
import mixture { Change, Mixture, Source }

// The job in README.md has seed 42, "web" and "books", and "code" may join it.
pub const web = Source { name: "web", size: 1000, weight: 7 }
pub const books = Source { name: "books", size: 50, weight: 3, passes: 4 }
pub const code = Source { name: "code", size: 10, weight: 1, passes: 2 }

pub fn blend_with(changes: [Change]) -> Mixture { Mixture.with_changes([web, books], 42, changes) }

pub fn change_at(position: Int, sources: [Source]) -> Change { Change { position, sources } }

pub fn seed_at(position: Int, seed: Int?) -> Change {
  Change { position, sources: [web, books], seed }
}

pub fn equal_weights_at(position: Int) -> Change {
  change_at(position, [Source { ..web, weight: 1 }, Source { ..books, weight: 1 }])
}

pub fn pause_books_then_web() -> List<Change> {
  [
    change_at(100, [web, Source { ..books, weight: 0 }]),
    change_at(300, [Source { ..web, weight: 0 }, books]),
  ]
}

// Gives that job another pass of "books" and a new source, when it has finished.
pub fn extension() -> Change { change_at(1200, [web, Source { ..books, passes: 5 }, code]) }

// Doubles that job when it has finished.
pub fn doubling(seed: Int?) -> Change {
  Change {
    position: 1200,
    sources: [Source { ..web, passes: 2 }, Source { ..books, passes: 8 }],
    seed,
  }
}

pub fn without_names(sources: [Source]) -> List<Source> {
  sources.map(source => Source { ..source, name: "" })
}

// Sources that only their names can tell apart.
pub fn shards(names: [Text]) -> List<Source> {
  names.map(name => Source { name, size: 1000, weight: 1 })
}

pub fn blend_of_shards(names: [Text]) -> Mixture { Mixture.new(shards(names), 42) }

pub const three_sources: List<Source> = [
  Source { size: 1000, weight: 5 },
  Source { size: 100, weight: 3, passes: 20 },
  Source { size: 7, weight: 2, passes: 300 },
]

// Small sources that run out one after another, and a large one that's left when they all have.
pub fn staircase(count: Int) -> List<Source> {
  List.filled_by(count, n => Source { size: 2, weight: n + 1 })
    + [Source { size: 1_000_000, weight: 1 }]
}

// Gives two shards these names, or none, beside "code".
pub fn names_at(position: Int, names: [Text]) -> Change {
  change_at(position, shards(names) + [code])
}

// The shards have no names when "code" joins them at 100.
pub fn joined_shards(changes: [Change]) -> Mixture {
  Mixture.with_changes(shards(["", ""]), 42, [names_at(100, ["", ""])] + changes)
}

pub const trillion = 1_000_000_000_000
